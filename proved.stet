// The claims of a function that takes closures are proved for the closures that it's given. This
// file gives `draw` ones that can return anything. The package's users can't import it.
import cost
import ./cube { Sample }

pub data AnyRecord { probability: F64, features: List<F64> }

pub fn draw_any(records: [AnyRecord], take numbers: List<F64>) -> Sample {
  // The work is linear in the records, whatever their numbers are. The second term is the
  // landing's. This isn't claimed of `draw` itself, since its caller's functions may take any time.
  claim if succeeds {
    square = (result.balances.size + 1) * (result.balances.size + 1)
    cost.steps() <= 5000 * (records.size + 1) * square + 300 * square * square
  }

  var unused = numbers
  cube.draw(
    records,
    record => record.probability,
    record => record.features,
    () => { unused.pop() else F64.nan() },
  )
}
