// The claims of a function that takes closures are proved for the closures that it's given. This
// file gives `draw` ones that can return anything. The package's users can't import it.
import ./cube { Sample }

pub data AnyRecord { probability: F64, features: List<F64> }

pub fn draw_any(records: [AnyRecord], numbers: [F64]) -> Sample {
  var unused = copy numbers
  cube.draw(
    records,
    record => record.probability,
    record => record.features,
    () => { unused.pop() else F64.nan() },
  )
}
