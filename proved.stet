// The claims of a function that takes closures are proved for the closures that it's given. This
// file gives the draws ones that can return anything. The package's users can't import it.
import ./cube { GroupedSample, Sample }

pub data AnyRecord { probability: F64, features: List<F64> }

pub fn draw_any(records: [AnyRecord], numbers: [F64]) -> Sample {
  var unused = copy numbers
  cube.draw(
    records,
    record => record.probability,
    record => record.features,
    () => { unused.pop() else F64.nan() },
  )
}

pub data AnyLabelledRecord { label: Int, probability: F64, features: List<F64> }

pub fn draw_any_by_groups(records: [AnyLabelledRecord], numbers: [F64]) -> GroupedSample<Int> {
  var unused = copy numbers
  cube.draw_by_groups(
    records,
    record => record.label,
    record => record.probability,
    record => record.features,
    () => { unused.pop() else F64.nan() },
  )
}

pub fn draw_any_within(records: [AnyRecord], limits: [F64], numbers: [F64]) -> Sample {
  var unused = copy numbers
  cube.draw_within(records, record => record.probability, record => record.features, limits, () => {
    unused.pop() else F64.nan()
  })
}

pub fn draw_any_by_groups_within(
  records: [AnyLabelledRecord],
  limits: [F64],
  numbers: [F64],
) -> GroupedSample<Int> {
  var unused = copy numbers
  cube.draw_by_groups_within(
    records,
    record => record.label,
    record => record.probability,
    record => record.features,
    limits,
    () => { unused.pop() else F64.nan() },
  )
}
