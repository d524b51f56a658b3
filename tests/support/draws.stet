// Calls each of the four draws on rows, through the public interface alone.
import cube { GroupedSample, Sample }
import ./rows { Row, positions }

pub const unlimited = F64.infinity()

// Stands in for the random numbers where none should be used.
pub fn no_numbers() -> F64 { panic("no random number should be used") }

pub fn draw_rows(rows: [Row], uniform: fn() -> F64) -> Sample {
  cube.draw(rows, row => row.probability, row => row.features, uniform)
}

pub fn draw_rows_within(rows: [Row], limits: [F64], uniform: fn() -> F64) -> Sample {
  cube.draw_within(rows, row => row.probability, row => row.features, limits, uniform)
}

pub fn draw_groups<Label: Key + Copy>(
  rows: [Row],
  labels: [Label],
  uniform: fn() -> F64,
) -> GroupedSample<Label> {
  cube.draw_by_groups(
    positions(rows.size),
    i => labels[i],
    i => rows[i].probability,
    i => rows[i].features,
    uniform,
  )
}

pub fn draw_groups_within<Label: Key + Copy>(
  rows: [Row],
  labels: [Label],
  limits: [F64],
  uniform: fn() -> F64,
) -> GroupedSample<Label> {
  cube.draw_by_groups_within(
    positions(rows.size),
    i => labels[i],
    i => rows[i].probability,
    i => rows[i].features,
    limits,
    uniform,
  )
}

// Lets one test cover the draws with and without groups. The rows are drawn by groups if they have
// labels, and then the groups' own reports are left out.
pub data Plan { rows: List<Row>, labels: List<Int>? = none }

pub fn Plan.draw(self, uniform: fn() -> F64) -> Sample {
  labels = @labels else return draw_rows(@rows, uniform)
  without_groups(draw_groups(@rows, labels, uniform))
}

pub fn Plan.draw_within(self, limits: [F64], uniform: fn() -> F64) -> Sample {
  labels = @labels else return draw_rows_within(@rows, limits, uniform)
  without_groups(draw_groups_within(@rows, labels, limits, uniform))
}

fn without_groups(take sample: GroupedSample<Int>) -> Sample {
  Sample { chosen: sample.chosen, rounded: sample.rounded, balances: sample.balances }
}
