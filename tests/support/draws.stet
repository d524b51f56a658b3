// Calls each of the four draws on rows, through the public interface alone.
import cube { GroupedSample, LimitTooTight, Sample }
import random
import ./rows { Row }

pub const unlimited = F64.infinity()

// Stands in for the random numbers where none should be used.
pub fn no_numbers() -> F64 { panic("no random number should be used") }

// The same for a label.
pub fn no_label() -> Int { panic("no label should be asked for") }

pub fn draw_rows(rows: [Row], uniform: fn() -> F64) -> Sample {
  cube.draw(rows, row => row.probability, row => row.features, uniform)
}

pub fn draw_rows_within(rows: [Row], limits: [F64], uniform: fn() -> F64) -> Sample {
  cube.draw_within(rows, row => row.probability, row => row.features, limits, uniform)
}

pub fn draw_groups<Label: Key + Copy + Owned>(
  rows: [Row],
  labels: [Label],
  uniform: fn() -> F64,
) -> GroupedSample<Label> {
  cube.draw_by_groups(
    labelled(rows, labels),
    record => record.label,
    record => record.row.probability,
    record => record.row.features,
    uniform,
  )
}

pub fn draw_groups_within<Label: Key + Copy + Owned>(
  rows: [Row],
  labels: [Label],
  limits: [F64],
  uniform: fn() -> F64,
) -> GroupedSample<Label> {
  cube.draw_by_groups_within(
    labelled(rows, labels),
    record => record.label,
    record => record.row.probability,
    record => record.row.features,
    limits,
    uniform,
  )
}

// A draw's claims only hold for closures that can't panic, so these can't look a label up by index.
data LabelledRow<Label> { label: Label, row: read Row }

fn labelled<Label: Copy>(rows: [Row], labels: [Label]) -> List<LabelledRow<Label>> {
  require labels.size == rows.size

  List.filled_by(rows.size, i => LabelledRow { label: labels[i], row: rows[i] })
}

// Lets one test cover the draws with and without groups. The rows are drawn by groups if they have
// labels, and then the groups' own reports are left out.
pub data Plan { rows: List<Row>, labels: List<Int>? = none }

// By groups, the rows are all in one.
pub fn Plan.of(take rows: List<Row>, is_grouped: Bool = false) -> Plan {
  Plan { labels: if is_grouped { List.filled(rows.size, 0) } else { none }, rows }
}

pub fn Plan.draw(self, uniform: fn() -> F64) -> Sample {
  labels = @labels else return draw_rows(@rows, uniform)
  without_groups(draw_groups(@rows, labels, uniform))
}

pub fn Plan.draw_within(self, limits: [F64], uniform: fn() -> F64) -> Sample {
  labels = @labels else return draw_rows_within(@rows, limits, uniform)
  without_groups(draw_groups_within(@rows, labels, limits, uniform))
}

// Returns the refusal of a limit that's too tight, or none if the draw gives a sample.
pub fn Plan.too_tight(self, limits: [F64]) -> LimitTooTight? {
  var rng = random.new(2027), unused_rng = random.new(2027)
  _ = @draw_within(limits, () => rng.float()) catch LimitTooTight(refusal) {
    if rng.float() != unused_rng.float() { panic("a refusal used a random number") }
    return refusal
  }

  none
}

fn without_groups(take sample: GroupedSample<Int>) -> Sample {
  Sample { chosen: sample.chosen, rounded: sample.rounded, balances: sample.balances }
}
