import math
import random
import ./fixtures { Paths, any_labels, any_rows, population_of, vanishing_rows }
import /tests/support/rows { Row, positions }

type FewRecords = Int where 0 <= it <= 8
type FeatureCount = Int where 0 <= it <= 3

// Goes down every path, and expects each record's chance to be its probability. Returns the chance
// that some group misses its share.
fn chance_of_missed_share(rows: [Row], group_of: [Size]) -> F64 {
  order = positions(rows.size)
  groups = order.group_by(record => group_of[record])
  group_count = (group_of.max() else 0) + 1
  var paths = Paths.new(), chances = List.filled(rows.size, 0.0), missed = 0.0
  loop {
    outcome =
      decide(population_of(rows), group_of, group_count, order, chance => paths.happens(chance))
    for i, is_chosen in outcome.is_chosen {
      if is_chosen { chances[i] += paths.probability }
    }

    are_met = groups.all((_, members) => {
      share = math.exact_sum(members.map(record => rows[record].probability))
      share.floor() <= F64(members.count(record => outcome.is_chosen[record])) <= share.ceil()
    })

    if not are_met { missed += paths.probability }
    if not paths.next() { break }
  }

  for i, chance in chances { expect (chance / rows[i].probability).is_near(1.0, 1e-10) }
  missed
}

test "over all paths, probabilities are honoured, and a share is only missed by floating-point error" (
  seed: u32,
  count: FewRecords,
  feature_count: FeatureCount,
  is_vanishing: Bool,
) {
  var rng = random.new(seed)
  rows = if is_vanishing {
    vanishing_rows(edit rng, count, feature_count)
  } else {
    any_rows(edit rng, count, feature_count)
  }

  expect chance_of_missed_share(rows, any_labels(edit rng, count).map(label => Size(label)))
    <= 1e-11
}
