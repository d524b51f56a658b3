// The laws of a draw within limits, with and without groups, through the public interface alone.
import cube { LimitTooTight, Sample }
import math
import random
import ../src/fixtures { almost_one, any_labels, any_rows, tied_rows, vanishing_rows }
import ./support/draws { Plan, draw_groups, draw_groups_within, no_numbers, unlimited }
import ./support/expectations { expect_share }
import ./support/rows { positions, row }

type FeatureCount = Int where 0 <= it <= 6
type SomeRecords = Int where 0 <= it <= 40

fn any_plan(edit rng: random.Rng, count: Size, feature_count: Size, is_grouped: Bool) -> Plan {
  var rows = if rng.chance(0.25) {
    vanishing_rows(edit rng, count, feature_count)
  } else {
    any_rows(edit rng, count, feature_count)
  }

  for certain in any_rows(edit rng, rng.between(1, 5), feature_count) {
    rows.insert(rng.between(0, rows.size), row(1.0, certain.features))
  }

  Plan { labels: if is_grouped { any_labels(edit rng, rows.size) } else { none }, rows }
}

// Returns the uncertain records by descending swing, with ties in list order.
fn Plan.ranked(self, feature: Size) -> List<Size> {
  uncertain = positions(@rows.size).filter(record => @rows[record].probability < 1.0)
  uncertain.sorted_by(record => -@rows[record].swing(feature))
}

// Returns each feature's worst case, worked out plainly as NOTES.md defines it.
fn Plan.worst_cases(self) -> List<F64> {
  List.filled_by(@rows[0].features.size, feature => {
    count = if @labels is none { feature + 1 } else { 2 * (feature + 1) }
    @ranked(feature).first_items(count).sum(record => @rows[record].swing(feature))
  })
}

// Returns limits that are on, near or far from the worst cases, and may leave the last few out.
fn Plan.any_limits(self, edit rng: random.Rng) -> List<F64> {
  worst_cases = @worst_cases()
  worst_cases[..rng.between(0, worst_cases.size)].map(limit => {
    [0.0, limit * rng.float(), limit * (1.0 - 1e-11), limit, limit, unlimited][rng.below(6)]
  })
}

test "limits at the worst case give the same sample from the same random numbers" (
  seed: u32,
  count: u8,
  feature_count: FeatureCount,
) {
  var rng = random.new(seed)
  plan = any_plan(edit rng, count, feature_count, is_grouped: false)
  var same_rng = copy rng
  expect plan.draw_within(plan.worst_cases(), () => rng.float())
    == plan.draw(() => same_rng.float())
  expect rng.float() == same_rng.float()
}

test "by groups too, limits at the worst case give the same sample from the same numbers" (
  seed: u32,
  count: u8,
  feature_count: FeatureCount,
) {
  var rng = random.new(seed)
  plan = any_plan(edit rng, count, feature_count, is_grouped: true)
  (rows, labels) = (plan.rows, plan.labels else panic("it's grouped"))
  var same_rng = copy rng
  expect draw_groups_within(rows, labels, plan.worst_cases(), () => rng.float())
    == draw_groups(rows, labels, () => same_rng.float())
  expect rng.float() == same_rng.float()
}

fn Plan.with_certain(self, records: [Size]) -> Plan {
  var plan = copy self
  for record in records { plan.rows[record].probability = 1.0 }
  plan
}

// Returns the shortest start of the ranking that gets the limit accepted, by trying each in turn.
fn Plan.shortest_start(self, feature: Size, limit: F64) -> List<Size> {
  ranked = @ranked(feature)
  var count = 0
  while not @with_certain(ranked[..count]).accepts(feature, limit) { count += 1 }
  ranked[..count]
}

test "a draw fails just for its first limit under the worst case, and uses no random numbers" (
  seed: u32,
  count: u8,
  feature_count: FeatureCount,
  is_grouped: Bool,
) {
  var rng = random.new(seed)
  plan = any_plan(edit rng, count, feature_count, is_grouped)
  (limits, worst_cases) = (plan.any_limits(edit rng), plan.worst_cases())
  tight = List.filled_by(limits.size, i => limits[i] < worst_cases[i]).find(true)
  if tight is some(feature) {
    expect plan.draw_within(limits, no_numbers) fails LimitTooTight(refusal)
      and refusal == LimitTooTight {
        feature,
        limit: limits[feature],
        record: plan.ranked(feature)[0],
        to_make_certain: plan.shortest_start(feature, limits[feature]),
      }
  } else {
    expect plan.draw_within(limits, () => rng.float()) succeeds
  }
}

// Works out each imbalance afresh, and expects it to be within its limit.
fn Plan.expect_within(self, limits: [F64], sample: Sample) {
  for feature, limit in limits {
    terms = sample.chosen.map(record => @rows[record].features[feature] / @rows[record].probability)
    imbalance = math.exact_sum(terms + @rows.map(one => -one.features[feature]))
    expect imbalance.abs() <= limit * (1.0 + 1e-10)
  }
}

// This knows nothing of which limits should be accepted.
test "no sample is further off than the tightest limits that are accepted" (
  seed: u32,
  count: u8,
  feature_count: FeatureCount,
  is_grouped: Bool,
) {
  var rng = random.new(seed)
  plan = any_plan(edit rng, count, feature_count, is_grouped)
  limits = List.filled_by(feature_count, feature => plan.tightest_limit(feature))
  for _ in 0..5 {
    plan.expect_within(limits, plan.draw_within(limits, () => rng.float()))
  }
}

// Searches by halves, since the bits of numbers that aren't negative are in order.
fn Plan.tightest_limit(self, feature: Size) -> F64 {
  var low: u64 = 0, high = unlimited.bits()
  while low < high {
    middle = (low + high) / 2
    if @accepts(feature, F64.from_bits(middle)) { high = middle } else { low = middle + 1 }
  }

  F64.from_bits(low)
}

fn limit_on(feature: Size, limit: F64) -> List<F64> { List.filled(feature, unlimited) + [limit] }

// A bad random number ends an accepted draw early.
fn Plan.accepts(self, feature: Size, limit: F64) -> Bool {
  _ = @draw_within(limit_on(feature, limit), () => F64.nan()) catch e {
    return e is not LimitTooTight(_)
  }

  true
}

// This knows nothing of the ranking, or of which limits should be accepted.
test "making the listed records certain gets a limit accepted, and none of them can be spared" (
  seed: u32,
  count: SomeRecords,
  feature_count: FeatureCount,
  is_grouped: Bool,
) {
  var rng = random.new(seed)
  plan = any_plan(edit rng, count, feature_count, is_grouped)
  for feature in 0..feature_count {
    // The last bit of this limit decides whether some records would be enough.
    share = rng.float()
    edge = plan.with_certain(positions(plan.rows.size).filter(_ => rng.chance(share)))
      .tightest_limit(feature)
    for limit in [edge, edge * almost_one, edge * rng.float(), 0.0] {
      refusal = plan.too_tight(limit_on(feature, limit)) else continue
      listed = refusal.to_make_certain
      expect plan.with_certain(listed).accepts(feature, limit)
      for i in 0..listed.size {
        expect not plan.with_certain(listed[..i] + listed[i + 1..]).accepts(feature, limit)
      }
    }
  }
}

test "a first feature in proportion to probabilities that add up to a whole number needs no limit" (
  seed: u32,
  count: SomeRecords,
  feature_count: FeatureCount,
  is_grouped: Bool,
) {
  var rng = random.new(seed)
  var rows = any_rows(edit rng, count + 1, feature_count)
  others = math.exact_sum(rows[1..].map(one => one.probability))
  rows[0].probability = others.floor() + 1.0 - others

  unit = rng.normal() * 10.0.powi(rng.between(-100, 100))
  for edit one in rows { one.features.insert(0, unit * one.probability) }
  plan = Plan { labels: if is_grouped { any_labels(edit rng, rows.size) } else { none }, rows }
  first = plan.draw_within([], () => rng.float()).balances[0]
  expect first.imbalance.abs() <= 1e-10 * first.total.abs()
}

test "an auditor who makes the listed invoices certain is refused once, and then within the limit" {
  var rng = random.new(2027)
  values =
    List.filled_by(5000, i => if i % 1000 == 7 { 60_000.0 } else { 100.0 + 400.0 * rng.float() })
  labels = List.filled_by(5000, i => i % 12)
  plan = Plan { rows: values.map(value => row(0.05, [value])), labels: each(none, labels) }
  limits = [0.1 * values.sum()]
  refusal = plan.too_tight(limits) else panic("the limit was accepted")
  listed = refusal.to_make_certain
  expect listed == [7, 1007, 2007, 3007, 4007]

  // Stopping partway through the list isn't enough.
  for done, next in listed {
    expect plan.with_certain(listed[..done]).too_tight(limits)?.record == next
  }

  followed = plan.with_certain(listed)
  for _ in 0..5 {
    followed.expect_within(limits, followed.draw_within(limits, () => rng.float()))
  }
}

test "a limit refuses every draw or none, so its samples still honour each probability" {
  rows = [row(0.1, [9.0]), row(0.5, [2.0]), row(0.5, [-6.0]), row(0.8, [1.0])]
  plan = Plan { rows, labels: each(none, [0, 0, 1, 1]) }
  worst_case = if plan.labels is none { 90.0 } else { 102.0 }

  // Samples with record 0 are off by about 80, and the others by far less.
  limit = each(20.0, 85.0, 90.0, 102.0)
  var rng = random.new(2027), given = 0, counts = List.filled(4, 0)
  for _ in 0..3000 {
    sample = plan.draw_within([limit], () => rng.float()) catch LimitTooTight(_) { continue }
    given += 1
    for record in sample.chosen { counts[record] += 1 }
  }

  expect given == if limit < worst_case { 0 } else { 3000 }
  for record, one in rows { expect_share(counts[record], given, one.probability) }
}
