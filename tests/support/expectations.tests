// What the tests of several draws expect of their samples.
import cube { Balance }
import math
import ./rows { Row, rounding_bound }

// Works out some records' imbalances afresh, and expects them to be reported. Each has to be
// explained by as many of the rounded records as `allowance` gives for its feature.
pub fn expect_balanced(
  rows: [Row],
  records: [Size],
  chosen: [Size],
  rounded: [Size],
  balances: [Balance],
  allowance: fn(Size) -> Size,
) {
  expect rounded == records.filter(record => rounded.has(record) and rows[record].probability < 1.0)
  expect balances.size == rows[0].features.size
  for feature, balance in balances {
    values = records.map(record => rows[record].features[feature])
    terms = chosen.map(record => rows[record].features[feature] / rows[record].probability)
    expect balance.total == math.exact_sum(values) and balance.estimate == math.exact_sum(terms)
    expect balance.imbalance == math.exact_sum(terms + values.map(value => -value))

    rounding = rounding_bound(rows, rounded, feature, allowance(feature))
    float_error = 1e-10 * (values.sum(value => value.abs()) + terms.sum(term => term.abs()))
    expect balance.imbalance.abs() <= rounding + float_error
  }
}

// Expects a count to be within four standard errors of its share of the draws.
pub fn expect_share(count: Int, draws: Int, share: F64) {
  expect F64(count).is_near(share * F64(draws), 4.0 * (share * (1.0 - share) * F64(draws)).sqrt())
}
