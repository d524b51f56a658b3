// The kind of record that the tests and scripts draw from. This folder's .stet files aren't .tests
// files because the scripts in test/ import them too.

pub data Row { probability: F64, features: List<F64> }

pub fn row(probability: F64, take features: List<F64>) -> Row { Row { probability, features } }

pub fn positions(count: Size) -> List<Size> { List.filled_by(count, i => Size(i)) }

// The most that rounding the record can move the feature's total.
pub fn Row.swing(self, feature: Size) -> F64 { @features[feature].abs() / @probability }

// The most imbalance that `count` of the rounded records can explain. Each test adds its own
// allowance for floating-point error.
pub fn rounding_bound(rows: [Row], rounded: [Size], feature: Size, count: Size) -> F64 {
  swings = rounded.map(record => rows[record].swing(feature))
  swings.sorted_by(swing => -swing).first_items(count).sum()
}
