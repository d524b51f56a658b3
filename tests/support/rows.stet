// The kind of record that the tests and scripts draw from. This folder's .stet files aren't .tests
// files because the scripts in test/ import them too.

pub data Row { probability: F64, features: List<F64> }

pub fn row(probability: F64, take features: List<F64>) -> Row { Row { probability, features } }

pub fn positions(count: Size) -> List<Size> { List.filled_by(count, i => Size(i)) }
