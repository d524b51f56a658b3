// Records that the tests share.
import ./population { Population }

pub data Row { probability: F64, features: List<F64> }

pub fn row(probability: F64, take features: List<F64>) -> Row { Row { probability, features } }

pub fn population_of(rows: [Row]) -> Population {
  Population.of(rows, each_row => each_row.probability, each_row => each_row.features)
}
