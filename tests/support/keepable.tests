// An exact model of when a feature has to be given up. It shares no code with the walks that it
// checks, so that one slip can't change both.
import ./rows { Row }

// Returns how many of the first features can be kept by some move of these undecided records. The
// move also has to keep the size of each group that has more than one of them. The rows have to be
// like `tied_rows`, so that this can count independent equations exactly, modulo a prime.
pub fn keepable_features(rows: [Row], groups: [List<Size>]) -> Size {
  records = groups.flat_map(group => group)
  var equations = List<List<Int>>()
  for group in groups.filter(group => group.size > 1) {
    add_if_independent(edit equations, records.map(record => {
      if group.has(record) { 60.0 * rows[record].probability } else { 0.0 }
    }))
  }

  feature_count = rows[0].features.size
  for feature in 0..feature_count {
    add_if_independent(edit equations, records.map(record => rows[record].features[feature]))
    if equations.size == records.size { return feature }
  }

  feature_count
}

const prime = 2_147_483_647

// A step of Gaussian elimination.
fn add_if_independent(edit equations: List<List<Int>>, coefficients: [F64]) {
  expect coefficients.all(c => c == c.round())
  var rest = coefficients.map(c => c.to_int() else panic("it's small"))
  for equation in equations {
    pivot = equation.find_where(c => c != 0) else panic("it's independent")
    multiple = rest[pivot]
    for i, c in equation {
      rest[i] = (rest[i] * equation[pivot] - multiple * c).floor_mod(prime)
    }
  }

  if rest.any(c => c != 0) { equations.push(rest) }
}
