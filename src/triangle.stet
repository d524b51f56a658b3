// The R of a QR factorization, which holds some vectors' coordinates along orthonormal axes. That's
// enough to find a dependency among the vectors, without knowing the axes.
import math

// A vector is dependent if the part that the others can't express is this small a share of it.
const dependence_tolerance = 1e-13

// It's also dependent if that part is shorter than this, so that no square underflows and no
// quotient overflows.
const negligible_length = 1e-100

// A dependency is scaled down when one of its coefficients passes this, long before any overflows.
const largest_coefficient = 1e100

// A coordinate this small counts as 0, since its square would be close to underflowing.
const negligible_coordinate = 1e-150

// Vector i is a combination of axes 0 to i, and columns[i] has those i + 1 amounts.
pub type Triangle { columns: List<List<F64>> }
  claim every i, column in @columns { column.size == i + 1 }

// Returns a triangle for `size` vectors, which are all zero.
pub fn Triangle.zero(size: Size) -> Triangle {
  Triangle { columns: List.filled_by(size, i => List.filled(i + 1, 0.0)) }
}

pub fn Triangle.size(self) -> Size { @columns.size }

// Appends a vector, given its amounts along the axes so far and along a new one.
pub fn Triangle.push(edit self, take amounts: List<F64>) {
  require amounts.size == @size() + 1

  @columns.push(amounts)
}

// Inserts a combination of the vectors, which has a coefficient for each of them.
pub fn Triangle.insert(edit self, index: Size, coefficients: [F64]) {
  require index <= @size() and coefficients.size == @size()

  claim @size() == (old self).size() + 1

  // The later vectors move up a place, and get room for one more coordinate.
  var amounts = combination(@columns, column => column, coefficients, @columns.size + 1)
  for edit column in @columns[index..] { column.push(0.0) }

  // The new vector has too many coordinates. Rotating two axes clears the last of them.
  for i in reverse index..@columns.size {
    rotation = Rotation.clearing(amounts[i], amounts[i + 1]) else continue
    (amounts[i], amounts[i + 1]) = rotation.apply(amounts[i], amounts[i + 1])
    for edit column in @columns[i..] {
      (column[i], column[i + 1]) = rotation.apply(column[i], column[i + 1])
    }
  }

  amounts.truncate(index + 1)
  @columns.insert(index, amounts)
}

// Lengthens each vector by one entry.
pub fn Triangle.add_dimension(edit self, take entries: List<F64>) {
  require entries.size == @size()

  claim @size() == (old self).size()

  // The entries lie along an extra axis. Rotating it with each of the others clears them in turn.
  var extra = entries
  for i in 0..@columns.size {
    rotation = Rotation.clearing(@columns[i][i], extra[i]) else continue
    for j in i..@columns.size {
      (@columns[j][i], extra[j]) = rotation.apply(@columns[j][i], extra[j])
    }
  }
}

// Finds the first vector that depends on those before it, given how many entries each vector has.
pub fn Triangle.first_dependency(self, dimension: Size) -> List<F64>? {
  claim match result {
    none => @size() <= dimension
    some(coefficients) => 1 <= coefficients.size <= min(@size(), dimension + 1)
  }

  for i, column in @columns {
    if i == dimension or column[i].abs() <= tolerance_for(column) { return @dependency(column) }
  }

  none
}

// Turns a dependent vector's amounts along the first few axes into a dependency, by back
// substitution. The last amount is the negligible part, which is ignored.
//
// A dependency has a coefficient for each of the first few vectors, and then one for the dependent
// one. The combination adds up to zero, and at least one coefficient is 1 or more in magnitude.
pub fn Triangle.dependency(self, take amounts: List<F64>) -> List<F64> {
  require 1 <= amounts.size <= @size() + 1

  claim result.size == (old amounts).size

  last = amounts.size - 1
  var coefficients = amounts
  coefficients[last] = -1.0
  for i, column in reverse @columns[..last] {
    coefficients[i] /= column[i]
    magnitude = coefficients[i].abs()
    if magnitude > largest_coefficient {
      for edit coefficient in coefficients { coefficient /= magnitude }
    }

    multiple = coefficients[i]
    subtract_multiple(edit coefficients[..i], multiple, column[..i])
  }

  coefficients
}

// Removes a vector, and keeps the others in order. It calls `rotate_axes(i, rotation)` whenever it
// turns axes i and i + 1, and afterward the last axis is unused.
pub fn Triangle.remove(edit self, index: Size, rotate_axes: fn(Size, Rotation)) {
  require index < @size()

  claim @size() == (old self).size() - 1

  // Each later vector now has one coordinate too many. Rotating two axes clears it.
  _ = @columns.remove(index)
  for i in index..@columns.size {
    invariant every j, column in @columns {
      column.size == if j < i { j + 1 } else { j + 2 }
    }

    if Rotation.clearing(@columns[i][i], @columns[i][i + 1]) is some(rotation) {
      for edit column in @columns[i..] {
        (column[i], column[i + 1]) = rotation.apply(column[i], column[i + 1])
      }

      rotate_axes(i, rotation)
    }

    @columns[i].truncate(i + 1)
  }
}

// A Givens rotation.
pub type Rotation { cosine: F64, sine: F64 }

// Returns the rotation that takes (x, y) to the x axis, or none if it's already there.
fn Rotation.clearing(x: F64, y: F64) -> Rotation? {
  if y.abs() <= negligible_coordinate { return none }

  radius = (x * x + y * y).sqrt()
  Rotation { cosine: x / radius, sine: y / radius }
}

fn Rotation.apply(self, x: F64, y: F64) -> (F64, F64) {
  (@cosine * x + @sine * y, @cosine * y - @sine * x)
}

pub fn Rotation.apply_to_all(self, edit xs: [F64], edit ys: [F64]) {
  require xs.size == ys.size

  for i in 0..xs.size { (xs[i], ys[i]) = @apply(xs[i], ys[i]) }
}

// A vector depends on some others if it's no further than this from a combination of them.
pub fn tolerance_for(vector: [F64]) -> F64 {
  max(dependence_tolerance * length(vector), negligible_length)
}

// Adds up a multiple of each item's vector, taking a short vector's missing entries as 0. An entry
// that all but cancels becomes 0, or its rounding error would pass for a direction of its own.
pub fn combination<T>(
  items: [T],
  vector_of: fn(T) -> [F64],
  coefficients: [F64],
  dimension: Size,
) -> List<F64> {
  require coefficients.size == items.size

  claim result.size == dimension

  var sums = List.filled(dimension, 0.0)
  for i, item in items {
    if coefficients[i] == 0.0 { continue }

    for at, entry in vector_of(item) {
      term = coefficients[i] * entry
      sums[at] += term
      if sums[at].abs() <= dependence_tolerance * term.abs() { sums[at] = 0.0 }
    }
  }

  sums
}

pub fn subtract_multiple(edit target: [F64], multiple: F64, vector: [F64]) {
  require target.size == vector.size

  for i in 0..target.size { target[i] -= multiple * vector[i] }
}

pub fn length(vector: [F64]) -> F64 { math.dot(vector, vector).sqrt() }
