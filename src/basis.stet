// A list of linearly independent vectors, which finds the dependency when one more doesn't fit.
//
// It's kept as a QR factorization that's updated in place, so adding or removing a vector takes
// time in proportion to dimension × size. A vector's coordinates only change when it moves up the
// list, which limits the rounding that they collect, so the factorization is never rebuilt.
import math

// A vector is dependent if the part that the others can't express is this small a share of it.
const dependence_tolerance = 1e-13

// It's also dependent if that part is shorter than this, so that no square underflows and no
// quotient overflows.
const negligible_length = 1e-100

// A dependency is scaled down when one of its coefficients passes this, long before any overflows.
const largest_coefficient = 1e100

// The axes are orthonormal. Vector i is a combination of axes 0 to i, and coordinates[i] has those
// i + 1 amounts, the last of which is positive.
pub type Basis { pub readonly dimension: Size, axes: List<List<F64>>, coordinates: List<List<F64>> }
  claim @axes.size <= @dimension and @coordinates.size == @axes.size
  claim every axis in @axes { axis.size == @dimension }
  claim every i, column in @coordinates { column.size == i + 1 }

// A dependency has a coefficient for each vector in the basis, and then one for the new vector.
// The combination adds up to zero, and at least one coefficient is 1 or more in magnitude.
pub type Addition = added | dependent(List<F64>)

pub fn Basis.new(dimension: Size) -> Basis { Basis { dimension, axes: [], coordinates: [] } }

pub fn Basis.size(self) -> Size { @axes.size }

// Appends a vector if it's independent of those here. Its entries have to be between -1 and 1.
pub fn Basis.add(edit self, vector: [F64]) -> Addition {
  require vector.size == @dimension

  claim @dimension == old @dimension
  claim match result {
    :added => @size() == (old self).size() + 1
    :dependent(coefficients) => identical(self, old self) and coefficients.size == @size() + 1
  }

  tolerance = max(dependence_tolerance * length(vector), negligible_length)
  var residual = copy vector, amounts = List.filled(@size() + 1, 0.0), distance = 0.0

  // When most of a vector cancels, one pass leaves a residual that isn't orthogonal to the axes.
  for _ in 0..2 {
    for i, axis in @axes {
      amount = math.dot(axis, residual)
      subtract_multiple(edit residual, amount, axis)
      amounts[i] += amount
    }

    distance = length(residual)
    if distance <= tolerance { break }
  }

  if distance <= tolerance or @size() == @dimension { return :dependent(@dependency(amounts)) }

  for edit entry in residual { entry /= distance }
  amounts[@size()] = distance
  @axes.push(residual)
  @coordinates.push(amounts)
  :added
}

// Turns a dependent vector's amounts along the axes into a dependency, by back substitution.
fn Basis.dependency(self, take amounts: List<F64>) -> List<F64> {
  require amounts.size == @size() + 1

  claim result.size == @size() + 1

  var coefficients = amounts
  coefficients[@size()] = -1.0
  for i, column in reverse @coordinates {
    coefficients[i] /= column[i]
    magnitude = coefficients[i].abs()
    if magnitude > largest_coefficient {
      for edit coefficient in coefficients { coefficient /= magnitude }
    }

    multiple = coefficients[i]
    subtract_multiple(edit coefficients[..i], multiple, column[..i])
  }

  coefficients
}

// Removes a vector, and keeps the others in order.
pub fn Basis.remove(edit self, index: Size) {
  require index < @size()

  claim @dimension == old @dimension and @size() == (old self).size() - 1

  // Each later vector now has one coordinate too many. Rotating two axes clears it.
  _ = @coordinates.remove(index)
  for i in index..@coordinates.size {
    invariant every j, column in @coordinates {
      column.size == if j < i { j + 1 } else { j + 2 }
    }

    rotation = Rotation.clearing(@coordinates[i][i], @coordinates[i][i + 1])
    for edit column in @coordinates[i..] {
      (column[i], column[i + 1]) = rotation.apply(column[i], column[i + 1])
    }

    @coordinates[i].truncate(i + 1)
    rotation.apply_to_all(edit @axes[i], edit @axes[i + 1])
  }

  @axes.truncate(@coordinates.size)
}

// A Givens rotation.
type Rotation { cosine: F64, sine: F64 }

// Returns the rotation that takes (x, y) to the positive x axis.
fn Rotation.clearing(x: F64, y: F64) -> Rotation {
  radius = (x * x + y * y).sqrt()
  Rotation { cosine: x / radius, sine: y / radius }
}

fn Rotation.apply(self, x: F64, y: F64) -> (F64, F64) {
  (@cosine * x + @sine * y, @cosine * y - @sine * x)
}

fn Rotation.apply_to_all(self, edit xs: [F64], edit ys: [F64]) {
  require xs.size == ys.size

  for i in 0..xs.size { (xs[i], ys[i]) = @apply(xs[i], ys[i]) }
}

fn subtract_multiple(edit target: [F64], multiple: F64, vector: [F64]) {
  require target.size == vector.size

  for i in 0..target.size { target[i] -= multiple * vector[i] }
}

fn length(vector: [F64]) -> F64 { math.dot(vector, vector).sqrt() }
