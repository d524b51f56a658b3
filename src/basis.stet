// A list of linearly independent vectors, which finds the dependency when one more doesn't fit.
//
// It's kept as a QR factorization that's updated in place, so adding or removing a vector takes
// time in proportion to dimension × size. A vector's coordinates only change when it moves up the
// list, which limits the rounding that they collect, so the factorization is never rebuilt.
import math
import ./triangle { Triangle, length, subtract_multiple, tolerance_for }

// The axes are orthonormal.
pub type Basis { pub readonly dimension: Size, axes: List<List<F64>>, coordinates: Triangle }
  claim @axes.size <= @dimension and @coordinates.size() == @axes.size
  claim every axis in @axes { axis.size == @dimension }

// A dependency has a coefficient for each vector in the basis, and then one for the new vector.
// The combination adds up to zero, and at least one coefficient is 1 or more in magnitude.
pub type Addition = added | dependent(List<F64>)

pub fn Basis.new(dimension: Size) -> Basis {
  Basis { dimension, axes: [], coordinates: Triangle.zero(0) }
}

pub fn Basis.size(self) -> Size { @axes.size }

// Appends a vector if it's independent of those here. Its entries have to be between -1 and 1.
pub fn Basis.add(edit self, vector: [F64]) -> Addition {
  require vector.size == @dimension

  claim @dimension == old @dimension
  claim match result {
    :added => @size() == (old self).size() + 1
    :dependent(coefficients) => identical(self, old self) and coefficients.size == @size() + 1
  }

  tolerance = tolerance_for(vector)
  var residual = copy vector, amounts = List.filled(@size() + 1, 0.0), distance = 0.0

  // When most of a vector cancels, one pass leaves a residual that isn't orthogonal to the axes.
  for _ in 0..2 {
    for i, axis in @axes {
      amount = math.dot(axis, residual)
      subtract_multiple(edit residual, amount, axis)
      amounts[i] += amount
    }

    distance = length(residual)
    if distance <= tolerance { break }
  }

  if distance <= tolerance or @size() == @dimension {
    return :dependent(@coordinates.dependency(amounts))
  }

  for edit entry in residual { entry /= distance }
  amounts[@size()] = distance
  @axes.push(residual)
  @coordinates.push(amounts)
  :added
}

// Removes a vector, and keeps the others in order.
pub fn Basis.remove(edit self, index: Size) {
  require index < @size()

  claim @dimension == old @dimension and @size() == (old self).size() - 1

  @coordinates.remove(index, (i, rotation) => {
    rotation.apply_to_all(edit @axes[i], edit @axes[i + 1])
  })

  @axes.truncate(@coordinates.size())
}
