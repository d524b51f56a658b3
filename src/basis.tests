import random
import ./fixtures { expect_dependency }

test "a dependent vector is expressed by the others, and isn't added" {
  var basis = Basis.new(3)
  expect basis.add([1.0, 0.0, 0.0]) == :added and basis.add([1.0, 0.5, 0.0]) == :added
  expect basis.add([0.0, 1.0, 0.0]) == :dependent([-2.0, 2.0, -1.0])
  expect basis.size() == 2
}

test "a zero vector depends on nothing, as does any vector of no dimensions" {
  var plane = Basis.new(2), point = Basis.new(0)
  expect plane.add([0.0, 0.0]) == :dependent([-1.0])
  expect point.add([]) == :dependent([-1.0])
}

test "a vector counts as zero if it's too short to square accurately, but not if it's just short" {
  var basis = Basis.new(2)
  expect basis.add([3e-160, 4e-160]) == :dependent([-1.0])
  expect basis.add([3e-90, 4e-90]) == :added
}

test "removing a vector makes room for its direction, and keeps the rest in order" {
  var basis = Basis.new(2)
  expect basis.add([1.0, 0.0]) == :added and basis.add([0.0, 1.0]) == :added
  basis.remove(0)
  expect basis.add([0.5, 0.0]) == :added
  expect basis.add([1.0, 1.0]) == :dependent([1.0, 2.0, -1.0])
}

test "rounding isn't mistaken for independence, but a small real difference counts" {
  var basis = Basis.new(3)
  expect basis.add([0.1, 0.2, 0.3]) == :added
  expect basis.add([0.1 / 7.0, 0.2 / 7.0, 0.3 / 7.0]) is :dependent(_)
  expect basis.add([0.1, 0.2, 0.3 + 1e-11]) == :added
}

test "a chain of nearly parallel vectors doesn't overflow" {
  // Each vector multiplies the coefficients by 1e10, which would come to 1e390.
  dimension = 40
  var basis = Basis.new(dimension), vectors = List<List<F64>>()
  for i in 0..=dimension {
    vectors.push(List.filled_by(dimension, j => {
      if j == i { 1e-10 } else if j == i - 1 { 1.0 } else { 0.0 }
    }))
  }

  for vector in vectors[..dimension] { expect basis.add(vector) == :added }
  :dependent(coefficients) = basis.add(vectors[dimension]) else panic("the basis is full")
  expect_dependency(vectors, coefficients)
}

type Dimension = Int where 1 <= it <= 8

test "dependencies stay accurate through many changes" (seed: u32, dimension: Dimension) {
  var rng = random.new(seed), basis = Basis.new(dimension), vectors = List<List<F64>>()
  for _ in 0..200 {
    // Entries and whole vectors differ widely in size, and many entries are zero or equal.
    scale = 10.0.powi(-rng.below(30))
    vector = List.filled_by(dimension, _ => {
      scale * [0.0, 1.0, rng.float() - 0.5, 1e-9 * rng.float()][rng.below(4)]
    })

    match basis.add(vector) {
      :added => vectors.push(vector)
      :dependent(coefficients) => {
        expect_dependency(vectors + [vector], coefficients)
        if vectors.is_empty() { continue }

        index = rng.below(vectors.size)
        basis.remove(index)
        _ = vectors.remove(index)
      }
    }

    expect basis.size() == vectors.size and vectors.size <= dimension
  }
}
