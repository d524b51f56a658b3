import math
import random
import ./basis { Basis }
import ./fixtures { expect_dependency }

type VectorCount = Int where 0 <= it <= 8
type Dimension = Int where 0 <= it <= 40

// Cuts the vectors shorter whenever they're independent, and removes a random one when they aren't.
// Before each change, `check` is given the prefixes and the dependency that was found among them.
fn wear_down(
  edit rng: random.Rng,
  vectors: [List<F64>],
  dimension: Size,
  check: fn([List<F64>], List<F64>?),
) {
  var prefixes = Prefixes.new(vectors, dimension), plain = copy vectors
  while not plain.is_empty() {
    expect prefixes.size() == plain.size and prefixes.dimension() == plain[0].size
    found = prefixes.first_dependency()
    check(plain, found)
    if found is none {
      prefixes.shorten()
      for edit vector in plain { _ = vector.pop() }
    } else {
      index = rng.below(plain.size)
      prefixes.remove(index)
      _ = plain.remove(index)
    }
  }
}

fn dependency_from_scratch(vectors: [List<F64>]) -> List<F64>? {
  var fresh = Basis.new(vectors[0].size)
  for vector in vectors {
    if fresh.add(vector) is :dependent(coefficients) { return coefficients }
  }

  none
}

test "vectors become dependent when the entry that set them apart is cut off" {
  var prefixes = Prefixes.new([[0.5, 0.0, 1.0], [1.0, 1.0, 0.0]], 3)
  expect prefixes.first_dependency() is none
  prefixes.shorten()
  expect prefixes.first_dependency() is none
  prefixes.shorten()
  expect prefixes.first_dependency() == [2.0, -1.0]
}

test "a large entry leaves no rounding behind when it's cut off" {
  var prefixes = Prefixes.new([[1e-50, 0.3], [2e-50, 0.7]], 2)
  prefixes.shorten()
  expect prefixes.first_dependency() == [2.0, -1.0]
}

test "it finds the same dependent vector as starting from scratch would" (
  seed: u32,
  count: VectorCount,
  dimension: Dimension,
) {
  var rng = random.new(seed)
  density = rng.float()
  vectors = List.filled_by(count, _ => {
    List.filled_by(dimension, _ => if rng.chance(density) { 0.1 } else { 0.0 })
  })

  wear_down(edit rng, vectors, dimension, (plain, found) => {
    expect found?.size == dependency_from_scratch(plain)?.size
  })
}

test "dependencies are accurate, however much the entries differ in size" (
  seed: u32,
  count: VectorCount,
  dimension: Dimension,
) {
  var rng = random.new(seed)

  // Some entries are too small to square.
  vectors = List.filled_by(count, _ => List.filled_by(dimension, _ => {
    [0.0, 1.0, rng.float() - 0.5, rng.float() * 10.0.powi(-rng.below(320))][rng.below(4)]
  }))

  wear_down(edit rng, vectors, dimension, (plain, found) => {
    coefficients = found else return

    // As in a basis, a difference of under 1e-100 counts as none.
    expect_dependency(plain[..coefficients.size], coefficients, floor: 1e-100)
  })
}

test "an inserted combination still stands when the vectors that made it are gone" {
  var prefixes = Prefixes.new([[0.5, 0.0, 1.0], [1.0, 1.0, 0.0], [0.0, 0.25, 0.0]], 3)
  prefixes.insert(0, [2.0, -1.0, 0.0])
  prefixes.remove(1)
  prefixes.remove(1)
  expect prefixes.first_dependency() is none
  prefixes.shorten()
  expect_dependency([[0.0, -1.0], [0.0, 0.25]], prefixes.first_dependency() else [])
}

test "a combination that cancels apart from rounding is zero" {
  var prefixes = Prefixes.new([[0.1], [0.3]], 1)
  prefixes.insert(0, [3.0, -1.0])
  expect prefixes.first_dependency() == [-1.0]
}

test "after insertions, it finds the same dependent vector as starting from scratch would" (
  seed: u32,
  count: VectorCount,
  dimension: Dimension,
) {
  var rng = random.new(seed)
  var plain = List.filled_by(count, _ => List.filled_by(dimension, _ => 0.1 * rng.normal()))
  var prefixes = Prefixes.new(plain, dimension)
  for _ in 0..if count == 0 { 0 } else { 60 } {
    if prefixes.dimension() > 0 and rng.chance(0.5) {
      prefixes.shorten()
      for edit vector in plain { _ = vector.pop() }
    }

    // One vector takes a small share of another, and moves to a random place.
    (replaced, other, index) = (rng.below(count), rng.below(count), rng.between(0, count))
    var coefficients = List.filled(count, 0.0)
    coefficients[other] = 0.1 * rng.normal()
    coefficients[replaced] = 1.0
    prefixes.insert(index, coefficients)
    plain.insert(index, List.filled_by(prefixes.dimension(), entry => {
      math.dot(coefficients, plain.map(vector => vector[entry]))
    }))

    // A tiny share can hide this dependency within rounding, so it's only checked if it's found.
    if prefixes.first_dependency() is some(found) { expect_dependency(plain[..found.size], found) }

    moved_to = if index <= replaced { replaced + 1 } else { replaced }
    prefixes.remove(moved_to)
    _ = plain.remove(moved_to)
    found = prefixes.first_dependency()
    expect found?.size == dependency_from_scratch(plain)?.size
    if found is some(dependency) { expect_dependency(plain[..dependency.size], dependency) }
  }
}
