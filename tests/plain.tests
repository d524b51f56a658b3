// Compares the walk with a plain version of the cube method, which moves probabilities and not
// weights, and finds each direction from scratch in exact whole numbers.
import random
import ../src/fixtures { Paths, population_of, tied_rows }
import ./support/rows { Row, positions }
import ../src/walk { Walk }

type FewRecords = Int where 0 <= it <= 8
type FeatureCount = Int where 0 <= it <= 4

// The chance of each possible sample, which says of each record whether it's chosen.
type Design = Map<List<Bool>, F64>

// Returns a coefficient for each vector, so that the first few cancel, using as few as it can.
fn first_dependency(vectors: [List<Int>]) -> List<Int>? {
  var reduced = List<List<Int>>()
  for index, vector in vectors {
    // The extra entries record which vectors have been mixed in.
    var mix = vector + List.filled_by(vectors.size, i => Int(i == index))
    for earlier in reduced {
      pivot = earlier.find_where(entry => entry != 0) else panic("it was independent")
      mix = List.filled_by(mix.size, i => mix[i] * earlier[pivot] - earlier[i] * mix[pivot])
    }

    if mix[..vector.size].all(entry => entry == 0) { return copy mix[vector.size..] }
    reduced.push(mix)
  }

  none
}

fn plain_design(rows: [Row]) -> Design {
  var design = Design()
  kept = rows.first()?.features.size else 0
  add_outcomes(edit design, rows, rows.map(each_row => each_row.probability), kept, 1.0)
  design
}

// Adds all the samples that can follow from these probabilities, which are reached with `chance`.
fn add_outcomes(edit design: Design, rows: [Row], current: [F64], kept: Size, chance: F64) {
  undecided = List.filled_by(rows.size, i => i).filter(i => 1e-9 < current[i] < 1.0 - 1e-9)
  if undecided.is_empty() {
    design.get_or_insert(current.map(probability => probability > 0.5), 0.0) += chance
    return
  }

  vectors = undecided.map(i => rows[i].features[..kept].map(x => x.to_int() else panic("whole")))
  dependency =
    first_dependency(vectors) else return add_outcomes(edit design, rows, current, kept - 1, chance)

  var direction = List.filled(rows.size, 0.0)
  for at, i in undecided { direction[i] = F64(dependency[at]) * rows[i].probability }
  up = reach(current, direction)
  down = reach(current, direction.map(rate => -rate))
  for (distance, share) in [(up, down / (up + down)), (-down, up / (up + down))] {
    next = List.filled_by(rows.size, i => current[i] + distance * direction[i])
    add_outcomes(edit design, rows, next, kept, chance * share)
  }
}

// Returns how far the probabilities can go in a direction before one reaches 0 or 1.
fn reach(current: [F64], direction: [F64]) -> F64 {
  var limit = F64.infinity()
  for i, rate in direction {
    if rate > 0.0 { limit = min(limit, (1.0 - current[i]) / rate) }
    if rate < 0.0 { limit = min(limit, current[i] / -rate) }
  }

  limit
}

fn real_design(rows: [Row]) -> Design {
  var design = Design(), paths = Paths.new()
  order = positions(rows.size)
  loop {
    var cube_walk = Walk.fly(population_of(rows), order, chance => paths.happens(chance))
    cube_walk.land(chance => paths.happens(chance))
    design.get_or_insert(cube_walk.is_chosen, 0.0) += paths.probability
    if not paths.next() { return design }
  }
}

test "every sample is as likely as in the plain version" (
  seed: u32,
  count: FewRecords,
  feature_count: FeatureCount,
) {
  var rng = random.new(seed)
  rows = tied_rows(edit rng, count, feature_count)
  (real, plain) = (real_design(rows), plain_design(rows))
  for sample in real.keys() + plain.keys() {
    expect (real.get(sample) else 0.0).is_near(plain.get(sample) else 0.0, 1e-10)
  }
}
