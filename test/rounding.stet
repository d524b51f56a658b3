// Checks that rounding the last few records never takes far longer than walking through all of
// them, however many features there are.
import random
import /src/pool { Pool }
import /src/population { Population }
import /src/walk { Leftover, Walk }
import /src/weight { Weight }
import /tests/support/rows { positions }
import /tests/support/scripts { best_of, check }

// The kinds of population. They differ in which features free a record when they're given up.
type Shape =
  | dense     // Just the first few do, one for each record.
  | sparse    // Flags, of which each record has about three.
  | private   // Each record has a feature to itself, and those are spread evenly among the rest.
  | repeated  // Each feature is listed twice.
  | outliers  // A record's later features can dwarf its earlier ones.

fn made_up_population(
  shape: Shape,
  count: Size,
  feature_count: Size,
  edit rng: random.Rng,
) -> Population {
  records = List.filled_by(count, record => {
    values = List.filled_by(feature_count, _ => rng.normal())
    List.filled_by(feature_count, i => match shape {
      :dense => values[i]
      :sparse => F64(Int(rng.below(feature_count) < 3))
      :private => F64(Int(i == record * feature_count / count))
      :repeated => values[i / 2]
      :outliers => values[i] * 10.0.powi(rng.between(-30, 30))
    })
  })

  Population.of(records, _ => 0.3, features => features)
}

// Returns how many times longer the landing takes than the flight.
fn slowdown(population: Population, edit rng: random.Rng) -> F64 {
  order = positions(population.size())
  start = Clock.monotonic()
  var cube_walk = Walk.fly(population, order, chance => rng.chance(chance))
  flown = Clock.monotonic()
  cube_walk.land(chance => rng.chance(chance))
  (Clock.monotonic() - flown).float_seconds() / (flown - start).float_seconds()
}

// The same for a pool, whose groups have this many records each.
fn pool_slowdown(population: Population, group_size: Size, edit rng: random.Rng) -> F64 {
  leftovers = List.filled_by(population.size(), record => {
    Leftover { record, weight: Weight(population.probabilities[record]) }
  })

  groups = leftovers.group_by(leftover => leftover.record / group_size).values()
  start = Clock.monotonic()
  var pool = Pool.fly(population, groups, chance => rng.chance(chance))
  flown = Clock.monotonic()
  pool.land(chance => rng.chance(chance))
  (Clock.monotonic() - flown).float_seconds() / (flown - start).float_seconds()
}

fn check_slowdown(title: Str, limit: F64, measure: fn() -> F64) {
  ratio = best_of(3, measure, good_enough: limit)
  Console.print("{title}: {ratio.to_fixed(1)} times")
  check(ratio <= limit, "{title}: the rounding was too slow")
}

fn main() {
  var rng = random.new(2027)
  for shape in Shape.all {
    for (count, feature_count) in [(3, 10_000), (30, 1000), (250, 250)] {
      // The slowdown may grow with the logarithm of the features, but not with their number.
      limit = 4.0 * F64(feature_count).log2()
      population = made_up_population(shape, count, feature_count, edit rng)
      title = "{shape.name}: {count} × {feature_count}"
      check_slowdown(title, limit, () => slowdown(population, edit rng))

      // A pool's landing holds up to three vectors for each one that its flight did.
      for size in [1, 2, 5, count] {
        check_slowdown("{title} in groups of {size}", 5.0 * limit, () => {
          pool_slowdown(population, size, edit rng)
        })
      }
    }
  }
}
