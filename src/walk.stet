// The cube method's random walk (Deville and Tillé, 2004), on a few records at a time (Chauvet and
// Tillé, 2006).
//
// The walk moves weights, where a record's weight is its current probability divided by its stated
// one. A weight starts at 1, and ends at 0 or at the inverse of the stated probability. In those
// terms a total is the sum of weight × feature, so a tiny probability never enters the algebra.
import ./basis { Basis }
import ./population { Population }

// A weight that's within this share of a limit has reached it, and differs only by rounding.
const limit_tolerance = 1e-12

// Records are visited out of order, so each is fetched from memory this many turns early.
const look_ahead = 8

// An undecided record. Its full weight is infinite if its probability is too small to invert.
type Walker { record: Size, features: List<F64>, weight: F64, full_weight: F64 }

// The basis holds the features of the first few walkers, in the same order. Its dimension is the
// number of features that are being kept.
pub type Walk { pub readonly is_chosen: List<Bool>, walkers: List<Walker>, basis: Basis }
  claim @basis.size() <= @walkers.size <= @basis.dimension + 1
  claim every walker in @walkers {
    walker.record < @is_chosen.size and walker.features.size >= @basis.dimension
  }

  claim @walkers.all_distinct(walker => walker.record)
  claim every method { @is_chosen.size == old @is_chosen.size }

  // A record that has been decided never walks again.
  claim every method {
    every walker in @walkers { (old self).is_walking(walker.record) }
  }

spec fn Walk.is_walking(self, record: Int) -> Bool {
  any walker in @walkers { walker.record == record }
}

// Whether the walk has gone as far as it can without giving up a feature.
pub spec fn Walk.is_at_rest(self) -> Bool { @walkers.size == @basis.size() }

pub spec fn Walk.undecided_count(self) -> Int { @walkers.size }

// The most times that the walkers can still be tried against the basis, with these features. Each
// try either adds a walker to the basis or decides one.
spec fn Walk.backlog(self) -> Int { 2 * @walkers.size - @basis.size() }

// Decides all but at most one record per feature, without changing any total. It takes in the
// records that `order` lists, and leaves the others unchosen. `happens(chance)` has to return true
// with that chance.
pub fn Walk.fly<E>(population: Population, order: [Size], happens: fn(F64) -> Bool fails E) -> Walk
    fails E {
  proved require every record in order { record < population.size() }
  proved require order.all_distinct(record => record)

  // It solves for a direction at most twice per record, whatever their numbers are.
  claim if succeeds { Basis.add.calls.size <= 2 * order.size }
  claim terminates
  claim if succeeds {
    result.is_at_rest() and result.is_chosen.size == population.size()
  }

  claim if succeeds { result.undecided_count() <= population.feature_count }
  claim if succeeds {
    every record in result.undecided() { order.has(record) }
  }

  var walk = Walk {
    is_chosen: List.filled(population.size(), false),
    walkers: [],
    basis: Basis.new(population.feature_count),
  }

  units = feature_units(population)
  for at, record in order {
    invariant Basis.add.calls.size + walk.backlog() <= 2 * at
    invariant every walker in walk.walkers { order[..at].has(walker.record) }

    if order.get(at + look_ahead) is some(upcoming) { population.prefetch(upcoming) }

    var features = copy population.features(record)
    for i, unit in units { features[i] /= unit }
    full_weight = 1.0 / population.probabilities[record]
    walk.walkers.push(Walker { record, features, weight: 1.0, full_weight })
    walk.advance(happens)
  }

  walk
}

// Returns each feature's total magnitude. In these units, a feature that's measured in billions
// can't drown one that's measured in millionths. Records that are certain take no part in the walk,
// so they don't count, and they're often the largest.
fn feature_units(population: Population) -> List<F64> {
  var totals = List.filled(population.feature_count, 0.0)
  for record in 0..population.size() {
    if population.is_certain(record) { continue }
    for i, value in population.features(record) { totals[i] += value.abs() }
  }

  totals.map(total => if total == 0.0 { 1.0 } else { total })
}

// Decides the remaining records, by giving up the features one at a time, from last to first.
pub fn Walk.land<E>(edit self, happens: fn(F64) -> Bool fails E) fails E {
  proved require @is_at_rest()

  claim terminates
  claim if succeeds { @undecided_count() == 0 }

  // Its work doesn't depend on the number of records.
  claim if succeeds {
    Basis.add.calls.size <= 2 * old @basis.dimension * old @basis.dimension
  }

  while not @walkers.is_empty() {
    decreases @basis.dimension
    invariant Basis.add.calls.size
      <= 2 * old @basis.dimension * (old @basis.dimension - @basis.dimension)

    @relax_last_feature(happens)
  }
}

fn Walk.relax_last_feature<E>(edit self, happens: fn(F64) -> Bool fails E) fails E {
  require @basis.dimension > 0
  proved require @is_at_rest()

  claim if succeeds { Basis.add.calls.size <= 2 * old @basis.dimension }
  claim @basis.dimension == old @basis.dimension - 1
  claim if succeeds { @is_at_rest() }

  @basis = Basis.new(@basis.dimension - 1)
  @advance(happens)
}

pub fn Walk.undecided(self) -> List<Size> { @walkers.map(walker => walker.record) }

// Takes steps until the walkers are independent, when any further move would change a total.
fn Walk.advance<E>(edit self, happens: fn(F64) -> Bool fails E) fails E {
  claim if succeeds { Basis.add.calls.size + @backlog() <= (old self).backlog() }
  claim @basis.dimension == old @basis.dimension
  claim if succeeds { @is_at_rest() }

  while @basis.size() < @walkers.size {
    decreases (@walkers.size, @walkers.size - @basis.size())

    match @basis.add(@walkers[@basis.size()].features[..@basis.dimension]) {
      :added => {}
      :dependent(direction) => {
        forward = longest_move(@walkers, direction, 1.0)
        backward = longest_move(@walkers, direction, -1.0)
        @step(direction, fair_choice(forward, backward, happens))
      }
    }
  }
}

// A signed distance along a direction, and the position of the walker that it brings to a limit.
type Move { distance: F64, stopper: Size }

// Returns the longest move with this sign that keeps every weight within its limits.
fn longest_move(walkers: [Walker], direction: [F64], sign: F64) -> Move {
  require 1 <= direction.size <= walkers.size

  claim result.stopper < direction.size

  var shortest = F64.infinity(), stopper = 0
  for i, rate in direction {
    if rate == 0.0 { continue }

    walker = walkers[i]
    room = if sign * rate > 0.0 { walker.full_weight - walker.weight } else { walker.weight }
    distance = room / rate.abs()
    if distance < shortest { (shortest, stopper) = (distance, i) }
  }

  Move { distance: sign * shortest, stopper }
}

// Picks one of two opposite moves so that the expected distance is zero, which is what preserves
// each record's probability. It asks about the less likely one, because a chance near 0 keeps its
// precision and a chance near 1 doesn't. That chance is 0 if the move is infinitely long.
fn fair_choice<E>(a: Move, b: Move, happens: fn(F64) -> Bool fails E) -> Move fails E {
  claim if succeeds { identical(result, a) or identical(result, b) }

  (short, long) = if a.distance.abs() <= b.distance.abs() { (a, b) } else { (b, a) }
  ratio = (short.distance / long.distance).abs()
  if happens(ratio / (1.0 + ratio)) { long } else { short }
}

// Makes a move, and decides the walker that stopped it along with any that tied.
fn Walk.step(edit self, direction: [F64], move: Move) {
  require move.stopper < direction.size <= @walkers.size

  claim @backlog() < (old self).backlog()
  claim @walkers.size < old @walkers.size and @basis.dimension == old @basis.dimension

  for i, rate in reverse direction {
    invariant @backlog() <= (old self).backlog() - Int(i <= move.stopper)

    edit walker = @walkers[i]
    near_zero = limit_tolerance * max(walker.weight, 1.0)
    walker.weight += move.distance * rate

    is_full = walker.weight >= (1.0 - limit_tolerance) * walker.full_weight
    if i == move.stopper or is_full or walker.weight <= near_zero { @decide(i, is_full) }
  }
}

fn Walk.decide(edit self, position: Size, is_chosen: Bool) {
  require position < @walkers.size

  claim @walkers.size == old @walkers.size - 1 and @basis.dimension == old @basis.dimension

  walker = @walkers.remove(position)
  @is_chosen[walker.record] = is_chosen
  if position < @basis.size() { @basis.remove(position) }
}
