// The cube method's random walk (Deville and Tillé, 2004), on a few records at a time (Chauvet and
// Tillé, 2006).
import ./basis { Basis }
import ./population { Population }
import ./prefixes { Prefixes }
import ./walker { Walker, feature_units, take_step }
import ./weight { Weight }

// Records are visited out of order, so each is fetched from memory this many turns early.
const look_ahead = 8

// A record that a flight left undecided.
pub data Leftover { record: Size, weight: Weight }

pub type Walk { pub readonly is_chosen: List<Bool>, feature_count: Size, walkers: List<Walker<()>> }
  claim @walkers.size <= @feature_count + 1
  claim every walker in @walkers {
    walker.record < @is_chosen.size and walker.features.size == @feature_count
  }

  claim @walkers.all_distinct(walker => walker.record)
  claim every method {
    @is_chosen.size == old @is_chosen.size and @feature_count == old @feature_count
  }

  // A record that has been decided never walks again.
  claim every method {
    every walker in @walkers { (old self).is_walking(walker.record) }
  }

spec fn Walk.is_walking(self, record: Int) -> Bool {
  any walker in @walkers { walker.record == record }
}

pub spec fn Walk.undecided_count(self) -> Int { @walkers.size }

// The most times that the walkers can still be tried against the basis. Each try either adds a
// walker to the basis or decides one.
spec fn Walk.backlog(self, basis: Basis) -> Int { 2 * @walkers.size - basis.size() }

// Decides all but at most one record per feature, without changing any total. It takes in the
// records that `order` lists, and leaves the others unchosen. `happens(chance)` has to return true
// with that chance.
pub fn Walk.fly<E>(population: Population, order: [Size], happens: fn(F64) -> Bool fails E) -> Walk
    fails E {
  proved require every record in order { record < population.size() }
  proved require order.all_distinct(record => record)

  // It solves for a direction at most twice per record, whatever their numbers are.
  claim if succeeds { Basis.add.calls.size <= 2 * order.size }
  claim terminates
  claim if succeeds {
    result.feature_count == population.feature_count and result.is_chosen.size == population.size()
  }

  claim if succeeds { result.undecided_count() <= population.feature_count }
  claim if succeeds {
    every record in result.undecided() { order.has(record) }
  }

  var walk = Walk {
    is_chosen: List.filled(population.size(), false),
    feature_count: population.feature_count,
    walkers: [],
  }

  var basis = Basis.new(population.feature_count)
  units = feature_units(population)
  for at, record in order {
    invariant Basis.add.calls.size + walk.backlog(basis) <= 2 * at
    invariant every walker in walk.walkers { order[..at].has(walker.record) }

    if order.get(at + look_ahead) is some(upcoming) { population.prefetch(upcoming) }

    weight = Weight(population.probabilities[record])
    walk.walkers.push(Walker.new(population, units, record, weight, tag: ()))
    walk.advance(edit basis, happens)
  }

  walk
}

// Takes steps until the walkers are independent, when any further move would change a total. The
// basis holds the features of the first few walkers, in the same order.
fn Walk.advance<E>(edit self, edit basis: Basis, happens: fn(F64) -> Bool fails E) fails E {
  require basis.dimension == @feature_count and basis.size() <= @walkers.size

  claim if succeeds {
    Basis.add.calls.size + @backlog(basis) <= (old self).backlog(old basis)
  }

  claim basis.dimension == old basis.dimension
  claim if succeeds { @walkers.size == basis.size() }

  while basis.size() < @walkers.size {
    decreases @backlog(basis)

    :dependent(direction) = basis.add(@walkers[basis.size()].features) else continue
    decided = @step(direction, happens)
    for earlier, position in decided {
      invariant basis.size() <= @walkers.size + decided.size - earlier

      if position < basis.size() { basis.remove(position) }
    }
  }
}

// Decides the remaining records, by giving up the features one at a time, from last to first.
pub fn Walk.land<E>(edit self, happens: fn(F64) -> Bool fails E) fails E {
  claim terminates
  claim if succeeds { @undecided_count() == 0 }

  // It looks for a direction at most once for each feature and once for each remaining record.
  claim if succeeds {
    Prefixes.first_dependency.calls.size <= @feature_count + (old self).undecided_count()
  }

  var kept = Prefixes.new(@walkers.map(walker => walker.features), @feature_count)
  while not @walkers.is_empty() {
    decreases kept.dimension() + kept.size()
    invariant Prefixes.first_dependency.calls.size + kept.dimension() + kept.size()
      <= @feature_count + (old self).undecided_count()

    @step_or_relax(edit kept, happens)
  }
}

// Takes a step that changes no kept feature's total, or if there's none, gives up the last of them.
fn Walk.step_or_relax<E>(edit self, edit kept: Prefixes, happens: fn(F64) -> Bool fails E) fails E {
  require kept.size() == @walkers.size > 0

  claim Prefixes.first_dependency.calls.size == 1
  claim if succeeds { kept.size() == @walkers.size }
  claim if succeeds {
    kept.dimension() + kept.size() < (old kept).dimension() + (old kept).size()
  }

  direction = kept.first_dependency() else return kept.shorten()
  for position in @step(direction, happens) { kept.remove(position) }
}

pub fn Walk.undecided(self) -> List<Size> { @walkers.map(walker => walker.record) }

pub fn Walk.leftovers(self) -> List<Leftover> {
  @walkers.map(walker => Leftover { record: walker.record, weight: walker.weight })
}

// Takes a step, and returns the positions that it removed decided walkers from, in turn.
fn Walk.step<E>(edit self, direction: [F64], happens: fn(F64) -> Bool fails E) -> List<Size>
    fails E {
  require 1 <= direction.size <= @walkers.size

  claim if succeeds {
    result.size >= 1 and @walkers.size == old @walkers.size - result.size
  }

  claim if succeeds {
    every earlier, position in result { position < old @walkers.size - earlier }
  }

  take_step(edit @walkers, edit @is_chosen, direction, happens)
}
