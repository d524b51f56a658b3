// A second walk, over the records that the groups' own walks left undecided (Chauvet, 2009). It
// keeps every group's size and the population's totals, and takes in one group at a time (Hasler
// and Tillé, 2014).
//
// A feature for each group's size would be slow, and could be given up. So this walk only moves
// along links, which pass probability from one record to another of the same group. A group's last
// record has a link to itself alone, since deciding it just rounds the group's size up or down.
// Only one link per feature can be independent, and that leaves at most two records per feature.
import ./basis { Basis }
import ./population { Population }
import ./prefixes { Prefixes }
import ./triangle { combination }
import ./walk { Leftover, feature_units }
import ./weight { Weight, random_move }

// An undecided record.
type Member { record: Size, group: Size, probability: F64, features: List<F64>, weight: Weight }

// Raises a record's weight, and takes the probability for that from its partner.
type Link { record: Size, partner: Size? }

// A group's members are side by side, and each one's partner is the one before it. They're in
// descending order of stated probability, so that a link never magnifies a partner's features. The
// links are in the order that they were made.
pub type Pool {
  pub readonly is_chosen: List<Bool>,
  feature_count: Size,
  members: List<Member>,
  links: List<Link>,
}
  claim every member in @members {
    member.record < @is_chosen.size and member.features.size == @feature_count
  }

// Decides all but at most two records per feature, without changing any of the population's totals.
// It takes in each group's leftovers, and leaves other records unchosen. `happens(chance)` has to
// return true with that chance.
pub fn Pool.fly<E>(
  population: Population,
  groups: [List<Leftover>],
  happens: fn(F64) -> Bool fails E,
) -> Pool fails E {
  var pool = Pool {
    is_chosen: List.filled(population.size(), false),
    feature_count: population.feature_count,
    members: [],
    links: [],
  }

  var basis = Basis.new(population.feature_count)
  records = groups.flat_map(leftovers => leftovers.map(leftover => leftover.record))
  units = feature_units(population.subset(records))
  for group, leftovers in groups {
    for leftover in leftovers.sorted_by(leftover => -population.probabilities[leftover.record]) {
      Leftover { record, weight } = leftover
      var features = copy population.features(record)
      for i, unit in units { features[i] /= unit }
      probability = population.probabilities[record]
      pool.members.push(Member { record, group, probability, features, weight })
    }

    pool.advance(edit basis, happens)
  }

  pool
}

// Takes steps until the links are independent, when any further move would change a total. The
// basis holds the effects of the first few links, in the same order.
fn Pool.advance<E>(edit self, edit basis: Basis, happens: fn(F64) -> Bool fails E) fails E {
  require basis.dimension == @feature_count and basis.size() <= @links.size

  loop {
    decreases @members.size

    @relink(position => if position < basis.size() { basis.remove(position) })
    coefficients = @first_dependency(edit basis) else return
    _ = @step(coefficients, happens)
  }
}

// Adds links to the basis until one depends on the others, or there are none left.
fn Pool.first_dependency(self, edit basis: Basis) -> List<F64>? {
  require basis.dimension == @feature_count and basis.size() <= @links.size

  for link in @links[basis.size()..] {
    if basis.add(@effect(link)) is :dependent(coefficients) { return coefficients }
  }

  none
}

// Decides the remaining records, by giving up the features one at a time, from last to first.
pub fn Pool.land<E>(edit self, happens: fn(F64) -> Bool fails E) fails E {
  var kept = @prefixes()
  while not @members.is_empty() {
    decreases kept.dimension() + @members.size

    @step_or_relax(edit kept, happens)
  }
}

// Returns the links' effects, followed by the members' features. Those are only there to make the
// effects of new links from, since starting afresh for each would be far slower than the flight.
fn Pool.prefixes(self) -> Prefixes {
  vectors = @links.map(link => @effect(link)) + @members.map(member => member.features)
  Prefixes.new(vectors, @feature_count)
}

// Takes a step that changes no kept feature's total, or if there's none, gives up the last of them.
fn Pool.step_or_relax<E>(edit self, edit kept: Prefixes, happens: fn(F64) -> Bool fails E) fails E {
  require kept.size() == @links.size + @members.size

  coefficients = kept.first_dependency() else return kept.shorten()
  if coefficients.size > @links.size { return kept.shorten() }

  for position in @step(coefficients, happens) { kept.remove(@links.size + position) }
  @relink(position => kept.remove(position))
  for position in kept.size() - @members.size..@links.size {
    kept.insert(position, List.filled(position, 0.0) + @direction([@links[position]], [1.0]))
  }
}

pub fn Pool.undecided(self) -> List<Size> { @members.map(member => member.record) }

fn Pool.has_partner(self, position: Size) -> Bool {
  0 < position < @members.size and @members[position - 1].group == @members[position].group
}

// Brings the links up to date with the members. It calls `on_removal` with the position of each
// link that it removes, and puts new ones at the end.
fn Pool.relink(edit self, on_removal: fn(Size)) {
  var wanted = List<Link>()
  for i, member in @members {
    if @has_partner(i) {
      wanted.push(Link { record: member.record, partner: @members[i - 1].record })
    } else if not @has_partner(i + 1) {
      wanted.push(Link { record: member.record, partner: none })
    }
  }

  for position in reverse 0..@links.size {
    if wanted.has(@links[position]) { continue }

    _ = @links.remove(position)
    on_removal(position)
  }

  for link in wanted { @links.push_unique(link) }
}

// Returns the rate at which each member's weight changes, given a coefficient for each link.
fn Pool.direction(self, links: [Link], coefficients: [F64]) -> List<F64> {
  require links.size == coefficients.size

  var rates = List.filled(@members.size, 0.0)
  for i, member in @members {
    at = links.find_where(link => link.record == member.record) else continue
    rates[i] = coefficients[at]
    if @has_partner(i) {
      rates[i - 1] -= coefficients[at] * (member.probability / @members[i - 1].probability)
    }
  }

  rates
}

// Returns the rate at which a link changes each total.
fn Pool.effect(self, link: Link) -> List<F64> {
  combination(@members, member => member.features, @direction([link], [1.0]), @feature_count)
}

// Moves forward or backward along the first few links, and decides the member that stopped the move
// along with any that tied. Returns the positions that they were removed from, in turn.
fn Pool.step<E>(edit self, coefficients: [F64], happens: fn(F64) -> Bool fails E) -> List<Size>
    fails E {
  require coefficients.size <= @links.size and @members.size > 0

  direction = @direction(@links[..coefficients.size], coefficients)
  move = random_move(@members, member => member.weight, direction, happens)
  var decided = List<Size>()
  for i, rate in reverse direction {
    is_at_limit = @members[i].weight.shift(move.distance * rate)
    if i == move.stopper or is_at_limit {
      member = @members.remove(i)
      @is_chosen[member.record] = member.weight.is_full()
      decided.push(i)
    }
  }

  decided
}
