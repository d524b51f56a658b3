// A second walk, over the records that the groups' own walks left undecided (Chauvet, 2009). It
// keeps every group's size and the population's totals, and takes in one group at a time (Hasler
// and Tillé, 2014).
//
// A feature for each group's size would be slow, and could be given up. So this walk only moves
// along links, which pass probability from one record to another of the same group. A group's last
// record has a link to itself alone, since deciding it just rounds the group's size up or down.
// Only one link per feature can be independent, and that leaves at most two records per feature.
import ./basis { Basis }
import ./kept { KeptFeatures }
import ./population { Population }
import ./prefixes { Prefixes }
import ./triangle { combination }
import ./walk { Leftover }
import ./walker { Walker, feature_units, take_step }
import ./weight { Weight }

// What the links need to know about an undecided record. The probability is the stated one.
type Membership { group: Size, probability: F64 }

// Raises a record's weight, and takes the probability for that from its partner.
type Link { record: Size, partner: Size? }

// A group's members are side by side, and each one's partner is the one before it. They're in
// descending order of stated probability, so that a link never magnifies a partner's features. The
// links are in the order that they were made.
pub type Pool {
  pub readonly is_chosen: List<Bool>,
  feature_count: Size,
  members: List<Walker<Membership>>,
  links: List<Link>,
}
  claim every member in @members {
    member.record < @is_chosen.size and member.features.size == @feature_count
  }

  claim every method {
    @is_chosen.size == old @is_chosen.size and @feature_count == old @feature_count
  }

  // A record that has been decided never walks again.
  claim every method {
    every member in @members { (old self).has_member(member.record) }
  }

spec fn Pool.has_member(self, record: Int) -> Bool {
  any member in @members { member.record == record }
}

pub spec fn Pool.undecided_count(self) -> Int { @members.size }

// Whether there are as many links as the members need, given that each joins one or two of them.
pub spec fn Pool.is_linked(self) -> Bool { @links.size <= @members.size <= 2 * @links.size }

// Decides all but at most two records per feature, without changing any of the population's totals.
// It takes in each group's leftovers, and leaves other records unchosen. `happens(chance)` has to
// return true with that chance.
pub fn Pool.fly<E>(
  population: Population,
  groups: [List<Leftover>],
  happens: fn(F64) -> Bool fails E,
) -> Pool fails E {
  proved require every leftovers in groups {
    every leftover in leftovers { leftover.record < population.size() }
  }

  claim terminates
  claim if succeeds {
    result.is_chosen.size == population.size() and result.is_linked()
  }

  claim if succeeds { result.undecided_count() <= 2 * population.feature_count }
  claim if succeeds {
    every record in result.undecided() {
      any leftovers in groups {
        any leftover in leftovers { leftover.record == record }
      }
    }
  }

  var pool = Pool {
    is_chosen: List.filled(population.size(), false),
    feature_count: population.feature_count,
    members: [],
    links: [],
  }

  var basis = Basis.new(population.feature_count)
  records = groups.flat_map(leftovers => leftovers.map(leftover => leftover.record))
  units = feature_units(population.subset(records))
  for group, leftovers in groups {
    for leftover in leftovers.sorted_by(leftover => -population.probabilities[leftover.record]) {
      Leftover { record, weight } = leftover
      tag = Membership { group, probability: population.probabilities[record] }
      pool.members.push(Walker.new(population, units, record, weight, tag))
    }

    pool.advance(edit basis, happens)
  }

  pool
}

// Takes steps until the links are independent, when any further move would change a total. The
// basis holds the effects of the first few links, in the same order.
fn Pool.advance<E>(edit self, edit basis: Basis, happens: fn(F64) -> Bool fails E) fails E {
  require basis.dimension == @feature_count and basis.size() <= @links.size

  claim basis.dimension == old basis.dimension
  claim if succeeds { @is_linked() and @links.size == basis.size() }

  loop {
    decreases @members.size

    spec before = @links.size
    for earlier, position in @relink() {
      invariant basis.size() <= before - earlier

      if position < basis.size() { basis.remove(position) }
    }

    coefficients = @first_dependency(edit basis) else return
    _ = @step(coefficients, happens)
  }
}

// Adds links to the basis until one depends on the others, or there are none left.
fn Pool.first_dependency(self, edit basis: Basis) -> List<F64>? {
  require basis.dimension == @feature_count and basis.size() <= @links.size

  claim basis.dimension == old basis.dimension
  claim match result {
    none => basis.size() == @links.size
    some(coefficients) => coefficients.size == basis.size() + 1 <= @links.size
  }

  for link in @links[basis.size()..] {
    if basis.add(@effect(link)) is :dependent(coefficients) { return coefficients }
  }

  none
}

// Decides the remaining records, by giving up the features one at a time, from last to first.
pub fn Pool.land<E>(edit self, happens: fn(F64) -> Bool fails E) fails E {
  proved require @is_linked()

  claim terminates
  claim if succeeds { @undecided_count() == 0 }

  // It starts with every feature kept, and has no other way to give one up or to move.
  claim before Prefixes.new(_, dimension) { dimension == old @feature_count }
  claim never uses Prefixes.shorten except [Pool.step_or_relax]
  claim never uses Weight.shift except [Pool.step_or_relax]

  var kept = @all_features()
  while not @members.is_empty() {
    decreases kept.count() + @members.size

    @step_or_relax(edit kept, happens)
  }
}

fn Pool.all_features(self) -> KeptFeatures {
  effects = @links.map(link => @effect(link))
  KeptFeatures.new(effects, @members.map(member => member.features), @feature_count)
}

// Takes a step that changes no kept feature's total, or if there's none, gives up the last of them.
fn Pool.step_or_relax<E>(edit self, edit kept: KeptFeatures, happens: fn(F64) -> Bool fails E)
    fails E {
  require @matches(kept) and @members.size > 0
  proved require @is_linked()

  // The limits rely on this: at most 2n records ever move without the nth feature being kept.
  proved require kept.count() == @feature_count or @members.size <= 2 * (kept.count() + 1)

  claim if succeeds { @matches(kept) and @is_linked() }
  claim if succeeds {
    kept.count() + @members.size < (old kept).count() + old @members.size
  }

  // The first feature is given up with at most two records left, the second with four, and so on.
  claim if kept.count() < (old kept).count() {
    kept.count() == (old kept).count() - 1 and @members.size <= 2 * (old kept).count()
  }

  // A feature is only given up if no move along the links would keep it.
  claim if (old kept).find_move() is not none { kept.count() == (old kept).count() }

  coefficients = kept.find_move() else return kept.give_up_last()
  decided = @step(coefficients, happens)
  @repair(edit kept, decided)
}

// Whether `kept` has as many links and members as the pool.
fn Pool.matches(self, kept: KeptFeatures) -> Bool {
  kept.link_count == @links.size and kept.member_count() == @members.size
}

// Relinks the members that a step left, and makes the same changes to `kept`. It takes the
// positions that the step removed members from, in turn.
fn Pool.repair(edit self, edit kept: KeptFeatures, decided: [Size]) {
  proved require kept.link_count == @links.size
  proved require kept.member_count() == @members.size + decided.size
  proved require every earlier, position in decided { position < kept.member_count() - earlier }

  claim @matches(kept) and @is_linked()
  claim identical(@members, old @members) and kept.count() == (old kept).count()

  for earlier, position in decided {
    invariant kept.member_count() == @members.size + decided.size - earlier

    kept.remove_member(position)
  }

  for earlier, position in @relink() {
    invariant kept.link_count == old @links.size - earlier and kept.member_count() == @members.size

    kept.remove_link(position)
  }

  // The links that `kept` doesn't have yet are the new ones, which `relink` put at the end.
  for position in kept.link_count..@links.size {
    invariant kept.link_count == position and kept.member_count() == @members.size

    kept.push_link(@direction([@links[position]], [1.0]))
  }
}

pub fn Pool.undecided(self) -> List<Size> { @members.map(member => member.record) }

fn Pool.has_partner(self, position: Size) -> Bool {
  0 < position < @members.size and @members[position - 1].tag.group == @members[position].tag.group
}

// Returns a link for each member that has a partner, and for each one that's alone in its group.
fn Pool.wanted_links(self) -> List<Link> {
  claim result.size <= @members.size <= 2 * result.size

  var links = List<Link>()
  for i, member in @members {
    invariant links.size <= i <= 2 * links.size + Int(@has_partner(i))

    if @has_partner(i) {
      links.push(Link { record: member.record, partner: @members[i - 1].record })
    } else if not @has_partner(i + 1) {
      links.push(Link { record: member.record, partner: none })
    }
  }

  links
}

// Brings the links up to date with the members. It puts new ones at the end, and returns the
// positions that it removed old ones from, in turn.
fn Pool.relink(edit self) -> List<Size> {
  claim identical(@members, old @members) and @is_linked()
  claim 0 <= old @links.size - result.size <= @links.size
  claim every earlier, position in result { position < old @links.size - earlier }

  var missing = @wanted_links(), removed = List<Size>()
  spec wanted = missing.size
  for position in reverse 0..@links.size {
    invariant position <= @links.size and missing.size + @links.size - position == wanted
    invariant @links.size == old @links.size - removed.size

    if missing.find(@links[position]) is some(at) {
      _ = missing.remove(at)
    } else {
      _ = @links.remove(position)
      removed.push(position)
    }
  }

  @links.append(missing)
  removed
}

// Returns the rate at which each member's weight changes, given a coefficient for each link.
fn Pool.direction(self, links: [Link], coefficients: [F64]) -> List<F64> {
  require links.size == coefficients.size

  claim result.size == @members.size

  var rates = List.filled(@members.size, 0.0)
  for i, member in @members {
    at = links.find_where(link => link.record == member.record) else continue
    rates[i] = coefficients[at]
    if @has_partner(i) {
      rates[i - 1] -= coefficients[at] * (member.tag.probability / @members[i - 1].tag.probability)
    }
  }

  rates
}

// Returns the rate at which a link changes each total.
fn Pool.effect(self, link: Link) -> List<F64> {
  combination(@members, member => member.features, @direction([link], [1.0]), @feature_count)
}

// Takes a step along the first few links. Returns the positions that it removed decided members
// from, in turn.
fn Pool.step<E>(edit self, coefficients: [F64], happens: fn(F64) -> Bool fails E) -> List<Size>
    fails E {
  require coefficients.size <= @links.size and @members.size > 0

  claim identical(@links, old @links)
  claim if succeeds {
    result.size >= 1 and @members.size == old @members.size - result.size
  }

  claim if succeeds {
    every earlier, position in result { position < old @members.size - earlier }
  }

  direction = @direction(@links[..coefficients.size], coefficients)
  take_step(edit @members, edit @is_chosen, direction, happens)
}
