// The features that a pool's landing still keeps, and the search for a move that keeps them.
import ./prefixes { Prefixes }

// The vectors are the links' effects on the totals, followed by the members' features, each in the
// pool's order and cut down to the kept features. The members are only there to make the effects of
// new links from, since starting afresh for each would be far slower than the flight.
pub type KeptFeatures { vectors: Prefixes, pub readonly link_count: Size }
  claim @link_count <= @vectors.size()

// Starts with every feature kept.
pub fn KeptFeatures.new(
  take link_effects: List<List<F64>>,
  take member_features: List<List<F64>>,
  feature_count: Size,
) -> KeptFeatures {
  link_count = link_effects.size
  KeptFeatures { vectors: Prefixes.new(link_effects + member_features, feature_count), link_count }
}

// The kept features are always the first few, and this is how many.
pub fn KeptFeatures.count(self) -> Size { @vectors.dimension() }

pub fn KeptFeatures.member_count(self) -> Size { @vectors.size() - @link_count }

// Returns a coefficient for each of the first few links, so that their effects on the kept features
// cancel, or none if there's no such move.
pub fn KeptFeatures.find_move(self) -> List<F64>? {
  // It never passes over a dependency among the links.
  claim if @vectors.first_dependency() is some(dependency) and dependency.size <= @link_count {
    identical(result, dependency)
  }

  claim match result {
    none => @link_count <= @count()
    some(coefficients) => 1 <= coefficients.size <= @link_count
  }

  // This dependency ends at the first vector that depends on those before it. If that's a member's,
  // the links before it are all independent, so every move along them would change a kept total.
  dependency = try @vectors.first_dependency()
  if dependency.size > @link_count { return none }
  dependency
}

pub fn KeptFeatures.give_up_last(edit self) {
  proved require @count() > 0

  claim @count() == (old self).count() - 1
  claim @link_count == old @link_count and @member_count() == (old self).member_count()

  @vectors.shorten()
}

pub fn KeptFeatures.remove_member(edit self, position: Size) {
  proved require position < @member_count()

  @vectors.remove(@link_count + position)
}

pub fn KeptFeatures.remove_link(edit self, position: Size) {
  proved require position < @link_count

  @vectors.remove(position)
  @link_count -= 1
}

// Adds a link after the others, given the rate at which it changes each member's weight. Its effect
// combines the members' features at those rates, and takes nothing from the other links.
pub fn KeptFeatures.push_link(edit self, rates: [F64]) {
  proved require rates.size == @member_count()

  @vectors.insert(@link_count, List.filled(@link_count, 0.0) + rates)
  @link_count += 1
}
