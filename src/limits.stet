// Decides whether a draw can keep to its caller's limits on the imbalance.
//
// That's settled from the records alone, by each feature's worst case. Failing only the samples
// that miss a limit would bias the ones that are left.
import math
import sorted
import ./population { Population }
import ./positions { are_ascending_positions, positions_where }

// A limit may fall short of the worst case by this share of it, since a caller who works that
// out will round it differently.
const shortfall_tolerance = 1e-12

// A limit that's negative, isn't a number or has no feature to match. Positions start at 0.
pub data BadLimit { position: Size }

BadLimit is Shown {
  fn text(self) -> Text {
    "limit {@position} has to be a number that's at least 0, with a feature to match"
  }
}

// A limit that's under its feature's worst case, so the rounding might break it.
pub data LimitTooTight {
  feature: Size,
  limit: F64,

  // The uncertain record with the largest swing (magnitude ÷ probability) in that feature, or the
  // first of any that tie.
  record: Size,

  // The fewest records that get this limit accepted once they're certain, which may be all of the
  // uncertain ones. They're by descending swing, with ties in list order, so they begin with
  // `record`.
  to_make_certain: List<Size>,
}

LimitTooTight is Shown {
  fn text(self) -> Text {
    "feature {@feature} can't be kept within {@limit}: {@to_make_certain.size} of the records "
      + "would have to be made certain, starting with record {@record}"
  }
}

// Whether the limit at this position makes sense for so many records and features.
pub spec fn is_sound_limit(
  limits: [F64],
  position: Int,
  record_count: Int,
  feature_count: Int,
) -> Bool {
  0 <= position < limits.size
    and not limits[position].is_nan()
    and not (limits[position] < 0.0)
    and (record_count == 0 or position < feature_count)
}

// Accepts limits that every sample will keep to, given that `rounded_per_feature` records can move
// the first feature's total, twice as many the second's, and so on.
pub fn check_limits(population: Population, limits: [F64], rounded_per_feature: Size)
    fails BadLimit | LimitTooTight {
  require 1 <= rounded_per_feature <= 2

  // The first bad limit is refused, whatever else is wrong.
  claim (fails BadLimit(_)) == any i in 0..limits.size {
    not is_sound_limit(limits, i, population.size(), population.feature_count)
  }

  claim if fails BadLimit { position } {
    position < limits.size
      and not is_sound_limit(limits, position, population.size(), population.feature_count)
      and every i in 0..position {
        is_sound_limit(limits, i, population.size(), population.feature_count)
      }
  }

  // A limit that's too tight is one of the caller's, and is finite.
  claim if fails LimitTooTight { feature, limit, .. } {
    identical(limit, limits[feature]) and limit.is_finite()
  }

  // The record to blame is uncertain. No other has a larger swing, and no earlier one has the same.
  claim if fails LimitTooTight { feature, record, .. } {
    not population.is_certain(record) and every other in 0..population.size() {
      if not population.is_certain(other) {
        not (swing(population, other, feature) > swing(population, record, feature))
          and (other >= record
            or swing(population, other, feature) != swing(population, record, feature))
      }
    }
  }

  // The list has only uncertain records, none of them twice.
  claim if fails LimitTooTight { to_make_certain, .. } {
    to_make_certain.all_distinct(listed => listed)
      and every listed in to_make_certain { not population.is_certain(listed) }
  }

  if find_bad_limit(population, limits) is some(position) { fail BadLimit { position } }

  uncertain = positions_where(population.size(), record => not population.is_certain(record))
  feature = find_tight_limit(population, uncertain, limits, rounded_per_feature) else return
  fail describe_tight_limit(population, uncertain, feature, limits[feature], rounded_per_feature)
}

fn find_bad_limit(population: Population, limits: [F64]) -> Size? {
  for position, limit in limits {
    invariant population.size() == 0 or position <= population.feature_count

    has_feature = position < population.feature_count or population.size() == 0
    if not (limit >= 0.0 and has_feature) { return position }
  }

  none
}

// Returns the most important feature whose limit is too tight.
fn find_tight_limit(
  population: Population,
  uncertain: [Size],
  limits: [F64],
  rounded_per_feature: Size,
) -> Size? {
  if uncertain.is_empty() { return none }

  for feature, limit in limits {
    if limit == F64.infinity() { continue }

    swings = uncertain.map(record => swing(population, record, feature))
    if is_too_tight(limit, worst_case(swings, feature, rounded_per_feature)) { return feature }
  }

  none
}

// Lists the records with the largest swings, until the limit isn't too tight for the rest. Leaving
// one out never makes the worst case worse, so it can search by halves.
fn describe_tight_limit(
  population: Population,
  uncertain: [Size],
  feature: Size,
  limit: F64,
  rounded_per_feature: Size,
) -> LimitTooTight {
  proved require are_ascending_positions(uncertain, population.size())
  proved require feature < population.feature_count

  ranked = rank_by_swing(population, uncertain, feature)
  swings = ranked.map(record => swing(population, record, feature))
  needed = swings.size.partition_point(count => {
    is_too_tight(limit, worst_case(swings[count..], feature, rounded_per_feature))
  })

  LimitTooTight { feature, limit, record: ranked[0], to_make_certain: ranked[..needed] }
}

// The most that rounding a record can move a feature's total.
fn swing(population: Population, record: Size, feature: Size) -> F64 {
  require record < population.size() and feature < population.feature_count

  population.features(record)[feature].abs() / population.probabilities[record]
}

// The most that rounding could move a feature's total, given the uncertain records' swings. The sum
// is exact, so their order makes no difference.
fn worst_case(swings: [F64], feature: Size, rounded_per_feature: Size) -> F64 {
  rounded_count = rounded_per_feature * (feature + 1)
  math.exact_sum(sorted.smallest(swings, rounded_count, (a, b) => a > b))
}

fn is_too_tight(limit: F64, worst: F64) -> Bool { limit < (1.0 - shortfall_tolerance) * worst }

// Returns the records with the largest swing first, and with ties in list order.
fn rank_by_swing(population: Population, records: [Size], feature: Size) -> List<Size> {
  proved require are_ascending_positions(records, population.size())
  proved require feature < population.feature_count

  claim is_permutation(result, records)
  claim every j, later in result {
    every earlier in result[..j] {
      not (swing(population, later, feature) > swing(population, earlier, feature))
        and (earlier < later
          or swing(population, later, feature) != swing(population, earlier, feature))
    }
  }

  records.sorted_by(record => -swing(population, record, feature))
}
