// The numbers that a draw needs from its caller's records, read once and checked.

// The most that a feature's swings may add up to. It's a little under the largest F64, so
// that rounding can't push a total over.
const largest_total = 1e308

// Records and features are named by their positions, which start at 0.
pub type Invalid =
  | probability(record: Size)
  | feature_count(record: Size)
  | not_finite(record: Size, feature: Size)
  | too_large(feature: Size)

Invalid is Shown {
  fn text(self) -> Text {
    match self {
      :probability(record) => "record {record} needs a probability above 0 and at most 1"
      :feature_count(record) => "record {record} doesn't have as many features as record 0"
      :not_finite(record, feature) => "feature {feature} of record {record} isn't a finite number"
      :too_large(feature) => "feature {feature} could overflow when it's weighted and added up"
    }
  }
}

pub type Population {
  pub readonly probabilities: List<F64>,
  pub readonly feature_count: Size,
  values: List<F64>,  // Each record's features in turn.
}
  claim @values.size == @probabilities.size * @feature_count

// Whether a record's numbers make sense, in a population with this many features.
pub spec fn is_sound_record(probability: F64, features: [F64], feature_count: Int) -> Bool {
  0.0 < probability <= 1.0
    and features.size == feature_count
    and features.all(value => value.is_finite())
}

// The sum of every record's swing in a feature, which is its magnitude ÷ its probability.
pub spec fn weighted_total<T: Exact>(
  records: [T],
  probability_of: fn(T) -> F64,
  features_of: fn(T) -> List<F64>,
  feature: Int,
) -> F64 {
  last = records.last() else return 0.0
  weighted_total(records[..records.size - 1], probability_of, features_of, feature)
    + (features_of(last).get(feature) else 0.0).abs() / probability_of(last)
}

// Calls each function once for each record, in order.
pub fn Population.of<T>(
  records: [T],
  probability_of: fn(T) -> F64,
  features_of: fn(T) -> List<F64>,
) -> Population fails Invalid {
  claim if succeeds {
    result.size() == records.size and every i, record in records {
      is_sound_record(probability_of(record), features_of(record), result.feature_count)
        and result.probabilities[i] == probability_of(record)
    }
  }

  claim if succeeds and records.is_empty() { result.feature_count == 0 }

  claim if succeeds {
    every feature in 0..result.feature_count {
      weighted_total(records, probability_of, features_of, feature) <= 1e308
    }
  }

  claim if fails Invalid.too_large(feature) {
    any last in 0..records.size {
      weighted_total(records[..=last], probability_of, features_of, feature) > 1e308
    }
  }

  var probabilities = List<F64>(), values = List<F64>(), weighted_totals = List<F64>()
  for index, record in records {
    // The running totals are the ones that the claims describe, for the records so far.
    invariant every i, total in weighted_totals {
      identical(total, weighted_total(records[..index], probability_of, features_of, i))
        and 0.0 <= total <= largest_total
    }

    probability = probability_of(record)
    if not (0.0 < probability <= 1.0) { fail :probability(index) }

    features = features_of(record)
    if index == 0 { weighted_totals.grow_to(features.size, 0.0) }
    if features.size != weighted_totals.size { fail :feature_count(index) }

    // Overflow is judged on all the records. Refusing only the samples that overflow would bias
    // the ones that are left.
    for feature, value in features {
      invariant every i, total in weighted_totals {
        added = records[..if i < feature { index + 1 } else { index }]
        identical(total, weighted_total(added, probability_of, features_of, i))
          and 0.0 <= total <= largest_total
      }

      if not value.is_finite() { fail :not_finite(index, feature) }
      weighted_totals[feature] += value.abs() / probability
      if weighted_totals[feature] > largest_total { fail :too_large(feature) }
    }

    probabilities.push(probability)
    values.extend(features)
  }

  Population { probabilities, feature_count: weighted_totals.size, values }
}

// Returns a population of just these records, in this order.
pub fn Population.subset(self, records: [Size]) -> Population {
  proved require every record in records { record < @size() }

  claim result.size() == records.size and result.feature_count == @feature_count

  var values = List<F64>()
  for record in records { values.extend(@features(record)) }
  probabilities = records.map(record => @probabilities[record])
  Population { probabilities, feature_count: @feature_count, values }
}

// Returns the same records with the probability as an extra first feature, whose total is the size.
pub fn Population.with_size_feature(self) -> Population {
  claim result.size() == @size() and result.feature_count == @feature_count + 1

  var values = List<F64>()
  for record, probability in @probabilities {
    values.push(probability)
    values.extend(@features(record))
  }

  Population { probabilities: @probabilities, feature_count: @feature_count + 1, values }
}

pub fn Population.size(self) -> Size { @probabilities.size }

pub fn Population.is_certain(self, record: Size) -> Bool {
  require record < @size()

  @probabilities[record] == 1.0
}

pub fn Population.features(self, record: Size) -> [F64] {
  require record < @size()

  @values[record * @feature_count..(record + 1) * @feature_count]
}

// Starts to load a record's numbers into the processor's cache.
pub fn Population.prefetch(self, record: Size) {
  require record < @size()

  @probabilities.prefetch(record)
  @values.prefetch(record * @feature_count)
}
