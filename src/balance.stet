// Measures how closely a sample reproduces its population's totals.
import math { ExactSum }
import ./population { Population }

// How one feature came out.
pub data Balance {
  total: F64,      // The sum over the whole population.
  estimate: F64,   // The sum over the sample, with each value divided by its record's probability.
  imbalance: F64,  // The estimate minus the total.
}

// Returns each feature's balance. The sums are exact until they're returned, so a small imbalance
// isn't lost beside a large total.
pub fn measure(population: Population, chosen: [Size]) -> List<Balance> {
  proved require every record in chosen { record < population.size() }

  claim result.size == population.feature_count

  var totals = List.filled(population.feature_count, ExactSum.new())
  var estimates = List.filled(population.feature_count, ExactSum.new())
  var imbalances = List.filled(population.feature_count, ExactSum.new())
  for record in 0..population.size() {
    for i, value in population.features(record) {
      totals[i].add(value)
      imbalances[i].add(-value)
    }
  }

  for record in chosen {
    for i, value in population.features(record) {
      weighted = value / population.probabilities[record]
      estimates[i].add(weighted)
      imbalances[i].add(weighted)
    }
  }

  List.filled_by(population.feature_count, i => Balance {
    total: totals[i].value(),
    estimate: estimates[i].value(),
    imbalance: imbalances[i].value(),
  })
}
