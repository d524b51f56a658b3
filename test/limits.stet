// Draws within limits from large populations, to check that the limits are kept, and that judging
// them never takes long beside the draw itself.
import cube
import random
import /tests/support/scripts { best_of, check }

// The order of each feature's values, which matters to the search for the largest.
type Order = shuffled | rising | falling | tied

data Record { label: Int, features: List<F64> }

fn made_up_records(order: Order, count: Size, feature_count: Size) -> List<Record> {
  var rng = random.new(count)
  List.filled_by(count, position => {
    features = List.filled_by(feature_count, _ => match order {
      :shuffled => rng.float()
      :rising => (F64(position) + rng.float()) / F64(count)
      :falling => 1.0 - (F64(position) + rng.float()) / F64(count)
      :tied => 1.0
    })

    Record { label: position % 10, features }
  })
}

fn timed_draw(records: [Record], limits: [F64], is_grouped: Bool) -> Duration {
  var rng = random.new(2027)
  start = Clock.monotonic()
  balances = if is_grouped {
    cube.draw_by_groups_within(
      records,
      record => record.label,
      _ => 0.1,
      record => record.features,
      limits,
      () => rng.float(),
    ).balances
  } else {
    cube.draw_within(
      records,
      _ => 0.1,
      record => record.features,
      limits,
      () => rng.float(),
    ).balances
  }

  elapsed = Clock.monotonic() - start
  for feature, limit in limits {
    imbalance = balances[feature].imbalance
    check(imbalance.abs() <= limit, "feature {feature} is off by {imbalance}")
  }

  elapsed
}

// Returns how many times longer a draw takes with the limits than without.
fn slowdown(title: Str, records: [Record], limits: [F64], is_grouped: Bool) -> F64 {
  free = timed_draw(records, [], is_grouped)
  limited = timed_draw(records, limits, is_grouped)
  Console.print("{title}: {limited} with limits, and {free} without")
  limited.float_seconds() / free.float_seconds()
}

fn check_speed(title: Str, records: [Record], is_grouped: Bool) {
  // No swing is over 10, so these are accepted.
  per_feature = if is_grouped { 20.0 } else { 10.0 }
  limits = List.filled_by(records[0].features.size, feature => per_feature * F64(feature + 1))
  ratio = best_of(3, () => slowdown(title, records, limits, is_grouped), good_enough: 3.0)
  check(ratio < 3.0, "{title}: the limits tripled the time")
}

fn main() {
  for order in Order.all {
    for (count, feature_count) in [(1_000_000, 3), (5000, 100), (30, 4000)] {
      records = made_up_records(order, count, feature_count)
      title = "{order.name}: {count} × {feature_count}"
      check_speed(title, records, is_grouped: false)
      check_speed("{title} by groups", records, is_grouped: true)
    }
  }
}
