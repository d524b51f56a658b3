// Draws within limits from large populations, to check that the limits are kept, and that judging
// them never takes long beside the draw itself.
import cube
import random

// The order of each feature's values, which matters to the search for the largest.
type Order = shuffled | rising | falling | tied

data Record { label: Int, features: List<F64> }

fn made_up_records(order: Order, count: Size, feature_count: Size) -> List<Record> {
  var rng = random.new(count)
  List.filled_by(count, position => {
    features = List.filled_by(feature_count, _ => match order {
      :shuffled => rng.float()
      :rising => (F64(position) + rng.float()) / F64(count)
      :falling => 1.0 - (F64(position) + rng.float()) / F64(count)
      :tied => 1.0
    })

    Record { label: position % 10, features }
  })
}

fn timed_draw(records: [Record], limits: [F64], is_grouped: Bool) -> Duration {
  var rng = random.new(2027)
  start = Clock.monotonic()
  balances = if is_grouped {
    cube.draw_by_groups_within(
      records,
      record => record.label,
      _ => 0.1,
      record => record.features,
      limits,
      () => rng.float(),
    ).balances
  } else {
    cube.draw_within(
      records,
      _ => 0.1,
      record => record.features,
      limits,
      () => rng.float(),
    ).balances
  }

  elapsed = Clock.monotonic() - start
  for feature, limit in limits {
    imbalance = balances[feature].imbalance
    if not (imbalance.abs() <= limit) { panic("feature {feature} is off by {imbalance}") }
  }

  elapsed
}

// Tries again if the limits seem to triple the time, in case the machine was busy.
fn is_fast_enough(title: Str, records: [Record], is_grouped: Bool) -> Bool {
  // No value ÷ probability is over 10, so these are generous.
  per_feature = if is_grouped { 20.0 } else { 10.0 }
  limits = List.filled_by(records[0].features.size, feature => per_feature * F64(feature + 1))
  for _ in 0..3 {
    free = timed_draw(records, [], is_grouped)
    limited = timed_draw(records, limits, is_grouped)
    Console.print("{title}: {limited} with limits, and {free} without")
    if limited < free * 3 { return true }
  }

  false
}

fn main() -> u8 {
  var code: u8 = 0
  for order in Order.all {
    for (count, feature_count) in [(1_000_000, 3), (5000, 100), (30, 4000)] {
      records = made_up_records(order, count, feature_count)
      title = "{order.name}: {count} × {feature_count}"
      if not is_fast_enough(title, records, is_grouped: false) { code = 1 }
      if not is_fast_enough("{title} by groups", records, is_grouped: true) { code = 1 }
    }
  }

  code
}
