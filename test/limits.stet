// Draws within limits from large populations, to check that the limits are kept, and that judging
// them never takes long beside the draw itself.
import cube
import random

// The order of each feature's values, which matters to the search for the largest.
type Order = shuffled | rising | falling | tied

fn made_up_records(order: Order, count: Size, feature_count: Size) -> List<List<F64>> {
  var rng = random.new(count)
  List.filled_by(count, record => List.filled_by(feature_count, _ => match order {
    :shuffled => rng.float()
    :rising => (F64(record) + rng.float()) / F64(count)
    :falling => 1.0 - (F64(record) + rng.float()) / F64(count)
    :tied => 1.0
  }))
}

fn timed_draw(records: [List<F64>], limits: [F64], is_grouped: Bool) -> Duration {
  var rng = random.new(2027)
  positions = List.filled_by(records.size, i => i)
  start = Clock.monotonic()
  balances = if is_grouped {
    cube.draw_by_groups_within(
      positions,
      i => i % 10,
      _ => 0.1,
      i => records[i],
      limits,
      () => rng.float(),
    ).balances
  } else {
    cube.draw_within(positions, _ => 0.1, i => records[i], limits, () => rng.float()).balances
  }

  elapsed = Clock.monotonic() - start
  for feature, limit in limits {
    imbalance = balances[feature].imbalance
    if not (imbalance.abs() <= limit) { panic("feature {feature} is off by {imbalance}") }
  }

  elapsed
}

// Tries again if the limits seem to triple the time, in case the machine was busy.
fn is_fast_enough(title: Str, records: [List<F64>], is_grouped: Bool) -> Bool {
  // No value ÷ probability is over 10, so these are generous.
  per_feature = if is_grouped { 20.0 } else { 10.0 }
  limits = List.filled_by(records[0].size, feature => per_feature * F64(feature + 1))
  for _ in 0..3 {
    free = timed_draw(records, [], is_grouped)
    limited = timed_draw(records, limits, is_grouped)
    Console.print("{title}: {limited} with limits, and {free} without")
    if limited < free * 3 { return true }
  }

  false
}

fn main() -> u8 {
  var code: u8 = 0
  for order in Order.all {
    for (count, feature_count) in [(1_000_000, 3), (5000, 100), (30, 4000)] {
      records = made_up_records(order, count, feature_count)
      title = "{order.name}: {count} × {feature_count}"
      if not is_fast_enough(title, records, is_grouped: false) { code = 1 }
      if not is_fast_enough("{title} by groups", records, is_grouped: true) { code = 1 }
    }
  }

  code
}
