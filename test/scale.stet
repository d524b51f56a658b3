// Draws from large populations, to check that rounding errors don't build up and that time grows
// linearly.
import cube
import random

data Disappointment { reason: Text }

Disappointment is Shown {
  fn text(self) -> Text { @reason }
}

const probability = 0.1

// Every feature but the first is between 0 and 1, so no rounded record moves a total by over 10.
fn timed_draw(count: Size, feature_count: Size) -> Duration {
  var rng = random.new(count)
  records = List.filled_by(count, _ => {
    List.filled_by(feature_count, i => if i == 0 { probability } else { rng.float() })
  })

  start = Clock.monotonic()
  sample = cube.draw(records, _ => probability, record => record, () => rng.float())
  elapsed = Clock.monotonic() - start
  Console.print("{count} records with {feature_count} features took {elapsed}")

  if sample.chosen.size * 10 != count {
    fail Disappointment { reason: "{sample.chosen.size} records were chosen" }
  }

  for feature, balance in sample.balances {
    if not (balance.imbalance.abs() <= F64(feature + 1) / probability) {
      fail Disappointment { reason: "feature {feature} is off by {balance.imbalance}" }
    }
  }

  elapsed
}

// Takes the better of two runs, in case the machine was busy.
fn best_time(count: Size) -> Duration { min(timed_draw(count, 4), timed_draw(count, 4)) }

fn main() {
  _ = timed_draw(5000, 100)

  // Linear growth would give a ratio of 20, and quadratic growth 400.
  if best_time(1_000_000) > best_time(50_000) * 80 {
    fail Disappointment { reason: "time grew faster than the records" }
  }
}
