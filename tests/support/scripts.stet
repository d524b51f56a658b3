// How the scripts in test/ report a failure, and allow for a busy machine.

pub data Disappointment { reason: Text }

Disappointment is Shown {
  fn text(self) -> Text { @reason }
}

pub fn check(holds: Bool, complaint: Str) {
  if not holds { fail Disappointment { reason: complaint } }
}

// Returns the lowest of a few timings. It stops early at one that's under `good_enough`.
pub fn best_of<E>(tries: Size, measure: fn() -> F64 fails E, good_enough: F64 = 0.0) -> F64
    fails E {
  var best = F64.infinity()
  for _ in 0..tries {
    timing = measure()
    if timing < best { best = timing }
    if best < good_enough { break }
  }

  best
}
