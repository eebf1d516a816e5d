// Estimates how far ahead of the official clock a camera's is. A *lag* is one runner's evidence of
// that: when the camera saw them, less their official finish time.

// A runner is in a camera's view for at most this long before or after they cross the line.
pub const window = 10s

// Someone may still be at the line this long before or after their finish time.
pub const lingering = 60s

// With fewer, one misread bib could set the clock.
const min_agreeing = 3

// Of two in the middle, it's the lower.
pub spec fn is_median(middle: Duration, lags: [Duration]) -> Bool {
  lags.has(middle)
    and 2 * lags.count(lag => lag < middle) < lags.size
    and 2 * lags.count(lag => lag > middle) <= lags.size
}

pub fn median(lags: [Duration]) -> Duration {
  require not lags.is_empty()
  claim is_median(result, lags)

  lags.sorted()[(lags.size - 1) / 2]
}

// The estimate is the median, if most lags and at least three are within 10 seconds of it.
pub spec fn is_estimate(offset: Duration?, lags: [Duration]) -> Bool {
  any middle: Duration {
    agreeing = lags.count(lag => (lag - middle).abs() <= 10s)
    is_median(middle, lags)
      and offset == if agreeing >= 3 and 2 * agreeing > lags.size { some(middle) } else { none }
  }
}

// Takes one lag for each runner. Returns none unless most of them agree, and at least three.
pub fn estimate_offset(lags: [Duration]) -> Duration? {
  claim lags.is_empty() or is_estimate(result, lags)
  claim if result is some(offset) { lags.has(offset) and lags.size >= 3 }

  // If most lags are right, the rest can't pull the offset outside them, however wrong they are.
  claim every low: Duration, high: Duration {
    if result is some(offset) and 2 * lags.count(lag => low <= lag <= high) > lags.size {
      low <= offset <= high
    }
  }

  // Nor can they keep the camera from getting one.
  claim every low: Duration, high: Duration {
    if high - low <= 10s and lags.count(lag => low <= lag <= high) >= max(3, lags.size / 2 + 1) {
      result is not none
    }
  }

  if lags.is_empty() { return none }
  offset = median(lags)
  agreeing = lags.count(lag => (lag - offset).abs() <= window)
  if agreeing >= min_agreeing and 2 * agreeing > lags.size { offset } else { none }
}
