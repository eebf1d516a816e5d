// Estimates how far ahead of the official clock a camera's is. A *lag* is one clear tag's evidence
// of that: when the camera saw the runner, less their official finish time. An offset *fits* a
// runner if it's within 10 seconds of one of their lags.
part clock_fits, clocks_spec

// A runner is in a camera's view for at most this long before or after they cross the line.
pub const window = 10s

// Someone may still be at the line this long before or after their finish time.
pub const lingering = 60s

// With fewer, one misread bib could set the clock.
const min_agreeing = 3

// One runner's lags, by one camera. Some may be from other people's bibs that were misread.
pub type Lags = List<Duration> where it.size > 0 and it.is_sorted()

// Of two in the middle, it's the lower.
spec fn is_median(middle: Duration, lags: [Duration]) -> Bool {
  lags.has(middle)
    and 2 * lags.count(lag => lag < middle) < lags.size
    and 2 * lags.count(lag => lag > middle) <= lags.size
}

fn median(lags: [Duration]) -> Duration {
  require not lags.is_empty()
  claim is_median(result, lags)

  middle_of(lags.sorted())
}

fn middle_of(in_order: [Duration]) -> Duration { in_order[(in_order.size - 1) / 2] }

fn is_near(lag: Duration, offset: Duration) -> Bool { (lag - offset).abs() <= window }

// First finds roughly where the offset is, so that each runner can vote by the lags that are there.
pub fn estimate_offset(runners: [Lags]) -> Duration? {
  // It takes three runners, and most of them.
  claim if result is some(offset) {
    runners_fitted(runners, offset) >= 3 and 2 * runners_fitted(runners, offset) > runners.size
  }

  // A misread tag doesn't cancel a right one.
  claim every low: Duration, high: Duration {
    if outweighs_misreads(runners, low, high) { result is some(offset) and low <= offset <= high }
  }

  // If most runners have only right tags, the rest can't move the offset, wherever they are,
  claim every low: Duration, high: Duration {
    if result is some(offset) and 2 * runners_within(runners, low, high) > runners.size {
      low <= offset <= high
    }
  }

  // or keep the camera from getting one.
  claim every low: Duration, high: Duration {
    if high - low <= 10s and runners_within(runners, low, high) >= max(3, runners.size / 2 + 1) {
      result is not none
    }
  }

  if runners.is_empty() { return none }
  rough = try rough_offset(runners)
  votes = votes_near(runners, rough)
  prove every low: Duration, high: Duration {
    runners_within(runners, low, high) <= votes.count(lag => low <= lag <= high)
  } by {
    picks_in_range(votes, runners, low, high)
  }

  prove every low: Duration, high: Duration {
    if outweighs_misreads(runners, low, high) {
      runners.count(lags => has_lag_in(lags, low, high)) <= votes.count(lag => low <= lag <= high)
    }
  } by {
    right_lags_get_the_votes(runners, votes, rough, low, high)
  }

  prove every offset: Duration {
    votes.count(lag => (lag - offset).abs() <= 10s) <= runners_fitted(runners, offset)
  }

  count_votes(votes)
}

fn rough_offset(runners: [Lags]) -> Duration? {
  require not runners.is_empty()
  claim every low: Duration, high: Duration {
    if outweighs_misreads(runners, low, high) { result is some(rough) and low <= rough <= high }
  }

  claim every low: Duration, high: Duration {
    if high - low <= 10s and 2 * runners_within(runners, low, high) > runners.size {
      result is not none
    }
  }

  // If most runners have no lag anywhere else, there's no rival to search for.
  middles = runners.map(lags => middle_of(lags))
  usual = median(middles)
  undivided = runners.count(lags => lags.all(lag => is_near(lag, usual)))
  proof count_same(
    runners,
    lags => lags.all(lag => is_near(lag, usual)),
    lags => has_all_in(lags, usual - 10s, usual + 10s),
  )
  prove has_one_each(middles, runners) and is_lag_of(runners, usual)
  prove every low: Duration, high: Duration {
    if outweighs_misreads(runners, low, high) and 2 * undivided > runners.size {
      low <= usual <= high
    }
  } by {
    usual_is_right(runners, low, high, usual)
  }

  prove every low: Duration, high: Duration {
    if high - low <= 10s and 2 * runners_within(runners, low, high) > runners.size {
      2 * undivided > runners.size
    }
  } by {
    picks_in_range(middles, runners, low, high)
    prove low <= usual <= high
    count_in_step(
      runners,
      runners,
      lags => has_all_in(lags, low, high),
      lags => has_all_in(lags, usual - 10s, usual + 10s),
    )
  }

  if 2 * undivided > runners.size { usual } else { best_fit(runners) }
}

fn votes_near(runners: [Lags], rough: Duration) -> List<Duration> {
  claim result.size == runners.size
  claim every i in 0..runners.size { is_vote(result[i], runners[i], rough) }

  runners.map(lags => vote(lags, rough))
}

spec fn is_vote(lag: Duration, lags: [Duration], rough: Duration) -> Bool {
  lags.has(lag) and ((lag - rough).abs() <= 10s or not has_lag_in(lags, rough - 10s, rough + 10s))
}

// The median of a runner's lags that are near the rough offset, or else the nearest.
fn vote(lags: Lags, rough: Duration) -> Duration {
  claim is_vote(result, lags, rough)

  if middle_between(lags, rough - window, rough + window) is some(lag) { return lag }
  lags.min_by(lag => (lag - rough).abs()) else panic("a runner has a lag")
}

fn middle_between(lags: Lags, low: Duration, high: Duration) -> Duration? {
  claim (result is not none) == has_lag_in(lags, low, high)
  claim if result is some(lag) { lags.has(lag) and low <= lag <= high }

  (from, to) = (lags.partition_point(lag => lag < low), lags.partition_point(lag => lag <= high))
  if from < to { middle_of(lags[from..to]) } else { none }
}

// The estimate is the median, if most votes and at least three are within 10 seconds of it.
spec fn is_estimate(offset: Duration?, votes: [Duration]) -> Bool {
  any middle: Duration {
    agreeing = votes.count(lag => (lag - middle).abs() <= 10s)
    is_median(middle, votes)
      and offset == if agreeing >= 3 and 2 * agreeing > votes.size { some(middle) } else { none }
  }
}

// Takes one lag for each runner. Returns none unless most of them agree, and at least three.
fn count_votes(votes: [Duration]) -> Duration? {
  claim votes.is_empty() or is_estimate(result, votes)
  claim if result is some(offset) { votes.has(offset) and votes.size >= 3 }

  // If most votes are right, the rest can't pull the offset outside them, however wrong they are.
  claim every low: Duration, high: Duration {
    if result is some(offset) and 2 * votes.count(lag => low <= lag <= high) > votes.size {
      low <= offset <= high
    }
  }

  // Nor can they keep the camera from getting one.
  claim every low: Duration, high: Duration {
    if high - low <= 10s and votes.count(lag => low <= lag <= high) >= max(3, votes.size / 2 + 1) {
      result is not none
    }
  }

  if votes.is_empty() { return none }
  offset = median(votes)
  agreeing = votes.count(lag => is_near(lag, offset))
  if agreeing >= min_agreeing and 2 * agreeing > votes.size { offset } else { none }
}
