// Finds the lags that, taken as the offset, would fit the most runners.
part of clocks

// Returns the middle of their range, with each runner counted once. If two are so far apart that no
// tag could fit both, the tags can't settle it, and there's none.
fn best_fit(runners: [Lags]) -> Duration? {
  require not runners.is_empty()
  claim every low: Duration, high: Duration {
    if outweighs_misreads(runners, low, high) { result is some(rough) and low <= rough <= high }
  }

  (first, last) = best_range(runners)
  prove every low: Duration, high: Duration {
    if outweighs_misreads(runners, low, high) { low <= first and last <= high }
  } by {
    best_is_right(runners, low, high, first)
    best_is_right(runners, low, high, last)  // The same goes for both ends.
  }

  if last - first > 2 * window { return none }
  median(runners.filter_map(lags => middle_between(lags, first, last)))
}

spec fn is_best(runners: [Lags], lag: Duration) -> Bool {
  is_lag_of(runners, lag) and every other: Duration {
    if is_lag_of(runners, other) {
      runners_fitted(runners, other) <= runners_fitted(runners, lag)
    }
  }
}

// The first and the last of the lags that fit the most runners.
fn best_range(runners: [Lags]) -> (Duration, Duration) {
  require not runners.is_empty()
  claim is_best(runners, result.0) and is_best(runners, result.1)
  claim every lag: Duration {
    if is_best(runners, lag) { result.0 <= lag <= result.1 }
  }

  offsets = runners.flat_map(lags => lags).sorted()
  prove every lag: Duration { offsets.has(lag) == is_lag_of(runners, lag) }
  counts = count_fitted(runners, offsets)
  var first = 0, last = 0
  for at, count in counts {
    invariant first <= last < counts.size and last <= at and counts[last] == counts[first]
    invariant every i in 0..at {
      counts[i] < counts[first] or (counts[i] == counts[first] and first <= i <= last)
    }

    if count > counts[first] { first = at }
    if count == counts[first] { last = at }
  }

  (offsets[first], offsets[last])
}

// A runner's lags fall into *runs*, with over 20 seconds between one run and the next. So an offset
// that fits them is near just one run, and we can count the runs that have begun but not ended.
fn count_fitted(runners: [Lags], offsets: [Duration]) -> List<Int> {
  proved require offsets.is_sorted()
  claim result.size == offsets.size
  claim every i in 0..offsets.size { result[i] == runners_fitted(runners, offsets[i]) }

  var firsts = List<Duration>(), lasts = List<Duration>()
  for done, lags in runners {
    invariant every offset: Duration {
      open_runs(firsts, lasts, offset) == runners_fitted(runners[..done], offset)
    }

    add_runs(edit firsts, edit lasts, lags)
  }

  firsts.sort()
  lasts.sort()

  var counts = List<Int>(), begun = 0, ended = 0
  for at, offset in offsets {
    invariant counts.size == at
      and every i in 0..at { counts[i] == runners_fitted(runners, offsets[i]) }
    invariant 0 <= begun <= firsts.size and 0 <= ended <= lasts.size
    invariant every later in offsets[at..] {
      (begun == 0 or firsts[begun - 1] - later <= 10s)
        and (ended == 0 or later - lasts[ended - 1] > 10s)
    }

    while begun < firsts.size and firsts[begun] - offset <= window { begun += 1 }
    while ended < lasts.size and offset - lasts[ended] > window { ended += 1 }
    proof count_of_prefix(firsts, begun, first => first - offset <= 10s)
    proof count_of_prefix(lasts, ended, last => offset - last > 10s)
    counts.push(begun - ended)
  }

  counts
}

spec fn open_runs(firsts: [Duration], lasts: [Duration], offset: Duration) -> Int {
  firsts.count(first => first - offset <= 10s) - lasts.count(last => offset - last > 10s)
}

fn add_runs(edit firsts: List<Duration>, edit lasts: List<Duration>, lags: Lags) {
  claim every offset: Duration {
    open_runs(firsts, lasts, offset)
      == open_runs(old firsts, old lasts, offset)
        + Int(has_lag_in(lags, offset - 10s, offset + 10s))
  }

  firsts.push(lags[0])
  for at in 1..lags.size {
    invariant every offset: Duration {
      open_runs(firsts, lasts + [lags[at - 1]], offset)
        == open_runs(old firsts, old lasts, offset)
          + Int(has_lag_in(lags[..at], offset - 10s, offset + 10s))
    }

    if lags[at] - lags[at - 1] > 2 * window {
      lasts.push(lags[at - 1])
      firsts.push(lags[at])
    }
  }

  lasts.push(lags[lags.size - 1])
}
