// The words for the claims about a camera's lags, and the lemmas behind them. None of this runs.
part of clocks

spec fn has_lag_in(lags: [Duration], low: Duration, high: Duration) -> Bool {
  any lag in lags { low <= lag <= high }
}

spec fn has_all_in(lags: [Duration], low: Duration, high: Duration) -> Bool {
  every lag in lags { low <= lag <= high }
}

spec fn is_lag_of(runners: [Lags], lag: Duration) -> Bool {
  any lags in runners { lags.has(lag) }
}

spec fn runners_fitted(runners: [Lags], offset: Duration) -> Int {
  runners.count(lags => has_lag_in(lags, offset - 10s, offset + 10s))
}

// Whether most runners, and at least three, have a lag in this range of up to 10 seconds, and every
// other lag is over 10 seconds from it and fits fewer runners. Those may be anyone's, and any
// number.
pub spec fn outweighs_misreads(runners: [Lags], low: Duration, high: Duration) -> Bool {
  right = runners.count(lags => has_lag_in(lags, low, high))
  high - low <= 10s and right >= 3 and 2 * right > runners.size and every lag: Duration {
    if is_lag_of(runners, lag) and not (low <= lag <= high) {
      (low - lag > 10s or lag - high > 10s) and runners_fitted(runners, lag) < right
    }
  }
}

// How many runners have no lag outside this range.
pub spec fn runners_within(runners: [Lags], low: Duration, high: Duration) -> Int {
  runners.count(lags => has_all_in(lags, low, high))
}

// Whether `picks` has one lag of each runner.
spec fn has_one_each(picks: [Duration], runners: [Lags]) -> Bool {
  picks.size == runners.size and every i in 0..runners.size { runners[i].has(picks[i]) }
}

// ## Lemmas

proof fn count_in_step<A: Exact, B: Exact>(xs: [A], ys: [B], f: fn(A) -> Bool, g: fn(B) -> Bool) {
  require xs.size == ys.size, every i in 0..xs.size { not f(xs[i]) or g(ys[i]) }
  claim xs.count(f) <= ys.count(g)

  if xs.size > 0 { count_in_step(xs[..xs.size - 1], ys[..ys.size - 1], f, g) }
}

proof fn count_of_prefix(lags: [Duration], size: Int, f: fn(Duration) -> Bool) {
  require 0 <= size <= lags.size, every i in 0..lags.size { f(lags[i]) == (i < size) }
  claim lags.count(f) == size
}

proof fn picks_in_range(picks: [Duration], runners: [Lags], low: Duration, high: Duration) {
  require has_one_each(picks, runners)
  claim runners_within(runners, low, high) <= picks.count(lag => low <= lag <= high)
  claim picks.count(lag => low <= lag <= high) <= runners.count(lags => has_lag_in(lags, low, high))
}

// Each right lag fits every runner who has one, so no misread lag is among the best.
proof fn best_is_right(runners: [Lags], low: Duration, high: Duration, best: Duration) {
  require outweighs_misreads(runners, low, high), is_best(runners, best)
  claim low <= best <= high

  if runners.first_where(lags => has_lag_in(lags, low, high)) is some(lags)
      and lags.first_where(lag => low <= lag <= high) is some(right) {
    count_in_step(
      runners,
      runners,
      theirs => has_lag_in(theirs, low, high),
      theirs => has_lag_in(theirs, right - 10s, right + 10s),
    )
  }
}

// Two majorities share a runner, whose right lag is near this one.
proof fn usual_is_right(runners: [Lags], low: Duration, high: Duration, usual: Duration) {
  require outweighs_misreads(runners, low, high), is_lag_of(runners, usual)
  require 2 * runners_within(runners, usual - 10s, usual + 10s) > runners.size
  claim low <= usual <= high

  counts_overlap(
    runners,
    lags => has_lag_in(lags, low, high),
    lags => has_all_in(lags, usual - 10s, usual + 10s),
  )
}

proof fn right_lags_get_the_votes(
  runners: [Lags],
  votes: [Duration],
  rough: Duration,
  low: Duration,
  high: Duration,
) {
  require outweighs_misreads(runners, low, high), low <= rough <= high
  require votes.size == runners.size
  require every i in 0..runners.size { is_vote(votes[i], runners[i], rough) }
  claim runners.count(lags => has_lag_in(lags, low, high)) <= votes.count(lag => low <= lag <= high)
}
