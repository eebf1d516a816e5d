expect count_votes([92s, 89s, 90s]) == 90s
expect count_votes([-3h, 91s, 89s, 90s, 5000h]) == 90s
expect count_votes([-1h, -1h, -1h, -1h + 1s]) == -1h

test "a camera gets no offset from too few runners, or from ones that disagree" {
  expect count_votes([]) is none
  expect count_votes([90s, 90s]) is none
  expect count_votes([90s, 90s, 101s]) is none
  expect count_votes([0s, 0s, 0s, 1h, 1h, 1h]) is none
}

test "an offset fits a runner by any of their lags, and still takes three runners and most" {
  expect estimate_offset([[-1h, 0s], [-1h, 1s], [2s, 1h]]) == 1s
  expect estimate_offset([[0s, 0s, 0s], [0s, 1h]]) is none
  expect estimate_offset([[-1h, 0s], [0s], [0s], [1h], [2h], [3h]]) is none
}

test "right lags that are over 10 seconds apart aren't cancelled either" {
  var runners: List<Lags> = [[-8s], [0s], [8s]]
  wrong = each(-1h, 1h)
  for i in [each(0..3), each(0..3)] { runners[i] = (runners[i] + [wrong]).sorted() }
  expect estimate_offset(runners) == 0s
}

test "a burst of one runner's lags doesn't draw the offset toward misread ones" {
  burst: Lags = List.filled(10, -2s) + [0s]
  expect estimate_offset([[-11s, 0s], [-11s, 0s], [-11s, 0s], [0s], burst]) == 0s
}

test "two offsets that fit equally many runners give none, unless a tag could fit both" {
  expect estimate_offset(List.filled(3, [0s, each(20_001ms, 1h)])) is none
  expect estimate_offset(List.filled(3, [0s, 20s])) == 0s
}

type Seconds = Int where -10 <= it <= 10
type Burst = List<Seconds> where 1 <= it.size <= 5
type Bursts = List<Burst> where it.size >= 3

test "if all lags are near the median of the runners' medians, that's the offset" (bursts: Bursts) {
  runners: List<Lags> = bursts.map(burst => burst.map(seconds => seconds * 1s).sorted())
  usual = median(runners.map(lags => median(lags)))
  if runners.all(lags => lags.all(lag => (lag - usual).abs() <= 10s)) {
    expect estimate_offset(runners) == usual
  }
}
