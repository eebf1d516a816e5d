// What the stored lags and offsets have to be, worked out from scratch. None of this ever runs.
part of calibration

pub spec fn is_calibrated(state: State) -> Bool {
  (every bib: Bib { has_right_lags(state, bib) })
    and every camera: Camera { has_right_offset(state, camera) }
}

// What `estimate_offset` promises holds of every camera's stored offset.
pub proof fn misreadings_cannot_move_a_clock(
  state: State,
  camera: Camera,
  low: Duration,
  high: Duration,
) {
  require is_calibrated(state)

  spec runners = runner_lags(state, camera)
  spec stored = state.cameras.row(camera)?.offset
  spec agreeing = runners_within(runners, low, high)

  claim if outweighs_misreads(runners, low, high) {
    stored is some(offset) and low <= offset <= high
  }

  claim if 2 * agreeing > runners.size and stored is some(offset) { low <= offset <= high }
  claim if 2 * agreeing > runners.size and agreeing >= 3 and high - low <= 10s {
    stored is not none
  }
}

// ## Each runner's lags

// A runner's row for a camera has each lag that it has seen of theirs, and there's none without
// any.
spec fn has_right_lags(state: State, bib: Bib) -> Bool {
  every camera: Camera {
    are_lags(state.lags.row((camera, bib)), lags_seen(state, camera, bib))
  }
}

spec fn are_lags(stored: Lags?, seen: [Duration]) -> Bool {
  opaque
  if stored is some(lags) { is_permutation(lags, seen) } else { seen.size == 0 }
}

spec fn lags_seen(state: State, camera: Camera, bib: Bib) -> [Duration] {
  opaque
  finished_at = state.finishes.row(bib) else return []
  lags_in(state, clear_tags(state, bib), camera, finished_at)
}

// The lag of each of these tags that's in one of this camera's photos.
spec fn lags_in(
  state: State,
  keys: [(Text, Text)],
  camera: Camera,
  finished_at: Moment,
) -> [Duration] {
  last = keys.last() else return []
  earlier = lags_in(state, keys[..keys.size - 1], camera, finished_at)
  if state.photos.row(last.0) is some(photo) and photo.camera == camera {
    earlier + [photo.taken_at - finished_at]
  } else {
    earlier
  }
}

// The keys of a runner's clear tags.
spec fn clear_tags(state: State, bib: Bib) -> [(Text, Text)] {
  opaque

  claim result.strictly_sorted((a, b) => a < b)
  claim every key: (Text, Text) { result.has(key) == is_evidence(state, key, bib) }

  state.tags.entries().filter(((_, tag)) => tag.is_evidence_of(bib)).map(((key, _)) => key)
}

spec fn is_evidence(state: State, key: (Text, Text), bib: Bib) -> Bool {
  state.tags.row(key) is some(tag) and tag.is_evidence_of(bib)
}

// ## Each camera's offset

// A camera's offset is the estimate from its runners' lags, and it has no row without any.
spec fn has_right_offset(state: State, camera: Camera) -> Bool {
  is_calibration(state.cameras.row(camera), runner_lags(state, camera))
}

spec fn is_calibration(stored: Calibration?, runners: [Lags]) -> Bool {
  opaque
  if stored is some(found) {
    found.runners == runners.size
      and runners.size <= Size.max_items()
      and estimate_offset(runners) returns _
      and if estimate_offset(runners) returns offset { offset == found.offset }
  } else {
    runners.size == 0
  }
}

spec fn runner_lags(state: State, camera: Camera) -> [Lags] {
  opaque
  lag_rows(state, camera).map(row => row.1)
}

spec fn lag_rows(state: State, camera: Camera) -> [((Camera, Bib), Lags)] {
  opaque

  claim result.strictly_sorted((a, b) => a.0 < b.0)
  claim every key: (Camera, Bib), lags: Lags {
    result.has((key, lags)) == (key.0 == camera and state.lags.row(key) == some(lags))
  }

  state.lags.entries().filter(((key, _)) => key.0 == camera)
}

// ## Changes

// Whether a change has left alone the lags, the offsets, and the photos that still have tags.
spec fn leaves_the_rest(before: State, after: State) -> Bool {
  (every key: (Camera, Bib) { before.lags.row(key) == after.lags.row(key) })
    and (every camera: Camera { before.cameras.row(camera) == after.cameras.row(camera) })
    and every key: (Text, Text) {
      before.tags.row(key) is none
        or after.tags.row(key) is none
        or before.photos.row(key.0) == after.photos.row(key.0)
    }
}

// Whether `has_all_affected` can be believed. It can if `after` was made from `before` by putting
// and removing rows, as `any_edits_are_reported` proves. The prover can't carry that through a
// route's own loop, so `State.rules` supposes it.
pub spec fn reports_every_change(before: State, after: State) -> Bool {
  every bibs: Set<Bib> {
    if has_all_affected(bibs, before, after) returns true {
      (every bib: Bib {
        bibs.has(bib) or before.finishes.row(bib) == after.finishes.row(bib)
      })
        and every key: (Text, Text) { covers_edit(bibs, before.tags.row(key), after.tags.row(key)) }
    }
  }
}

// Puts and removes any results and tags.
pub fn any_edits_are_reported(
  edit state: State,
  results: [(Bib, Moment?)],
  tags: [((Text, Text), Tag?)],
  bibs: Set<Bib>,
) -> Bool {
  claim if result {
    every bib: Bib {
      bibs.has(bib) or (old state).finishes.row(bib) == state.finishes.row(bib)
    }
  }

  claim if result {
    every key: (Text, Text) {
      covers_edit(bibs, (old state).tags.row(key), state.tags.row(key))
    }
  }

  before = copy state
  for (bib, row) in results {
    if row is some(finished_at) {
      state.finishes.put(bib, finished_at)
    } else {
      state.finishes.remove(bib)
    }
  }

  for (key, row) in tags {
    if row is some(tag) { state.tags.put(key, tag) } else { state.tags.remove(key) }
  }

  has_all_affected(bibs, before, state)
}

// ## Lemmas

// Whether nothing that this runner's lags come from has changed.
spec fn has_same_evidence(before: State, after: State, bib: Bib) -> Bool {
  before.finishes.row(bib) == after.finishes.row(bib) and every key: (Text, Text) {
    is_evidence(before, key, bib) == is_evidence(after, key, bib)
      and (not is_evidence(after, key, bib) or before.photos.row(key.0) == after.photos.row(key.0))
  }
}

proof fn same_lags_in(
  a: State,
  b: State,
  keys: [(Text, Text)],
  camera: Camera,
  finished_at: Moment,
) {
  require every key in keys { a.photos.row(key.0) == b.photos.row(key.0) }
  claim lags_in(a, keys, camera, finished_at) == lags_in(b, keys, camera, finished_at)
}

proof fn same_lags_seen(a: State, b: State, camera: Camera, bib: Bib) {
  about lags_seen(a, camera, bib), lags_seen(b, camera, bib)

  require has_same_evidence(a, b, bib)

  claim lags_seen(a, camera, bib) == lags_seen(b, camera, bib)

  same_members_sorted(clear_tags(a, bib), clear_tags(b, bib), (x, y) => x < y)
  if a.finishes.row(bib) is some(finished_at) {
    same_lags_in(a, b, clear_tags(a, bib), camera, finished_at)
  }
}

proof fn same_runner_lags(a: State, b: State, camera: Camera) {
  about runner_lags(a, camera), runner_lags(b, camera)

  require every bib: Bib { a.lags.row((camera, bib)) == b.lags.row((camera, bib)) }

  claim runner_lags(a, camera) == runner_lags(b, camera)

  same_members_sorted(lag_rows(a, camera), lag_rows(b, camera), (x, y) => x.0 < y.0)
}
