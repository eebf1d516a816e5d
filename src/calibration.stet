// Keeps each camera's offset up to date with the clear tags and the results. calibration_spec.stet
// says what that means.
part calibration_spec

import server/rules
import ./bibs { Bib }
import ./clocks { estimate_offset, Lags, outweighs_misreads, runners_within }
import ./state { Camera, Calibration, database, State, Tag }

// Runs at the end of every change, so that no route can forget it.
pub fn recalibrate(before: State, edit after: State) {
  claim if is_calibrated(before)
      and leaves_the_rest(before, old after)
      and reports_every_change(before, old after) {
    is_calibrated(after)
  }

  bibs = bibs_affected(before, after)

  // A proof can't follow what a closure collects from `all_changes`, but it can follow this test.
  if not has_all_affected(bibs, before, after) { panic("no runner's new evidence is missed") }
  update_runners(edit after, bibs)
}

// Works out an older release's offsets afresh, so call it before serving. `recalibrate` does that
// for each runner whose old row goes, and the rows that are left say where to go on after a crash.
pub fn replace_old_lags() {
  while database.state().old_lags.size() > 0 {
    database.change(rules.no_caller(), (state, tx) => {
      tx.allow_when_full()
      for key in state.old_lags.all_by(it => it.bib).limit(5_000).keys() {
        state.old_lags.remove(key)
      }
    })
  }
}

fn bibs_affected(before: State, after: State) -> Set<Bib> {
  var bibs = Set<Bib>()
  _ = after.finishes.all_changes(before.finishes, (bib, _, _) => {
    bibs.add(bib)
    true
  })

  _ = after.old_lags.all_changes(before.old_lags, ((_, bib), _, lag) => {
    if lag is none { bibs.add(bib) }
    true
  })

  _ = after.tags.all_changes(before.tags, (_, old_tag, new_tag) => {
    if old_tag?.evidence_of() != new_tag?.evidence_of() {
      if old_tag?.evidence_of() is some(bib) { bibs.add(bib) }
      if new_tag?.evidence_of() is some(bib) { bibs.add(bib) }
    }

    true
  })

  bibs
}

fn has_all_affected(bibs: Set<Bib>, before: State, after: State) -> Bool {
  after.finishes.all_changes(before.finishes, (bib, _, _) => bibs.has(bib))
    and after.tags.all_changes(
      before.tags,
      (_, old_tag, new_tag) => covers_edit(bibs, old_tag, new_tag),
    )
}

// Whether `bibs` has each runner who gains or loses evidence by this edit.
fn covers_edit(bibs: Set<Bib>, old_tag: Tag?, new_tag: Tag?) -> Bool {
  (was, now) = (old_tag?.evidence_of(), new_tag?.evidence_of())
  was == now or (has_if_any(bibs, was) and has_if_any(bibs, now))
}

fn has_if_any(bibs: Set<Bib>, bib: Bib?) -> Bool { bibs.has(bib else return true) }

fn update_runners(edit state: State, bibs: Set<Bib>) {
  claim every bib: Bib {
    if bibs.has(bib) or has_right_lags(old state, bib) { has_right_lags(state, bib) }
  }

  claim every camera: Camera {
    if has_right_offset(old state, camera) { has_right_offset(state, camera) }
  }

  var cameras = Set<Camera>()
  for bib in bibs {
    invariant every other: Bib {
      if (bibs.has(other) and not _rest.has(other)) or has_right_lags(old state, other) {
        has_right_lags(state, other)
      }
    }

    invariant every key: (Camera, Bib) {
      cameras.has(key.0) or state.lags.row(key) == (old state).lags.row(key)
    }

    update_lags(edit state, bib, edit cameras)
  }

  for camera in cameras {
    invariant every other: Camera {
      if cameras.has(other) and not _rest.has(other) {
        has_right_offset(state, other)
      } else {
        state.cameras.row(other) == (old state).cameras.row(other)
      }
    }

    update_offset(edit state, camera)
  }
}

// Adds the cameras whose lags have changed to `changed`.
fn update_lags(edit state: State, bib: Bib, edit changed: Set<Camera>) {
  claim every camera: Camera {
    are_lags(state.lags.row((camera, bib)), lags_seen(old state, camera, bib))
  }

  claim every key: (Camera, Bib) {
    state.lags.row(key) == (old state).lags.row(key) or (key.1 == bib and changed.has(key.0))
  }

  claim every camera: Camera { changed.has(camera) or not (old changed).has(camera) }

  seen = find_lags_seen(state, bib)
  keys = state.lags.all_with_key(it => it.bib, bib).keys()
  for done, (camera, _) in keys {
    invariant every key: (Camera, Bib) {
      state.lags.row(key) == (old state).lags.row(key)
        or (key.1 == bib and changed.has(key.0) and state.lags.row(key) is none)
    }

    invariant every key in keys[..done] { seen.has(key.0) or state.lags.row((key.0, bib)) is none }

    if not seen.has(camera) {
      state.lags.remove((camera, bib))
      changed.add(camera)
    }
  }

  for camera, found in seen {
    invariant every other: Camera {
      _rest.has(other) or are_lags(state.lags.row((other, bib)), lags_seen(old state, other, bib))
    }

    lags = found.sorted()
    if state.lags.get((camera, bib)) != some(lags) {
      state.lags.put((camera, bib), lags)
      changed.add(camera)
    }
  }
}

// The lag of each of a runner's clear tags.
fn find_lags_seen(state: State, bib: Bib) -> Map<Camera, List<Duration>> {
  claim every camera: Camera {
    if result.get(camera) is some(lags) {
      lags == lags_seen(state, camera, bib) and lags.size > 0
    } else {
      lags_seen(state, camera, bib).size == 0
    }
  }

  var seen = Map<Camera, List<Duration>>()
  finished_at = state.finishes.get(bib) else return seen
  keys = find_clear_tags(state, bib)
  for done, (id, _) in keys {
    invariant every camera: Camera {
      if seen.get(camera) is some(lags) {
        lags == lags_in(state, keys[..done], camera, finished_at) and lags.size > 0
      } else {
        lags_in(state, keys[..done], camera, finished_at).size == 0
      }
    }

    photo = state.photos.get(id) else panic("a tag's photo exists")
    seen.get_or_insert(photo.camera, []).push(photo.taken_at - finished_at)
  }

  seen
}

fn find_clear_tags(state: State, bib: Bib) -> List<(Text, Text)> {
  claim result == clear_tags(state, bib)

  keys = state.tags.all_with_key(it => it.evidence, bib).keys()
  prove keys.strictly_sorted((a, b) => a < b)
  proof same_members_sorted(keys, clear_tags(state, bib), (a, b) => a < b)
  keys
}

fn update_offset(edit state: State, camera: Camera) {
  claim is_calibration(state.cameras.row(camera), runner_lags(old state, camera))
  claim state.cameras.differs_only_at((old state).cameras, camera)

  runners = find_runner_lags(state, camera)
  if runners.is_empty() { return state.cameras.remove(camera) }
  state.cameras.put(camera, Calibration { runners: runners.size, offset: estimate_offset(runners) })
}

// This runs over every runner at each new tag, so only the proof keeps the keys.
fn find_runner_lags(state: State, camera: Camera) -> List<Lags> {
  claim result == runner_lags(state, camera)

  var runners = List<Lags>()
  spec var done = List<((Camera, Bib), Lags)>()
  for row in state.lags.all().under(camera) {
    invariant runners == done.map(entry => entry.1) and done.strictly_sorted((a, b) => a.0 < b.0)
    invariant every entry in done {
      every key: (Camera, Bib) {
        if _rest.rows_left().has(key) { entry.0 < key }
      }
    }

    invariant every key: (Camera, Bib), lags: Lags {
      (done.has((key, lags)) or _rest.rows_left().get(key) == some(lags))
        == (key.0 == camera and state.lags.row(key) == some(lags))
    }

    spec done = done + [(row.key(), row.value())]
    runners.push(row.value())
  }

  prove every key: (Camera, Bib), lags: Lags {
    done.has((key, lags)) == (key.0 == camera and state.lags.row(key) == some(lags))
  }

  prove every entry in lag_rows(state, camera) { done.has((entry.0, entry.1)) }
  proof same_members_sorted(done, lag_rows(state, camera), (a, b) => a.0 < b.0)
  runners
}
