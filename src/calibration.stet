// Keeps each camera's offset up to date with the clear tags and the results.
import ./bibs { Bib }
import ./clocks
import ./state { Camera, Calibration, State }

// Runs at the end of every change, so that no route can forget it.
pub fn recalibrate(before: State, edit after: State) {
  var bibs = Set<Bib>(), cameras = Set<Camera>()
  _ = after.finishes.all_changes(before.finishes, (bib, _, _) => {
    bibs.add(bib)
    true
  })

  _ = after.tags.all_changes(before.tags, (_, old_tag, new_tag) => {
    if old_tag?.evidence_of() != new_tag?.evidence_of() {
      if old_tag?.evidence_of() is some(bib) { bibs.add(bib) }
      if new_tag?.evidence_of() is some(bib) { bibs.add(bib) }
    }

    true
  })

  for bib in bibs { update_lags(edit after, bib, edit cameras) }
  for camera in cameras { update_offset(edit after, camera) }
}

// A runner has one lag for each camera, so that a burst of shots of a misread bib counts only once.
// Adds the cameras whose lags have changed to `changed`.
fn update_lags(edit state: State, bib: Bib, edit changed: Set<Camera>) {
  sightings = sightings_of(state, bib)
  for (camera, _) in state.lags.all_with_key(it => it.bib, bib).keys() {
    if not sightings.has(camera) {
      state.lags.remove((camera, bib))
      changed.add(camera)
    }
  }

  for camera, lags in sightings {
    lag = clocks.median(lags)
    if state.lags.get((camera, bib)) != some(lag) {
      state.lags.put((camera, bib), lag)
      changed.add(camera)
    }
  }
}

// The lag of each of a runner's clear tags.
fn sightings_of(state: State, bib: Bib) -> Map<Camera, List<Duration>> {
  var sightings = Map<Camera, List<Duration>>()
  finished_at = state.finishes.get(bib) else return sightings
  for (id, _) in state.tags.all_with_key(it => it.evidence, bib).keys() {
    photo = state.photos.get(id) else panic("a tag's photo exists")
    sightings.get_or_insert(photo.camera, []).push(photo.taken_at - finished_at)
  }

  sightings
}

fn update_offset(edit state: State, camera: Camera) {
  lags = state.lags.all().under(camera).values()
  if lags.is_empty() { return state.cameras.remove(camera) }
  state.cameras.put(camera, Calibration {
    runners: lags.size,
    offset: clocks.estimate_offset(lags),
  })
}
