// Works out who each tag is. No match is stored, so there's none to go out of date.
import ./bibs { Bib, fits, Reading }
import ./clocks { lingering, window }
import ./state { is_in_order, Camera, Dispute, Photo, State, Tag }

pub type Verdict =
  | matched(Bib)
  | ambiguous(List<Bib>)
  | unmatched     // No runner in the window fits, or the one who does has disputed the photo.
  | uncalibrated  // The camera has no offset yet.
  | disputed(Dispute)
  | assigned(Bib)  // by staff
  | rejected       // by staff

pub fn offset_of(state: State, photo: Photo) -> Duration? {
  state.cameras.get(photo.camera)?.offset
}

// A photo's time by its camera's corrected clock, less a runner's finish. The spec functions each
// work that out for themselves, so that they can't share a mistake with this.
pub fn gap_of(photo: Photo, offset: Duration, finished_at: Moment) -> Duration {
  photo.taken_at - finished_at - offset
}

// Whether this runner finished within `reach` of the photo, by its camera's corrected clock.
spec fn finished_near(state: State, photo: Photo, bib: Bib, reach: Duration) -> Bool {
  state.cameras.row(photo.camera)?.offset is some(offset)
    and state.finishes.row(bib) is some(finished_at)
    and (photo.taken_at - finished_at - offset).abs() <= reach
}

// Whether this runner's bib fits the reading, and they finished within the photo's window.
pub spec fn is_candidate(state: State, photo: Photo, reading: Reading, bib: Bib) -> Bool {
  finished_near(state, photo, bib, 10s) and fits(reading, bib)
}

// Either staff chose this runner, or the tag is open and could be them and nobody else.
pub spec fn points_to(state: State, photo: Photo, tag: Tag, bib: Bib) -> Bool {
  (tag.ruling is :assigned(chosen) and chosen == bib)
    or (tag.ruling is :open and is_candidate(state, photo, tag.reading, bib) and every other: Bib {
      other == bib or not is_candidate(state, photo, tag.reading, other)
    })
}

// A runner gets the photo by a tag that points to them, unless they've said that they aren't in it.
pub spec fn gives_photo(state: State, id: Str, photo: Photo, tag: Tag, bib: Bib) -> Bool {
  points_to(state, photo, tag, bib) and not state.dispute_stands(id, bib)
}

pub fn verdict_on(state: State, id: Str, photo: Photo, tag: Tag) -> Verdict {
  claim every bib: Bib {
    if tag.ruling is :open and points_to(state, photo, tag, bib) {
      result == if state.dispute_stands(id, bib) { :unmatched } else { :matched(bib) }
    }
  }

  match tag.ruling {
    :open => {
      verdict = match_reading(state, photo, tag.reading)
      if verdict is :matched(bib) and state.is_disputed_by(id, bib) { :unmatched } else { verdict }
    }
    :disputed(dispute) => :disputed(dispute)
    :assigned(bib) => :assigned(bib)
    :rejected => :rejected
  }
}

fn match_reading(state: State, photo: Photo, reading: Reading) -> Verdict {
  if offset_of(state, photo) is none { return :uncalibrated }
  bibs = candidates(state, photo, reading)
  if bibs.is_empty() { return :unmatched }
  if only_fit(reading, bibs) is some(bib) { :matched(bib) } else { :ambiguous(bibs) }
}

fn only_fit(reading: Reading, bibs: [Bib]) -> Bib? {
  at = try bibs.find_where(bib => fits(reading, bib))
  (first, rest) = (bibs[at], bibs[at + 1..])
  if rest.any(other => fits(reading, other) and other != first) { none } else { copy first }
}

pub fn candidates(state: State, photo: Photo, reading: Reading) -> List<Bib> {
  claim every bib: Bib { result.has(bib) == is_candidate(state, photo, reading, bib) }

  finishers_in_window(state, photo).filter(bib => fits(reading, bib))
}

spec fn is_window_of(nearby: [Bib], state: State, photo: Photo) -> Bool {
  every bib: Bib { nearby.has(bib) == finished_near(state, photo, bib, 10s) }
}

// Everyone who finished within the photo's window, whatever their bib.
pub fn finishers_in_window(state: State, photo: Photo) -> List<Bib> {
  claim is_window_of(result, state, photo)

  offset = offset_of(state, photo) else return []
  crossing = photo.taken_at - offset
  bibs = finishers_near(state, crossing)
  if photo.taken_at - crossing == offset { return bibs }

  // The corrected time was out of a Moment's range, and was clamped, so test each gap.
  bibs.filter(bib => {
    state.finishes.get(bib) is some(finished_at)
      and gap_of(photo, offset, finished_at).abs() <= window
  })
}

fn finishers_near(state: State, crossing: Moment) -> List<Bib> {
  claim every bib: Bib {
    result.has(bib)
      == (state.finishes.row(bib) is some(finished_at) and (finished_at - crossing).abs() <= 10s)
  }

  state.finishes.all_by(it => it.time).from(crossing - window).through(crossing + window).keys()
}

// The runner to whom this tag points, even if they've disputed the photo. `nearby` is
// `finishers_in_window`, which is passed in so that a photo's tags share one look at the results.
pub fn runner_in(tag: Tag, nearby: [Bib]) -> Bib? {
  claim every state: State, photo: Photo, bib: Bib {
    if is_window_of(nearby, state, photo) {
      (result == some(bib)) == points_to(state, photo, tag, bib)
    }
  }

  // Until staff decide, a reading that fits two runners in the window gives neither the photo.
  claim every state: State, photo: Photo, one: Bib, other: Bib {
    if is_window_of(nearby, state, photo)
        and tag.ruling is not :assigned(_)
        and one != other
        and is_candidate(state, photo, tag.reading, one)
        and is_candidate(state, photo, tag.reading, other) {
      result is none
    }
  }

  match tag.ruling {
    :open => only_fit(tag.reading, nearby)
    :assigned(bib) => bib
    :disputed(_) | :rejected => none
  }
}

// What to pass `runner_in` for these tags. Only an open one needs a look at the results.
pub fn nearby_for(state: State, photo: Photo, tags: [(Text, Tag)]) -> List<Bib> {
  claim is_window_of(result, state, photo) or every (_, tag) in tags { tag.ruling is not :open }

  if tags.any(((_, tag)) => tag.ruling is :open) { finishers_in_window(state, photo) } else { [] }
}

// The runner to whom this tag gives the photo.
pub fn receiver_of(state: State, id: Str, photo: Photo, tag: Tag, nearby: [Bib]) -> Bib? {
  proved require is_window_of(nearby, state, photo)
  claim every bib: Bib {
    (result == some(bib)) == gives_photo(state, id, photo, tag, bib)
  }

  bib = try runner_in(tag, nearby)
  if state.is_disputed_by(id, bib) { none } else { bib }
}

// The tags that give the photo to this runner, with their ids.
pub fn tags_of(state: State, id: Str, photo: Photo, bib: Bib) -> List<(Text, Tag)> {
  claim every tag_id: Text, tag: Tag {
    result.has((tag_id, tag))
      == (state.tags.row((id, tag_id)) == some(tag) and gives_photo(state, id, photo, tag, bib))
  }

  claim every (tag_id, tag) in result {
    state.tags.row((id, tag_id)) == some(tag) and gives_photo(state, id, photo, tag, bib)
  }

  claim is_in_order(result)

  if state.is_disputed_by(id, bib) { return [] }
  var tags = state.tags_in(id)
  tags.retain(((_, tag)) => tag.ruling is not :open or fits(tag.reading, bib))
  prove tags.strictly_sorted((a, b) => a.0 < b.0)
  nearby = nearby_for(state, photo, tags)
  tags.retain(((_, tag)) => runner_in(tag, nearby) == some(bib))
  prove tags.strictly_sorted((a, b) => a.0 < b.0)
  tags
}

// Whether some tag gives this photo to this runner.
pub spec fn is_photo_of(state: State, id: Str, bib: Bib) -> Bool {
  state.photos.row(id) is some(photo) and any tag_id: Text {
    state.tags.row((id, tag_id)) is some(tag) and gives_photo(state, id, photo, tag, bib)
  }
}

// The ids of the photos that this runner could be in, in the order that they were uploaded.
pub fn photos_near(state: State, bib: Bib) -> List<Text> {
  claim every id: Text {
    if is_photo_of(state, id, bib) { result.has(id) }
  }

  claim result.is_sorted()

  var ids = photos_assigned_to(state, bib)
  ids.append(photos_at_finish(state, bib, window))
  ids.sort()
  ids.dedup()
  ids
}

fn photos_assigned_to(state: State, bib: Bib) -> List<Text> {
  claim every id: Text, tag_id: Text {
    if state.tags.row((id, tag_id))?.ruling is some(:assigned(chosen)) and chosen == bib {
      result.has(id)
    }
  }

  state.tags.all_with_key(it => it.assigned, bib).keys().map(key => key.0)
}

pub fn photos_at_finish(state: State, bib: Bib, reach: Duration) -> List<Text> {
  require 0s <= reach <= lingering
  claim every id: Text {
    if state.photos.row(id) is some(photo) and finished_near(state, photo, bib, reach) {
      result.has(id)
    }
  }

  finished_at = state.finishes.get(bib) else return []
  cameras = state.cameras.all().to_list()
  var ids = List<Text>()
  for done, (camera, calibration) in cameras {
    invariant every (earlier, _) in cameras[..done] {
      every id: Text {
        if state.photos.row(id) is some(photo)
            and photo.camera == earlier
            and finished_near(state, photo, bib, reach) {
          ids.has(id)
        }
      }
    }

    offset = calibration.offset else continue
    ids.append(shots_near(state, camera, finished_at + offset, reach))
  }

  ids
}

fn shots_near(state: State, camera: Camera, seen_at: Moment, reach: Duration) -> List<Text> {
  claim every id: Text {
    if state.photos.row(id) is some(photo)
        and photo.camera == camera
        and (photo.taken_at - seen_at).abs() <= reach {
      result.has(id)
    }
  }

  shots = state.photos.all_by(it => it.shot)
  shots.from((camera, seen_at - reach)).through((camera, seen_at + reach)).keys()
}
