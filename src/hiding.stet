// Finds the boxes that links have to hide, since they may be someone who has opted out.
part hiding_spec

import ./bibs { Bib, fits, is_anything_read, Reading }
import ./clocks { lingering }
import ./crops { Rect }
import ./matching { candidates, gap_of, is_candidate, nearby_for, offset_of, points_to, runner_in }
import ./state { Photo, State, Tag }

// ## Who is hidden

pub spec fn is_hidden(state: State, id: Str, photo: Photo, box: Rect) -> Bool {
  any tag_id: Text {
    state.tags.row((id, tag_id)) is some(tag)
      and tag.box == box
      and may_be_objector(state, id, photo, tag)
  }
}

pub spec fn may_be_objector(state: State, id: Str, photo: Photo, tag: Tag) -> Bool {
  opaque
  any bib: Bib {
    state.opt_outs.row(bib) is not none and may_be(state, id, photo, tag, bib)
  }
}

// Whether the person in a tag may be this runner. Getting a photo takes certainty, but being left
// out of one takes only a chance. The bib alone is enough if this runner has no result, or the
// clock points to nobody but those who are in the photo's other boxes or who dispute it.
pub spec fn may_be(state: State, id: Str, photo: Photo, tag: Tag, bib: Bib) -> Bool {
  match tag.ruling {
    :assigned(chosen) => chosen == bib
    :disputed(dispute) => dispute.bib == bib or fits(tag.reading, bib)
    :rejected => fits(tag.reading, bib)
    :open => fits(tag.reading, bib)
      and (is_candidate(state, photo, tag.reading, bib)
        or may_linger(state, photo, tag.reading, bib)
        or state.finishes.row(bib) is none
        or not is_explained(state, id, photo, tag))
  }
}

// Whether this runner finished close enough to the photo to be hidden by a partly read bib. One
// with nothing read would fit everyone in those two minutes.
spec fn may_linger(state: State, photo: Photo, reading: Reading, bib: Bib) -> Bool {
  is_anything_read(reading)
    and state.cameras.row(photo.camera)?.offset is some(offset)
    and state.finishes.row(bib) is some(finished_at)
    and (photo.taken_at - finished_at - offset).abs() <= 60s
}

// Whether a tag with this box points to this runner.
pub spec fn is_placed(state: State, id: Str, photo: Photo, bib: Bib, box: Rect) -> Bool {
  opaque
  any tag_id: Text {
    state.tags.row((id, tag_id)) is some(tag)
      and tag.box == box
      and points_to(state, photo, tag, bib)
  }
}

// Whether this tag has a candidate who doesn't dispute the photo, and isn't in another of its
// boxes.
pub spec fn is_explained(state: State, id: Str, photo: Photo, tag: Tag) -> Bool {
  opaque
  any bib: Bib {
    is_candidate(state, photo, tag.reading, bib)
      and not state.dispute_stands(id, bib)
      and every box: Rect {
        if is_placed(state, id, photo, bib, box) { box == tag.box }
      }
  }
}

// ## Finding their boxes

pub fn hidden_boxes(state: State, id: Str, photo: Photo) -> List<Rect> {
  claim every tag_id: Text {
    if state.tags.row((id, tag_id)) is some(tag) and may_be_objector(state, id, photo, tag) {
      result.has(tag.box)
    }
  }

  claim every box in result { is_hidden(state, id, photo, box) }

  (objectors, placed) = (state.opt_outs.all().keys(), placed_runners(state, id, photo))
  tags = state.tags_in(id)
  var boxes = List<Rect>()
  for done, (_, tag) in tags {
    prove state.tags.row((id, tags[done].0)) == some(tag)
    if must_hide(state, id, photo, tag, objectors, placed) { boxes.push(tag.box) }
  }

  boxes
}

fn must_hide(
  state: State,
  id: Str,
  photo: Photo,
  tag: Tag,
  objectors: [Bib],
  placed: [(Bib, Rect)],
) -> Bool {
  proved require every bib: Bib { objectors.has(bib) == (state.opt_outs.row(bib) is not none) }
  proved require every bib: Bib, box: Rect {
    placed.has((bib, box)) == is_placed(state, id, photo, bib, box)
  }

  claim result == may_be_objector(state, id, photo, tag)

  fits_an_objector = objectors.any(bib => fits(tag.reading, bib))
  match tag.ruling {
    :assigned(bib) => state.opt_outs.has(bib)
    :disputed(dispute) => state.opt_outs.has(dispute.bib) or fits_an_objector
    :rejected => fits_an_objector
    :open => {
      if not fits_an_objector { return false }
      candidates(state, photo, tag.reading).any(bib => state.opt_outs.has(bib))
        or fits_one_who_may_be_there(state, photo, tag.reading, objectors)
        or not has_free_candidate(state, id, photo, tag, placed)
    }
  }
}

// Whether the reading fits an objector who has no result, or who may have lingered.
fn fits_one_who_may_be_there(
  state: State,
  photo: Photo,
  reading: Reading,
  objectors: [Bib],
) -> Bool {
  claim result == any bib in objectors {
    fits(reading, bib)
      and (state.finishes.row(bib) is none or may_linger(state, photo, reading, bib))
  }

  (camera_offset, is_read) = (offset_of(state, photo), is_anything_read(reading))
  objectors.any(bib => {
    if not fits(reading, bib) { return false }
    finished_at = state.finishes.get(bib) else return true
    is_read
      and camera_offset is some(offset)
      and gap_of(photo, offset, finished_at).abs() <= lingering
  })
}

// Each runner to whom one of this photo's tags points, and where they are in it.
fn placed_runners(state: State, id: Str, photo: Photo) -> List<(Bib, Rect)> {
  claim every bib: Bib, box: Rect {
    result.has((bib, box)) == is_placed(state, id, photo, bib, box)
  }

  tags = state.tags_in(id)
  nearby = nearby_for(state, photo, tags)
  prove every entry in tags { state.tags.row((id, entry.0)) == some(entry.1) }
  tags.filter_map(((_, tag)) => runner_in(tag, nearby).map(bib => (copy bib, tag.box)))
}

fn has_free_candidate(
  state: State,
  id: Str,
  photo: Photo,
  tag: Tag,
  placed: [(Bib, Rect)],
) -> Bool {
  proved require every bib: Bib, box: Rect {
    placed.has((bib, box)) == is_placed(state, id, photo, bib, box)
  }

  claim result == is_explained(state, id, photo, tag)

  candidates(state, photo, tag.reading).any(bib => {
    is_only_at(placed, bib, tag.box) and not state.is_disputed_by(id, bib)
  })
}

fn is_only_at(placed: [(Bib, Rect)], bib: Bib, box: Rect) -> Bool {
  claim result == every other: Rect { other == box or not placed.has((bib, other)) }

  placed.all(((runner, other)) => runner != bib or other == box)
}
