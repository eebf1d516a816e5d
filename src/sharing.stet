// Decides how much of a photo a runner may show to their friends.
import ./bibs { Bib, fits, Reading }
import ./crops { largest_crop, Rect }
import ./matching { gives_photo, is_candidate, tags_of, verdict_on }
import ./state { Photo, State, Tag }

// Whether the person in a tag may be this runner. Getting a photo takes certainty, but being left
// out of one takes only a chance. If the clock doesn't point to anyone, the bib alone is enough.
pub spec fn may_be(state: State, photo: Photo, tag: Tag, bib: Bib) -> Bool {
  match tag.ruling {
    :assigned(chosen) => chosen == bib
    :disputed(dispute) => dispute.bib == bib or fits(tag.reading, bib)
    :rejected => fits(tag.reading, bib)
    :open => is_candidate(state, photo, tag.reading, bib)
      or (fits(tag.reading, bib)
        and every other: Bib { not is_candidate(state, photo, tag.reading, other) })
  }
}

// Returns the part of the photo that this runner may share, or none if it's withheld or isn't
// theirs.
pub fn shared_crop(state: State, id: Str, photo: Photo, bib: Bib) -> Rect? {
  // It has no pixel of a box that may be someone who has opted out.
  claim if result is some(crop) {
    every tag_id: Text, objector: Bib {
      if state.tags.row((id, tag_id)) is some(tag)
          and state.opt_outs.row(objector) is not none
          and may_be(state, photo, tag, objector) {
        not crop.overlaps(tag.box)
      }
    }
  }

  // It's a photo of this runner, and shows all of their box.
  claim if result is some(crop) {
    any tag_id: Text {
      state.tags.row((id, tag_id)) is some(tag)
        and gives_photo(state, photo, tag, bib)
        and crop.contains(tag.box)
    }
  }

  own_tags = tags_of(state, id, photo, bib)
  if own_tags.is_empty() { return none }

  hidden = hidden_boxes(state, id, photo)
  for (_, tag) in own_tags {
    if largest_crop(photo.frame, tag.box, hidden) is some(crop) { return crop }
  }

  none
}

fn hidden_boxes(state: State, id: Str, photo: Photo) -> List<Rect> {
  claim every tag_id: Text {
    if state.tags.row((id, tag_id)) is some(tag) and must_hide(state, photo, tag) {
      result.has(tag.box)
    }
  }

  state.tags_in(id).filter(((_, tag)) => must_hide(state, photo, tag)).map(((_, tag)) => tag.box)
}

fn must_hide(state: State, photo: Photo, tag: Tag) -> Bool {
  claim every bib: Bib {
    if state.opt_outs.row(bib) is not none and may_be(state, photo, tag, bib) { result }
  }

  match verdict_on(state, photo, tag) {
    :matched(bib) | :assigned(bib) => state.opt_outs.has(bib)
    :ambiguous(bibs) => bibs.any(bib => state.opt_outs.has(bib))
    :disputed(dispute) => state.opt_outs.has(dispute.bib) or fits_an_objector(state, tag.reading)
    :unmatched | :uncalibrated | :rejected => fits_an_objector(state, tag.reading)
  }
}

fn fits_an_objector(state: State, reading: Reading) -> Bool {
  claim every bib: Bib {
    if state.opt_outs.row(bib) is not none and fits(reading, bib) { result }
  }

  state.opt_outs.all().keys().any(bib => fits(reading, bib))
}
