// Decides how much of a photo a runner may show to their friends.
import ./bibs { Bib, fits, is_anything_read, Reading }
import ./clocks { lingering }
import ./crops { is_safe_crop, largest_crop, Rect }
import ./matching {
  candidates, gap_of, gives_photo, has_free_candidate, is_candidate, is_explained, is_placed,
  offset_of, placed_runners, points_to, tags_of,
}
import ./squares { is_placed_as_well, is_safe_square, is_square_of, nearest_square }
import ./state { is_in_order, Photo, State, Tag }

// Whether this runner finished close enough to the photo to be hidden by a partly read bib. One
// with nothing read would fit everyone in those two minutes.
spec fn may_linger(state: State, photo: Photo, reading: Reading, bib: Bib) -> Bool {
  is_anything_read(reading)
    and state.cameras.row(photo.camera)?.offset is some(offset)
    and state.finishes.row(bib) is some(finished_at)
    and (photo.taken_at - finished_at - offset).abs() <= 60s
}

// Whether the person in a tag may be this runner. Getting a photo takes certainty, but being left
// out of one takes only a chance. The bib alone is enough if this runner has no result, or the
// clock points to nobody but those who are in the photo's other boxes or who dispute it.
pub spec fn may_be(state: State, id: Str, photo: Photo, tag: Tag, bib: Bib) -> Bool {
  match tag.ruling {
    :assigned(chosen) => chosen == bib
    :disputed(dispute) => dispute.bib == bib or fits(tag.reading, bib)
    :rejected => fits(tag.reading, bib)
    :open => fits(tag.reading, bib)
      and (is_candidate(state, photo, tag.reading, bib)
        or may_linger(state, photo, tag.reading, bib)
        or state.finishes.row(bib) is none
        or not is_explained(state, id, photo, tag))
  }
}

pub spec fn may_be_objector(state: State, id: Str, photo: Photo, tag: Tag) -> Bool {
  opaque
  any bib: Bib {
    state.opt_outs.row(bib) is not none and may_be(state, id, photo, tag, bib)
  }
}

// Whether this runner may share this crop. It shows all of a box that's theirs, and has no pixel of
// one that may be someone who has opted out.
pub spec fn may_share(state: State, id: Str, bib: Bib, crop: Rect) -> Bool {
  photo = state.photos.row(id) else return false
  shows_runner = any tag_id: Text {
    state.tags.row((id, tag_id)) is some(tag)
      and gives_photo(state, id, photo, tag, bib)
      and crop.contains(tag.box)
  }

  hides_objectors = every tag_id: Text {
    if state.tags.row((id, tag_id)) is some(tag) and may_be_objector(state, id, photo, tag) {
      not crop.overlaps(tag.box)
    }
  }

  crop.is_cut_of(photo.frame) and shows_runner and hides_objectors
}

// A photo is withheld only if no crop of it may be shared.
pub spec fn is_offer(offer: Rect?, state: State, id: Str, bib: Bib) -> Bool {
  if offer is some(crop) {
    may_share(state, id, bib, crop)
  } else {
    every crop: Rect { not may_share(state, id, bib, crop) }
  }
}

// Whether this is a square that the runner may share, and has all of their box in this tag.
spec fn is_square_for(state: State, id: Str, bib: Bib, tag_id: Text, square: Rect) -> Bool {
  state.photos.row(id) is some(photo)
    and state.tags.row((id, tag_id)) is some(tag)
    and gives_photo(state, id, photo, tag, bib)
    and square.contains(tag.box)
    and is_square_of(square, photo.frame)
    and may_share(state, id, bib, square)
}

// Whether no earlier tag has a square, and this one has none that's better placed.
spec fn is_best_square(state: State, id: Str, bib: Bib, tag_id: Text, square: Rect) -> Bool {
  tag = state.tags.row((id, tag_id)) else return false
  is_square_for(state, id, bib, tag_id, square) and every other_id: Text, other: Rect {
    if is_square_for(state, id, bib, other_id, other) {
      tag_id < other_id or (tag_id == other_id and is_placed_as_well(square, other, tag.box))
    }
  }
}

pub spec fn is_square_offer(offer: Rect?, state: State, id: Str, bib: Bib) -> Bool {
  if offer is some(square) {
    any tag_id: Text { is_best_square(state, id, bib, tag_id, square) }
  } else {
    every tag_id: Text, square: Rect { not is_square_for(state, id, bib, tag_id, square) }
  }
}

// The gallery and the link are each proved to go by `is_square_offer`, so they can't disagree.
pub proof fn link_sends_listed_square(state: State, id: Str, bib: Bib, listed: Rect?, sent: Rect?) {
  require is_square_offer(listed, state, id, bib), is_square_offer(sent, state, id, bib)
  claim sent == listed
}

// What a runner, and anyone beside them who opted out, can count on in a square.
pub proof fn square_is_fit_to_post(state: State, id: Str, bib: Bib, square: Rect) {
  require is_square_offer(square, state, id, bib)
  claim square.right - square.left == square.bottom - square.top
  claim may_share(state, id, bib, square) and spares_objectors(state, id, square)

  shared_crops_spare_objectors(state, id, bib, square)
}

// Nobody is in two places at once, or in a photo that they dispute.
spec fn could_be_another(state: State, id: Str, photo: Photo, tag: Tag) -> Bool {
  opaque
  any other: Bib {
    is_candidate(state, photo, tag.reading, other)
      and not state.dispute_stands(id, other)
      and every tag_id: Text {
        if state.tags.row((id, tag_id)) is some(theirs) and points_to(state, photo, theirs, other) {
          theirs.box == tag.box
        }
      }
  }
}

// Whether there's good reason to believe that this tag isn't this runner. That's its bib, the
// staff's word, or that they finished at another time and someone else could be in that box.
spec fn is_ruled_out(state: State, id: Str, photo: Photo, tag: Tag, bib: Bib) -> Bool {
  is_partly_read = any at in 0..tag.reading.size {
    tag.reading[at] != '?' and tag.reading[at] != '*'
  }

  was_away = state.cameras.row(photo.camera)?.offset is some(offset)
    and state.finishes.row(bib) is some(finished_at)
    and (photo.taken_at - finished_at - offset).abs() > if is_partly_read { 60s } else { 10s }

  not fits(tag.reading, bib)
    or (tag.ruling is :assigned(chosen) and chosen != bib)
    or (was_away and could_be_another(state, id, photo, tag))
}

// What someone who opts out is promised. It doesn't use `may_be`, so that it can't share a mistake.
spec fn spares_objectors(state: State, id: Str, crop: Rect) -> Bool {
  every tag_id: Text, objector: Bib {
    if state.photos.row(id) is some(photo)
        and state.tags.row((id, tag_id)) is some(tag)
        and state.opt_outs.row(objector) is not none
        and crop.overlaps(tag.box) {
      is_ruled_out(state, id, photo, tag, objector)
    }
  }
}

// Every route that shows a crop is proved to go by `may_share`.
pub proof fn shared_crops_spare_objectors(state: State, id: Str, bib: Bib, crop: Rect) {
  require may_share(state, id, bib, crop)
  claim spares_objectors(state, id, crop)

  prove every photo: Photo, tag_id: Text, other: Bib {
    if state.tags.row((id, tag_id)) is some(theirs) and points_to(state, photo, theirs, other) {
      is_placed(state, id, photo, other, theirs.box)
    }
  }

  prove every photo: Photo, tag: Tag {
    if is_explained(state, id, photo, tag) { could_be_another(state, id, photo, tag) }
  }
}

// The two parts of a photo that a runner's links show. Each is none if it's withheld, or if the
// photo isn't theirs.
pub data Offers { crop: Rect? = none, square: Rect? = none }

// These are worked out together, since most of the work is in finding the hidden boxes.
pub fn offers(state: State, id: Str, bib: Bib) -> Offers {
  claim is_offer(result.crop, state, id, bib)
  claim is_square_offer(result.square, state, id, bib)

  photo = state.photos.get(id) else return Offers {}
  own_tags = tags_of(state, id, photo, bib)
  if own_tags.is_empty() { return Offers {} }

  hidden = hidden_boxes(state, id, photo)
  prove every (tag_id, tag) in own_tags {
    state.tags.row((id, tag_id)) == some(tag) and gives_photo(state, id, photo, tag, bib)
  }

  prove every tag_id: Text, square: Rect {
    is_square_for(state, id, bib, tag_id, square)
      == (state.tags.row((id, tag_id)) is some(tag)
        and own_tags.has((tag_id, tag))
        and is_safe_square(square, photo.frame, tag.box, hidden))
  }

  Offers {
    crop: first_crop(photo.frame, own_tags, hidden),
    square: first_square(photo.frame, own_tags, hidden),
  }
}

fn first_crop(frame: Rect, own_tags: [(Text, Tag)], hidden: [Rect]) -> Rect? {
  claim if result is some(crop) {
    any (_, tag) in own_tags { is_safe_crop(crop, frame, tag.box, hidden) }
  } else {
    every (_, tag) in own_tags {
      every crop: Rect { not is_safe_crop(crop, frame, tag.box, hidden) }
    }
  }

  for (_, tag) in own_tags {
    if largest_crop(frame, tag.box, hidden) is some(crop) { return crop }
  }

  none
}

fn first_square(frame: Rect, own_tags: [(Text, Tag)], hidden: [Rect]) -> Rect? {
  proved require is_in_order(own_tags)
  claim if result is some(square) {
    any (tag_id, tag) in own_tags {
      is_safe_square(square, frame, tag.box, hidden) and every (other_id, other_tag) in own_tags {
        every other: Rect {
          if is_safe_square(other, frame, other_tag.box, hidden) {
            tag_id < other_id or (tag_id == other_id and is_placed_as_well(square, other, tag.box))
          }
        }
      }
    }
  } else {
    every (_, tag) in own_tags {
      every square: Rect { not is_safe_square(square, frame, tag.box, hidden) }
    }
  }

  for (_, tag) in own_tags {
    if nearest_square(frame, tag.box, hidden) is some(square) { return square }
  }

  none
}

pub spec fn is_hidden(state: State, id: Str, photo: Photo, box: Rect) -> Bool {
  any tag_id: Text {
    state.tags.row((id, tag_id)) is some(tag)
      and tag.box == box
      and may_be_objector(state, id, photo, tag)
  }
}

// Whether each box that links hid before a change is still hidden after it.
pub spec fn uncovers_nobody(before: State, after: State) -> Bool {
  every id: Text, box: Rect {
    if before.photos.row(id) is some(photo) and is_hidden(before, id, photo, box) {
      is_hidden(after, id, photo, box)
    }
  }
}

// Whether this tag pointed to this runner, and all that's new is that they dispute it.
pub spec fn is_stopped(before: State, after: State, key: (Text, Text), bib: Bib) -> Bool {
  before.photos.row(key.0) is some(photo)
    and before.tags.row(key) is some(tag)
    and points_to(before, photo, tag, bib)
    and after.tags.row(key) is some(stopped)
    and stopped.reading == tag.reading
    and stopped.box == tag.box
    and stopped.ruling is :disputed(dispute)
    and dispute.bib == bib
}

// A dispute frees only its own runner from their boxes, and they can then account for no other.
pub proof fn dispute_uncovers_nobody(before: State, after: State, bib: Bib) {
  require identical(after.photos, before.photos), identical(after.opt_outs, before.opt_outs)
  require identical(after.finishes, before.finishes), identical(after.cameras, before.cameras)
  require every id: Text, tag_id: Text {
    after.tags.row((id, tag_id)) == before.tags.row((id, tag_id))
      or (is_stopped(before, after, (id, tag_id), bib) and after.dispute_stands(id, bib))
  }

  require every id: Text, other: Bib {
    if before.dispute_stands(id, other) { after.dispute_stands(id, other) }
  }

  claim uncovers_nobody(before, after)

  prove every id: Text, photo: Photo, other: Bib, box: Rect {
    if before.photos.row(id) == some(photo) and is_placed(before, id, photo, other, box) {
      is_placed(after, id, photo, other, box) or after.dispute_stands(id, other)
    }
  }

  prove every id: Text, photo: Photo, tag: Tag {
    if before.photos.row(id) == some(photo) and is_explained(after, id, photo, tag) {
      is_explained(before, id, photo, tag)
    }
  }
}

pub fn hidden_boxes(state: State, id: Str, photo: Photo) -> List<Rect> {
  claim every tag_id: Text {
    if state.tags.row((id, tag_id)) is some(tag) and may_be_objector(state, id, photo, tag) {
      result.has(tag.box)
    }
  }

  claim every box in result { is_hidden(state, id, photo, box) }

  (objectors, placed) = (state.opt_outs.all().keys(), placed_runners(state, id, photo))
  tags = state.tags_in(id)
  var boxes = List<Rect>()
  for done, (_, tag) in tags {
    prove state.tags.row((id, tags[done].0)) == some(tag)
    if must_hide(state, id, photo, tag, objectors, placed) { boxes.push(tag.box) }
  }

  boxes
}

fn must_hide(
  state: State,
  id: Str,
  photo: Photo,
  tag: Tag,
  objectors: [Bib],
  placed: [(Bib, Rect)],
) -> Bool {
  proved require every bib: Bib { objectors.has(bib) == (state.opt_outs.row(bib) is not none) }
  proved require every bib: Bib, box: Rect {
    placed.has((bib, box)) == is_placed(state, id, photo, bib, box)
  }

  claim result == may_be_objector(state, id, photo, tag)

  fits_an_objector = objectors.any(bib => fits(tag.reading, bib))
  match tag.ruling {
    :assigned(bib) => state.opt_outs.has(bib)
    :disputed(dispute) => state.opt_outs.has(dispute.bib) or fits_an_objector
    :rejected => fits_an_objector
    :open => {
      if not fits_an_objector { return false }
      candidates(state, photo, tag.reading).any(bib => state.opt_outs.has(bib))
        or fits_one_who_may_be_there(state, photo, tag.reading, objectors)
        or not has_free_candidate(state, id, photo, tag, placed)
    }
  }
}

// Whether the reading fits an objector who has no result, or who may have lingered.
fn fits_one_who_may_be_there(
  state: State,
  photo: Photo,
  reading: Reading,
  objectors: [Bib],
) -> Bool {
  claim result == any bib in objectors {
    fits(reading, bib)
      and (state.finishes.row(bib) is none or may_linger(state, photo, reading, bib))
  }

  (camera_offset, is_read) = (offset_of(state, photo), is_anything_read(reading))
  objectors.any(bib => {
    if not fits(reading, bib) { return false }
    finished_at = state.finishes.get(bib) else return true
    is_read
      and camera_offset is some(offset)
      and gap_of(photo, offset, finished_at).abs() <= lingering
  })
}
