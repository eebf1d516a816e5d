// Decides which crop and which square of a photo a runner may show to their friends. hiding.stet
// says which boxes those have to leave out.
part sharing_spec

import ./bibs { Bib }
import ./crops { is_safe_crop, largest_crop, Rect }
import ./hiding { hidden_boxes, may_be_objector }
import ./matching { gives_photo, tags_of }
import ./squares { is_placed_as_well, is_safe_square, is_square_of, nearest_square }
import ./state { is_in_order, State, Tag }

// Whether this runner may share this crop. It shows all of a box that's theirs, and has no pixel of
// one that may be someone who has opted out.
pub spec fn may_share(state: State, id: Str, bib: Bib, crop: Rect) -> Bool {
  photo = state.photos.row(id) else return false
  shows_runner = any tag_id: Text {
    state.tags.row((id, tag_id)) is some(tag)
      and gives_photo(state, id, photo, tag, bib)
      and crop.contains(tag.box)
  }

  hides_objectors = every tag_id: Text {
    if state.tags.row((id, tag_id)) is some(tag) and may_be_objector(state, id, photo, tag) {
      not crop.overlaps(tag.box)
    }
  }

  crop.is_cut_of(photo.frame) and shows_runner and hides_objectors
}

// A photo is withheld only if no crop of it may be shared.
pub spec fn is_offer(offer: Rect?, state: State, id: Str, bib: Bib) -> Bool {
  if offer is some(crop) {
    may_share(state, id, bib, crop)
  } else {
    every crop: Rect { not may_share(state, id, bib, crop) }
  }
}

// Whether this is a square that the runner may share, and has all of their box in this tag.
spec fn is_square_for(state: State, id: Str, bib: Bib, tag_id: Text, square: Rect) -> Bool {
  state.photos.row(id) is some(photo)
    and state.tags.row((id, tag_id)) is some(tag)
    and gives_photo(state, id, photo, tag, bib)
    and square.contains(tag.box)
    and is_square_of(square, photo.frame)
    and may_share(state, id, bib, square)
}

// Whether no earlier tag has a square, and this one has none that's better placed.
spec fn is_best_square(state: State, id: Str, bib: Bib, tag_id: Text, square: Rect) -> Bool {
  tag = state.tags.row((id, tag_id)) else return false
  is_square_for(state, id, bib, tag_id, square) and every other_id: Text, other: Rect {
    if is_square_for(state, id, bib, other_id, other) {
      tag_id < other_id or (tag_id == other_id and is_placed_as_well(square, other, tag.box))
    }
  }
}

pub spec fn is_square_offer(offer: Rect?, state: State, id: Str, bib: Bib) -> Bool {
  if offer is some(square) {
    any tag_id: Text { is_best_square(state, id, bib, tag_id, square) }
  } else {
    every tag_id: Text, square: Rect { not is_square_for(state, id, bib, tag_id, square) }
  }
}

// The two parts of a photo that a runner's links show. Each is none if it's withheld, or if the
// photo isn't theirs.
pub data Offers { crop: Rect? = none, square: Rect? = none }

// These are worked out together, since most of the work is in finding the hidden boxes.
pub fn offers(state: State, id: Str, bib: Bib) -> Offers {
  claim is_offer(result.crop, state, id, bib)
  claim is_square_offer(result.square, state, id, bib)

  photo = state.photos.get(id) else return Offers {}
  own_tags = tags_of(state, id, photo, bib)
  if own_tags.is_empty() { return Offers {} }

  hidden = hidden_boxes(state, id, photo)
  prove every tag_id: Text, square: Rect {
    is_square_for(state, id, bib, tag_id, square)
      == (state.tags.row((id, tag_id)) is some(tag)
        and own_tags.has((tag_id, tag))
        and is_safe_square(square, photo.frame, tag.box, hidden))
  }

  Offers {
    crop: first_crop(photo.frame, own_tags, hidden),
    square: first_square(photo.frame, own_tags, hidden),
  }
}

fn first_crop(frame: Rect, own_tags: [(Text, Tag)], hidden: [Rect]) -> Rect? {
  claim if result is some(crop) {
    any (_, tag) in own_tags { is_safe_crop(crop, frame, tag.box, hidden) }
  } else {
    every (_, tag) in own_tags {
      every crop: Rect { not is_safe_crop(crop, frame, tag.box, hidden) }
    }
  }

  for (_, tag) in own_tags {
    if largest_crop(frame, tag.box, hidden) is some(crop) { return crop }
  }

  none
}

fn first_square(frame: Rect, own_tags: [(Text, Tag)], hidden: [Rect]) -> Rect? {
  proved require is_in_order(own_tags)
  claim if result is some(square) {
    any (tag_id, tag) in own_tags {
      is_safe_square(square, frame, tag.box, hidden) and every (other_id, other_tag) in own_tags {
        every other: Rect {
          if is_safe_square(other, frame, other_tag.box, hidden) {
            tag_id < other_id or (tag_id == other_id and is_placed_as_well(square, other, tag.box))
          }
        }
      }
    }
  } else {
    every (_, tag) in own_tags {
      every square: Rect { not is_safe_square(square, frame, tag.box, hidden) }
    }
  }

  for (_, tag) in own_tags {
    if nearest_square(frame, tag.box, hidden) is some(square) { return square }
  }

  none
}
