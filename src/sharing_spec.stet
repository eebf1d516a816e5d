// What people can count on in any crop or square that a link sends. None of this runs.
part of sharing

import ./bibs { fits }
import ./hiding { is_explained, is_placed }
import ./matching { is_candidate, points_to }
import ./state { Photo }

// What someone who opts out is promised. It doesn't use `may_be`, so that it can't share a mistake.
spec fn spares_objectors(state: State, id: Str, crop: Rect) -> Bool {
  every tag_id: Text, objector: Bib {
    if state.photos.row(id) is some(photo)
        and state.tags.row((id, tag_id)) is some(tag)
        and state.opt_outs.row(objector) is not none
        and crop.overlaps(tag.box) {
      is_ruled_out(state, id, photo, tag, objector)
    }
  }
}

// Whether there's good reason to believe that this tag isn't this runner. That's its bib, the
// staff's word, or that they finished at another time and someone else could be in that box.
spec fn is_ruled_out(state: State, id: Str, photo: Photo, tag: Tag, bib: Bib) -> Bool {
  is_partly_read = any at in 0..tag.reading.size {
    tag.reading[at] != '?' and tag.reading[at] != '*'
  }

  was_away = state.cameras.row(photo.camera)?.offset is some(offset)
    and state.finishes.row(bib) is some(finished_at)
    and (photo.taken_at - finished_at - offset).abs() > if is_partly_read { 60s } else { 10s }

  not fits(tag.reading, bib)
    or (tag.ruling is :assigned(chosen) and chosen != bib)
    or (was_away and could_be_another(state, id, photo, tag))
}

// Nobody is in two places at once, or in a photo that they dispute.
spec fn could_be_another(state: State, id: Str, photo: Photo, tag: Tag) -> Bool {
  opaque
  any other: Bib {
    is_candidate(state, photo, tag.reading, other)
      and not state.dispute_stands(id, other)
      and every tag_id: Text {
        if state.tags.row((id, tag_id)) is some(theirs) and points_to(state, photo, theirs, other) {
          theirs.box == tag.box
        }
      }
  }
}

// Every route that shows a crop is proved to go by `may_share`.
pub proof fn shared_crops_spare_objectors(state: State, id: Str, bib: Bib, crop: Rect) {
  require may_share(state, id, bib, crop)
  claim spares_objectors(state, id, crop)

  prove every photo: Photo, tag_id: Text, other: Bib {
    if state.tags.row((id, tag_id)) is some(theirs) and points_to(state, photo, theirs, other) {
      is_placed(state, id, photo, other, theirs.box)
    }
  }

  prove every photo: Photo, tag: Tag {
    if is_explained(state, id, photo, tag) { could_be_another(state, id, photo, tag) }
  }
}

// What a runner, and anyone beside them who opted out, can count on in a square.
pub proof fn square_is_fit_to_post(state: State, id: Str, bib: Bib, square: Rect) {
  require is_square_offer(square, state, id, bib)
  claim square.right - square.left == square.bottom - square.top
  claim may_share(state, id, bib, square) and spares_objectors(state, id, square)

  shared_crops_spare_objectors(state, id, bib, square)
}

// The gallery and the link are each proved to go by `is_square_offer`, so they can't disagree.
pub proof fn link_sends_listed_square(state: State, id: Str, bib: Bib, listed: Rect?, sent: Rect?) {
  require is_square_offer(listed, state, id, bib), is_square_offer(sent, state, id, bib)
  claim sent == listed
}
