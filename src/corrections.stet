// Proves that correcting a tag updates every existing link. Nothing calls this code. Its claims are
// in terms of `opens` and `may_share`, which visits.stet proves to be what a link's routes go by.
part of tags

import ./access { opens }
import ./bibs { fits }
import ./calibration { recalibrate }
import ./hiding { may_be_objector }
import ./matching { gives_photo }
import ./secrets { SecretHash }
import ./sharing { may_share }

// Gives a tag a new reading, as the route and then the store do. The link is any that was made
// before, to the gallery of `bib`.
pub fn correction_reaches_link(
  edit state: State,
  tx: Tx,
  id: Str,
  tag_id: Str,
  marking: Marking,
  bib: Bib,
) {
  require state.tags.get((id, tag_id))?.reading != marking.reading

  // Each link goes on working.
  claim every token: SecretHash, now: Moment {
    opens(state, token, now, bib) == opens(old state, token, now, bib)
  }

  // If the tag can no longer be this runner, it takes another tag for their links to show the
  // photo.
  claim if succeeds and not fits(marking.reading, bib) {
    every crop: Rect {
      if may_share(state, id, bib, crop) {
        any other: Text {
          other != tag_id
            and state.photos.row(id) is some(photo)
            and state.tags.row((id, other)) is some(tag)
            and gives_photo(state, id, photo, tag, bib)
        }
      }
    }
  }

  // If it now has the bib of someone who opted out, no link shows any of its box.
  claim every objector: Bib, crop: Rect {
    if succeeds
        and marking.reading == objector
        and state.opt_outs.row(objector) is not none
        and may_share(state, id, bib, crop) {
      not crop.overlaps(marking.box)
    }
  }

  // If it's now this runner, and nobody in the photo may have opted out, their links show it.
  claim if succeeds
      and state.photos.row(id) is some(photo)
      and gives_photo(state, id, photo, Tag { reading: marking.reading, box: marking.box }, bib)
      and every other: Text {
        not (state.tags.row((id, other)) is some(tag) and may_be_objector(state, id, photo, tag))
      } {
    may_share(state, id, bib, photo.frame)
  }

  before = copy state
  correct_tag(edit state, tx, id, tag_id, marking)
  recalibrate(before, edit state)
}
