// Finds the undecided tags that may be a runner. No lead is stored, so none goes out of date.
import json { Json }
import ./bibs { Bib, fits, is_anything_read, is_one_off, Reading }
import ./clocks { lingering, window }
import ./matching {
  finishers_in_window, gap_of, gives_photo, is_photo_of, offset_of, photos_at_finish, receiver_of,
}
import ./state { Photo, State, Tag }

// The strongest comes first.
pub type Why = fits | misread | unread
pub Why is Json

pub data Lead { photo: Text, tag: Text, why: Why, gap: Duration }

spec fn is_reason(why: Why, reading: Reading, bib: Bib, gap: Duration) -> Bool {
  match why {
    :fits => is_anything_read(reading) and fits(reading, bib) and gap.abs() <= 60s
    :misread => is_one_off(reading, bib) and gap.abs() <= 10s
    :unread => not is_anything_read(reading) and fits(reading, bib) and gap.abs() <= 10s
  }
}

fn reason_for(reading: Reading, bib: Bib, gap: Duration) -> Why? {
  claim every why: Why { (result == some(why)) == is_reason(why, reading, bib, gap) }

  (why, limit): (Why, Duration) = if fits(reading, bib) {
    if is_anything_read(reading) { (:fits, lingering) } else { (:unread, window) }
  } else if is_one_off(reading, bib) {
    (:misread, window)
  } else {
    return none
  }

  if gap.abs() <= limit { why } else { none }
}

// Whether staff haven't decided this tag, and it gives the photo to nobody.
spec fn is_waiting(state: State, id: Str, photo: Photo, tag: Tag) -> Bool {
  tag.ruling is :open | :disputed(_)
    and every bib: Bib { not gives_photo(state, id, photo, tag, bib) }
}

// Whether it's a lead, unless the runner has the photo or disputes it.
spec fn is_possible(state: State, bib: Bib, lead: Lead) -> Bool {
  state.photos.row(lead.photo) is some(photo)
    and state.tags.row((lead.photo, lead.tag)) is some(tag)
    and state.cameras.row(photo.camera)?.offset is some(offset)
    and state.finishes.row(bib) is some(finished_at)
    and lead.gap == photo.taken_at - finished_at - offset
    and is_reason(lead.why, tag.reading, bib, lead.gap)
    and is_waiting(state, lead.photo, photo, tag)
}

pub spec fn is_lead(state: State, bib: Bib, lead: Lead) -> Bool {
  is_possible(state, bib, lead)
    and not is_photo_of(state, lead.photo, bib)
    and not state.dispute_stands(lead.photo, bib)
}

// This runner's leads in one photo.
pub fn leads_in(state: State, id: Str, bib: Bib) -> List<Lead> {
  claim every lead: Lead {
    result.has(lead) == (lead.photo == id and is_lead(state, bib, lead))
  }

  photo = state.photos.get(id) else return []
  offset = offset_of(state, photo) else return []
  gap = gap_of(photo, offset, state.finishes.get(bib) else return [])
  if state.is_disputed_by(id, bib) { return [] }

  nearby = finishers_in_window(state, photo)
  tags = state.tags_in(id)
  var found = List<Lead>()
  for done, (tag_id, tag) in tags {
    invariant every (_, earlier) in tags[..done] { not gives_photo(state, id, photo, earlier, bib) }
    invariant every lead: Lead {
      found.has(lead)
        == (lead.photo == id
          and is_possible(state, bib, lead)
          and tags[..done].any(earlier => earlier.0 == lead.tag))
    }

    prove state.tags.row((id, tag_id)) == some(tag)
    if receiver_of(state, id, photo, tag, nearby) is some(receiver) {
      if receiver == bib { return [] }
    } else if tag.ruling is :open | :disputed(_)
        and reason_for(tag.reading, bib, gap) is some(why) {
      found.push(Lead { photo: id, tag: tag_id, why, gap })
    }
  }

  found
}

// All of this runner's leads. `Lead.position` puts them in order.
pub fn leads_for(state: State, bib: Bib) -> List<Lead> {
  claim every lead: Lead { result.has(lead) == is_lead(state, bib, lead) }

  photos_at_finish(state, bib, lingering).flat_map(id => leads_in(state, id, bib))
}

// Leads are listed in the order of this text, and ids sort by age. It's also the cursor, so the
// next page starts in the right place even if earlier leads have been decided since.
pub fn Lead.position(self) -> Text {
  "{Int(@why)}-{@gap.abs().micros().zero_pad(8)}-{@photo}-{@tag}"
}
