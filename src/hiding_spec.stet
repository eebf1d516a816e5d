// Proves that no dispute uncovers a hidden box. None of this runs.
part of hiding

// Whether each box that links hid before a change is still hidden after it.
pub spec fn uncovers_nobody(before: State, after: State) -> Bool {
  every id: Text, box: Rect {
    if before.photos.row(id) is some(photo) and is_hidden(before, id, photo, box) {
      is_hidden(after, id, photo, box)
    }
  }
}

// Whether this tag pointed to this runner, and all that's new is that they dispute it.
pub spec fn is_stopped(before: State, after: State, key: (Text, Text), bib: Bib) -> Bool {
  before.photos.row(key.0) is some(photo)
    and before.tags.row(key) is some(tag)
    and points_to(before, photo, tag, bib)
    and after.tags.row(key) is some(stopped)
    and stopped.reading == tag.reading
    and stopped.box == tag.box
    and stopped.ruling is :disputed(dispute)
    and dispute.bib == bib
}

// A dispute frees only its own runner from their boxes, and they can then account for no other.
pub proof fn dispute_uncovers_nobody(before: State, after: State, bib: Bib) {
  require identical(after.photos, before.photos), identical(after.opt_outs, before.opt_outs)
  require identical(after.finishes, before.finishes), identical(after.cameras, before.cameras)
  require every id: Text, tag_id: Text {
    after.tags.row((id, tag_id)) == before.tags.row((id, tag_id))
      or (is_stopped(before, after, (id, tag_id), bib) and after.dispute_stands(id, bib))
  }

  require every id: Text, other: Bib {
    if before.dispute_stands(id, other) { after.dispute_stands(id, other) }
  }

  claim uncovers_nobody(before, after)

  prove every id: Text, photo: Photo, other: Bib, box: Rect {
    if before.photos.row(id) == some(photo) and is_placed(before, id, photo, other, box) {
      is_placed(after, id, photo, other, box) or after.dispute_stands(id, other)
    }
  }

  prove every id: Text, photo: Photo, tag: Tag {
    if before.photos.row(id) == some(photo) and is_explained(after, id, photo, tag) {
      is_explained(before, id, photo, tag)
    }
  }
}
