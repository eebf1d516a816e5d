// The crew's routes for marking who is in a photo.
part corrections

import error
import json { Json }
import server/http { Request, Response }
import server/saved_state { Tx }
import server/verbs { Verbs }
import ./bibs { Bib, Reading }
import ./crops { Rect }
import ./reserve
import ./roles { Crew, Role }
import ./state { database, State, Tag }

pub fn add_routes(edit router: http.Router<Text>) {
  router.write("POST /photos/:id/tags", add)
  router.write("PUT /photos/:id/tags/:tag_id", correct)
  router.write("DELETE /photos/:id/tags/:tag_id", delete)
}

data Marking is Json { reading: Reading, box: Rect }
data NewTags is Json { tags: List<Marking> }
data AddedTags is Json { ids: List<Text> }

// These are saved together, so that no link shows a photo in which only some are marked yet.
fn add(crew: Crew, request: Request, id: Str, new: NewTags) -> Response {
  room = reserve.room_for(:addition)
  database.write(request, room.author(crew.caller), (state, tx) => {
    frame = error.found(state.photos.get(id)).frame
    for marking in new.tags { check_box(frame, marking.box) }
    room.check()

    var ids = List<Text>()
    for marking in new.tags {
      tag_id = tx.new_id()
      state.tags.insert((id, tag_id), Tag { reading: marking.reading, box: marking.box })
      ids.push(tag_id)
    }

    http.json_of(201, AddedTags { ids })
  })
}

fn correct(crew: Crew, request: Request, id: Str, tag_id: Str, marking: Marking) -> Response {
  room = reserve.room_for(:correction)
  database.write(request, room.author(crew.caller), (state, tx) => {
    claim if succeeds { is_corrected(old state, state, id, tag_id, marking) }

    tag = error.found(state.tags.get((id, tag_id)))
    correct_tag(edit state, tx, id, tag_id, marking)

    // A bad correction gets its own answer first. A refusal undoes a good one.
    room.check_correction(tag, marking.reading, marking.box)
    http.empty(204)
  })
}

// Whether this tag, and no other, has been given this marking. A new reading reopens it.
spec fn is_corrected(before: State, after: State, id: Str, tag_id: Str, marking: Marking) -> Bool {
  before.tags.row((id, tag_id)) is some(old_tag)
    and after.tags.row((id, tag_id)) is some(tag)
    and tag.reading == marking.reading
    and tag.box == marking.box
    and (if marking.reading == old_tag.reading {
      tag.ruling == old_tag.ruling
    } else {
      tag.ruling is :open
    })
    and after.tags.differs_only_at(before.tags, (id, tag_id))
}

fn correct_tag(edit state: State, tx: Tx, id: Str, tag_id: Str, marking: Marking) {
  claim succeeds
    == ((old state).tags.row((id, tag_id)) is some(tag)
      and (tag.ruling is :open or tx.role >= Role.staff.level)
      and (old state).photos.row(id) is some(photo)
      and photo.frame.contains(marking.box))
  claim if succeeds { is_corrected(old state, state, id, tag_id, marking) }
  claim every photo_id: Text, bib: Bib {
    state.dispute_stands(photo_id, bib) == (old state).dispute_stands(photo_id, bib)
  }

  var tag = tag_to_edit(state, tx, id, tag_id)
  check_box(error.found(state.photos.get(id)).frame, marking.box)
  if marking.reading != tag.reading { tag.ruling = :open }  // It was about the old reading.
  tag.reading = marking.reading
  tag.box = marking.box
  state.save_old_disputes(id)
  state.tags.put((id, tag_id), tag)
}

fn delete(crew: Crew, request: Request, id: Str, tag_id: Str) -> Response {
  database.write(request, reserve.room_for(:upkeep).author(crew.caller), (state, tx) => {
    _ = tag_to_edit(state, tx, id, tag_id)
    state.save_old_disputes(id)
    state.tags.remove((id, tag_id))
    http.empty(204)
  })
}

fn tag_to_edit(state: State, tx: Tx, id: Str, tag_id: Str) -> Tag {
  tag = error.found(state.tags.get((id, tag_id)))
  if tag.ruling is not :open and tx.role < Role.staff.level {
    fail error.forbidden("Only staff can change this tag now.", code: "needs_staff")
  }

  tag
}

fn check_box(frame: Rect, box: Rect) {
  error.check(frame.contains(box), "A box has to be inside the picture.", code: "bad_box")
}
