// The crew's routes for marking who is in a photo.
import error
import json { Json }
import server/http { Request, Response }
import server/saved_state { Tx }
import server/verbs { Verbs }
import ./bibs { Reading }
import ./crops { Rect }
import ./roles { Crew, Role }
import ./state { database, State, Tag }

pub fn add_routes(edit router: http.Router<Text>) {
  router.write("POST /photos/:id/tags", add)
  router.write("PUT /photos/:id/tags/:tag_id", correct)
  router.write("DELETE /photos/:id/tags/:tag_id", delete)
}

data Marking is Json { reading: Reading, box: Rect }
data NewTags is Json { tags: List<Marking> }
data AddedTags is Json { ids: List<Text> }

// These are saved together, so that no link shows a photo in which only some are marked yet.
fn add(crew: Crew, request: Request, id: Str, new: NewTags) -> Response {
  database.write(request, crew.caller, (state, tx) => {
    frame = error.found(state.photos.get(id)).frame
    var ids = List<Text>()
    for marking in new.tags {
      check_box(frame, marking.box)
      tag_id = tx.new_id()
      state.tags.insert((id, tag_id), Tag { reading: marking.reading, box: marking.box })
      ids.push(tag_id)
    }

    http.json_of(201, AddedTags { ids })
  })
}

fn correct(crew: Crew, request: Request, id: Str, tag_id: Str, marking: Marking) -> Response {
  database.write(request, crew.caller, (state, tx) => {
    var tag = tag_to_edit(state, tx, id, tag_id)
    check_box(error.found(state.photos.get(id)).frame, marking.box)
    if marking.reading != tag.reading { tag.ruling = :open }  // It was about the old reading.
    tag.reading = marking.reading
    tag.box = marking.box
    state.tags.put((id, tag_id), tag)
    http.empty(204)
  })
}

fn delete(crew: Crew, request: Request, id: Str, tag_id: Str) -> Response {
  database.write(request, crew.caller, (state, tx) => {
    _ = tag_to_edit(state, tx, id, tag_id)
    state.tags.remove((id, tag_id))
    http.empty(204)
  })
}

fn tag_to_edit(state: State, tx: Tx, id: Str, tag_id: Str) -> Tag {
  tag = error.found(state.tags.get((id, tag_id)))
  if tag.ruling is not :open and tx.role < Role.staff.level {
    fail error.forbidden("Only staff can change this tag now.", code: "needs_staff")
  }

  tag
}

fn check_box(frame: Rect, box: Rect) {
  error.check(frame.contains(box), "A box has to be inside the picture.", code: "bad_box")
}
