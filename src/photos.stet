// The crew's routes for photos.
import error
import json { Json }
import server/http { Created, Reply, Request, Response, Staff }
import server/verbs { Verbs }
import ./bibs { Bib, Reading }
import ./crops { Rect }
import ./matching { Verdict, verdict_on }
import ./paging { Paging, photo_page, PhotoPage }
import ./pictures
import ./reserve
import ./roles { Crew }
import ./state { Camera, database, Photo, State, Tag }

pub fn add_routes(edit router: http.Router<Text>) {
  router.read("GET /cameras", list_cameras)
  router.read("GET /photos", list)
  router.read("GET /photos/:id", show)
  router.write("DELETE /photos/:id", delete)
  router.with(pictures.options, group => {
    group.write("POST /photos", upload)
    group.read("GET /photos/:id/picture", download)
  })
}

// `bibs` has the runner who gets the photo, or the candidates if it's ambiguous. `dispute` is
// left out unless there is one.
pub data TagView is Json {
  id: Text,
  reading: Reading,
  box: Rect,
  verdict: Text,
  bibs: List<Bib>,
  dispute: DisputeView?,
}

pub data DisputeView is Json { bib: Bib, reason: Text }

fn tag_view(id: Str, tag: Tag, verdict: Verdict) -> TagView {
  (name, bibs): (Str, List<Bib>) = match verdict {
    :matched(bib) => ("matched", [bib])
    :ambiguous(candidates) => ("ambiguous", candidates)
    :unmatched => ("unmatched", [])
    :uncalibrated => ("uncalibrated", [])
    :disputed(_) => ("disputed", [])
    :assigned(bib) => ("assigned", [bib])
    :rejected => ("rejected", [])
  }

  dispute = if verdict is :disputed(found) {
    some(DisputeView { bib: found.bib, reason: found.reason })
  } else {
    none
  }

  TagView { id, reading: tag.reading, box: tag.box, verdict: name, bibs, dispute }
}

pub data PhotoView is Json {
  id: Text,
  camera: Camera,
  taken_at: Moment,
  width: Int,
  height: Int,
  tags: List<TagView>,
  disputed_by: List<Bib>,
}

pub fn view(state: State, id: Str, photo: Photo) -> PhotoView {
  PhotoView {
    id,
    camera: photo.camera,
    taken_at: photo.taken_at,
    width: photo.frame.right,
    height: photo.frame.bottom,
    tags: state.tags_in(id)
      .map(((tag_id, tag)) => tag_view(tag_id, tag, verdict_on(state, id, photo, tag))),
    disputed_by: state.disputing_bibs(id),
  }
}

data Shot is http.Query { camera: Camera, taken_at: Moment }

fn upload(crew: Crew, request: Request, shot: Shot, body: http.Body) -> Response {
  frame = request.compute(() => pictures.check_upload(body.bytes))
  file = pictures.save(body.bytes)
  room = reserve.room_for(:addition)
  response = database.write(request, room.author(crew.caller), (state, tx) => {
    room.check()
    id = tx.new_id()
    photo = Photo { camera: shot.camera, taken_at: shot.taken_at, frame, file }
    state.photos.insert(id, photo)
    Created(view(state, id, photo)).respond()
  }) catch e {
    if e.had_no_effect() { pictures.discard(file) }
    fail e
  }

  if response.is_repeat { pictures.discard(file) } else { pictures.keep(file) }
  response
}

fn list(_: Crew, request: Request, paging: Paging) -> PhotoPage<PhotoView> {
  database.read(request, state => {
    page = state.photos.all().page(paging.from, paging.limit, (id, photo) => view(state, id, photo))
    photo_page(page)
  })
}

fn show(_: Crew, request: Request, id: Str) -> PhotoView {
  database.read(request, state => view(state, id, error.found(state.photos.get(id))))
}

fn download(_: Crew, id: Str) -> Response {
  pictures.send_original(id, error.found(database.state().photos.get(id)).file)
}

fn delete(staff: Staff<Text>, request: Request, id: Str) -> Response {
  file = database.state().photos.get(id)?.file  // A photo's file never changes.
  if file is some(name) { pictures.mark_pending(name) }
  response = database.write(request, reserve.room_for(:upkeep).staff_author(staff), (state, _) => {
    if not state.photos.has(id) { fail error.not_found() }
    remove_photo(edit state, id)
    http.empty(204)
  }) catch e {
    if file is some(name) and e.had_no_effect() { pictures.keep(name) }
    fail e
  }

  if file is some(name) and not response.is_repeat { pictures.discard(name) }
  response
}

fn remove_photo(edit state: State, id: Str) {
  claim state.photos.row(id) is none and state.photos.differs_only_at((old state).photos, id)
  claim every key: (Text, Text) {
    state.tags.row(key) == if key.0 == id { none } else { (old state).tags.row(key) }
  }

  claim every other: Text, bib: Bib {
    other == id or state.dispute_stands(other, bib) == (old state).dispute_stands(other, bib)
  }

  state.photos.remove(id)
  _ = state.disputes.remove_range(:under(id))
  keys = state.tags.keys_in(:under(id))
  for done, key in keys {
    invariant every other: (Text, Text) {
      state.tags.row(other)
        == if keys[..done].has(other) { none } else { (old state).tags.row(other) }
    }

    state.tags.remove(key)
  }
}

data CameraView { name: Camera, runners: Int, offset_ms: Int? }
CameraView is Json { writes_null = true }

data CameraPage { cameras: List<CameraView>, next: Text? }
CameraPage is Json { writes_null = true }

fn list_cameras(_: Crew, request: Request, paging: Paging) -> CameraPage {
  database.read(request, state => {
    page = state.cameras.all().page(paging.from, paging.limit, (name, found) => {
      CameraView { name, runners: found.runners, offset_ms: found.offset?.ms() }
    })

    CameraPage { cameras: page.items, next: page.next }
  })
}
