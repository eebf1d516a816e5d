// What a link shows to whoever has it. A link stores only whose gallery it's for, so each visit
// sees the tags and the opt-outs as they are now.
import error
import json { Json }
import server/http { Anyone, Request, Response }
import server/verbs { Verbs }
import ./access { as_visitor, Visitor }
import ./matching { photos_near }
import ./paging { page_of, Paging }
import ./pictures
import ./secrets { hash_secret }
import ./sharing { shared_crop }
import ./state { database, State }

pub fn add_routes(edit router: http.Router<Text>) {
  router.read("GET /shared/:token", list)
  router.with(pictures.options, group => {
    group.read("GET /shared/:token/photos/:id/picture", download)
  })
}

// The size is the crop's. Nothing here says whether it was cropped, or who else is in it.
data SharedPhoto is Json { id: Text, width: Int, height: Int }

fn view(state: State, visitor: Visitor, id: Str) -> SharedPhoto? {
  crop = try shared_crop(state, id, visitor.bib)
  SharedPhoto { id, width: crop.right - crop.left, height: crop.bottom - crop.top }
}

fn list(_: Anyone, request: Request, token: Str, paging: Paging) -> Response {
  (members, hash, now) = (database.members(), hash_secret(token), Clock.now())
  page = database.read(request, state => {
    visitor = as_visitor(state, members, hash, now)
    page_of(photos_near(state, visitor.bib), paging, id => view(state, visitor, id))
  })

  http.json_of(200, page).header("cache-control", "no-store")
}

fn download(_: Anyone, request: Request, token: Str, id: Str) -> Response {
  (members, hash, now) = (database.members(), hash_secret(token), Clock.now())
  (file, crop) = database.read(request, state => {
    visitor = as_visitor(state, members, hash, now)
    photo = error.found(state.photos.get(id))
    (photo.file, error.found(shared_crop(state, id, visitor.bib)))
  })

  pictures.send_crop(request, id, file, crop)
}
