// What a link shows to whoever has it. A link stores only whose gallery it's for, so each visit
// sees the tags and the opt-outs as they are now.
import error
import json { Json }
import server/http { Anyone, Request, Response }
import server/verbs { Verbs }
import ./access { as_visitor, is_blank_refusal, opens, Visitor }
import ./bibs { Bib }
import ./crops { Rect }
import ./matching { photos_near }
import ./paging { is_on_page, moves_on, page_of, Paging, photo_page, PhotoPage }
import ./pictures
import ./secrets { hash_secret }
import ./sharing { is_offer, is_square_offer, may_share, offers }
import ./state { database, is_current, State }

pub fn add_routes(edit router: http.Router<Text>) {
  router.read("GET /shared/:token", list)
  router.with(pictures.options, group => {
    group.read("GET /shared/:token/photos/:id/picture", download)
    group.read("GET /shared/:token/photos/:id/square", download_square)
  })
}

// The size is the crop's. Nothing here says whether it was cropped, or who else is in it.
data SharedPhoto is Json { id: Text, width: Int, height: Int }

spec fn is_shown(shown: SharedPhoto, state: State, bib: Bib) -> Bool {
  any crop: Rect {
    may_share(state, shown.id, bib, crop)
      and shown.width == crop.right - crop.left
      and shown.height == crop.bottom - crop.top
  }
}

fn view(state: State, visitor: Visitor, id: Str) -> SharedPhoto? {
  claim if result is some(shown) { shown.id == id and is_shown(shown, state, visitor.bib) }
  claim if result is none { is_offer(none, state, id, visitor.bib) }

  crop = try offers(state, id, visitor.bib).crop
  SharedPhoto { id, width: crop.right - crop.left, height: crop.bottom - crop.top }
}

// Whether a page has the photos that this runner may share and that belong on it, and no others.
spec fn is_shared_page(
  page: PhotoPage<SharedPhoto>,
  state: State,
  bib: Bib,
  paging: Paging,
) -> Bool {
  has_no_others = every shown in page.photos {
    is_shown(shown, state, bib) and is_on_page(shown.id, paging, page.next)
  }

  has_all = every id: Text, crop: Rect {
    if may_share(state, id, bib, crop) and is_on_page(id, paging, page.next) {
      page.photos.any(shown => shown.id == id)
    }
  }

  has_no_others and has_all and moves_on(page.photos.size, paging, page.next)
}

fn shared_page(state: State, visitor: Visitor, paging: Paging) -> PhotoPage<SharedPhoto> {
  claim is_shared_page(result, state, visitor.bib, paging)

  photo_page(page_of(photos_near(state, visitor.bib), paging, id => view(state, visitor, id)))
}

// Whether this token opens this gallery, by the data and the time that this request has read.
spec fn opens_now(state: State, token: Str, bib: Bib) -> Bool {
  is_current(state) and any Clock.now() returned now { opens(state, hash_secret(token), now, bib) }
}

fn list(_: Anyone, request: Request, token: Str, paging: Paging) -> Response {
  claim if succeeds {
    last http.json_of<PhotoPage<SharedPhoto>> returned sent and result.bytes() == sent.bytes()
  }

  claim before http.json_of<PhotoPage<SharedPhoto>>(_, page) {
    any shared_page(state, visitor, _) returned _ {
      opens_now(state, token, visitor.bib) and is_shared_page(page, state, visitor.bib, paging)
    }
  }

  (members, hash, now) = (database.members(), hash_secret(token), Clock.now())
  page = database.read(request, state => {
    claim if fails error.Error(refusal) { is_blank_refusal(refusal) }

    shared_page(state, as_visitor(state, members, hash, now), paging)
  })

  http.json_of(200, page).header("cache-control", "no-store")
}

fn download(_: Anyone, request: Request, token: Str, id: Str) -> Response {
  claim if succeeds {
    last send(_, token, id, :crop) returned sent and identical(sent, result)
  }

  send(request, token, id, :crop)
}

fn download_square(_: Anyone, request: Request, token: Str, id: Str) -> Response {
  claim if succeeds {
    last send(_, token, id, :square) returned sent and identical(sent, result)
  }

  send(request, token, id, :square)
}

type Shape = crop | square

// Whether this is what the runner's links show of the photo in this shape, or none if nothing.
spec fn Shape.is_offered(self, area: Rect?, state: State, id: Str, bib: Bib) -> Bool {
  match self {
    :crop => is_offer(area, state, id, bib)
    :square => is_square_offer(area, state, id, bib)
  }
}

fn send(request: Request, token: Str, id: Str, shape: Shape) -> Response {
  claim if succeeds {
    last pictures.send_crop returned sent and identical(sent, result)
  }

  claim before pictures.send_crop(_, _, file, area) {
    any shared_picture(state, visitor, _, _) returned _ {
      opens_now(state, token, visitor.bib)
        and state.photos.row(id)?.file == file
        and shape.is_offered(area, state, id, visitor.bib)
    }
  }

  (members, hash, now) = (database.members(), hash_secret(token), Clock.now())
  (file, area) = database.read(request, state => {
    claim if fails error.Error(refusal) { is_blank_refusal(refusal) }

    shared_picture(state, as_visitor(state, members, hash, now), id, shape)
  })

  pictures.send_crop(request, id, file, area)
}

// The photo's file, and the part of it to send.
fn shared_picture(state: State, visitor: Visitor, id: Str, shape: Shape) -> (Text, Rect) {
  claim if succeeds {
    state.photos.row(id)?.file == result.0 and shape.is_offered(result.1, state, id, visitor.bib)
  } else {
    shape.is_offered(none, state, id, visitor.bib)
  }

  offered = offers(state, id, visitor.bib)
  area = error.found(match shape {
    :crop => offered.crop
    :square => offered.square
  })

  (error.found(state.photos.get(id)).file, area)
}
