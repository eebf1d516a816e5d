// A runner's routes for their own gallery.
import error
import json { Json }
import server/http { Request, Response, SignedIn }
import server/saved_state { Tx }
import server/verbs { Verbs }
import ./access { as_owner, is_blank_refusal, Owner, owns }
import ./bibs { Bib }
import ./crops { Rect }
import ./hiding { dispute_uncovers_nobody, is_stopped, uncovers_nobody }
import ./matching { gives_photo, is_photo_of, photos_near, tags_of }
import ./paging { is_on_page, moves_on, page_of, Paging, photo_page, PhotoPage }
import ./pictures
import ./reserve
import ./sharing { is_offer, is_square_offer, offers }
import ./state { database, Dispute, is_current, Photo, Reason, State, Tag }

pub fn add_routes(edit router: http.Router<Text>) {
  router.read("GET /galleries/:bib/photos", list)
  router.write("POST /galleries/:bib/photos/:id/dispute", dispute)
  router.with(pictures.options, group => {
    group.read("GET /galleries/:bib/photos/:id/picture", download)
  })
}

// `boxes` says where the owner is. `shared_crop` and `shared_square` are what their links show, or
// null if that's withheld. Nothing here names anyone else.
data OwnPhoto {
  id: Text,
  width: Int,
  height: Int,
  boxes: List<Rect>,
  shared_crop: Rect?,
  shared_square: Rect?,
}

OwnPhoto is Json { writes_null = true }

fn view(state: State, owner: Owner, id: Str) -> OwnPhoto? {
  claim (result is not none) == is_photo_of(state, id, owner.bib)
  claim if result is some(shown) { shown.id == id }
  claim if result is some(shown) { is_offer(shown.shared_crop, state, id, owner.bib) }
  claim if result is some(shown) { is_square_offer(shown.shared_square, state, id, owner.bib) }

  photo = try state.photos.get(id)
  boxes = tags_of(state, id, photo, owner.bib).map(((_, tag)) => tag.box)
  if boxes.is_empty() { return none }
  offered = offers(state, id, owner.bib)
  OwnPhoto {
    id,
    width: photo.frame.right,
    height: photo.frame.bottom,
    boxes,
    shared_crop: offered.crop,
    shared_square: offered.square,
  }
}

// Whether a page has the runner's photos that belong on it, and no others.
spec fn is_gallery_page(page: PhotoPage<OwnPhoto>, state: State, bib: Bib, paging: Paging) -> Bool {
  (every shown in page.photos {
    is_photo_of(state, shown.id, bib)
      and is_on_page(shown.id, paging, page.next)
      and is_offer(shown.shared_crop, state, shown.id, bib)
      and is_square_offer(shown.shared_square, state, shown.id, bib)
  })
    and (every id: Text {
      if is_photo_of(state, id, bib) and is_on_page(id, paging, page.next) {
        page.photos.any(shown => shown.id == id)
      }
    })
    and moves_on(page.photos.size, paging, page.next)
}

fn list(caller: SignedIn<Text>, request: Request, bib: Bib, paging: Paging) -> PhotoPage<OwnPhoto> {
  claim if succeeds {
    any gallery_page(state, _, _) returned _ {
      is_current(state)
        and owns(state, caller.id, bib)
        and is_gallery_page(result, state, bib, paging)
    }
  }

  database.read(request, state => {
    claim succeeds == owns(state, caller.id, bib)
    claim if fails error.Error(refusal) { is_blank_refusal(refusal) }

    gallery_page(state, as_owner(state, caller.id, bib), paging)
  })
}

fn gallery_page(state: State, owner: Owner, paging: Paging) -> PhotoPage<OwnPhoto> {
  claim is_gallery_page(result, state, owner.bib, paging)

  photo_page(page_of(photos_near(state, owner.bib), paging, id => view(state, owner, id)))
}

fn download(caller: SignedIn<Text>, request: Request, bib: Bib, id: Str) -> Response {
  claim if succeeds {
    last pictures.send_original returned sent and identical(sent, result)
  }

  claim before pictures.send_original(_, file) {
    any own_photo(state, _, _) returned _ {
      is_current(state)
        and owns(state, caller.id, bib)
        and is_photo_of(state, id, bib)
        and state.photos.row(id)?.file == file
    }
  }

  photo = database.read(request, state => {
    claim succeeds == (owns(state, caller.id, bib) and is_photo_of(state, id, bib))
    claim if fails error.Error(refusal) { is_blank_refusal(refusal) }

    own_photo(state, as_owner(state, caller.id, bib), id)
  })

  pictures.send_original(id, photo.file)
}

spec fn is_own_tag(state: State, id: Str, key: (Text, Text), bib: Bib) -> Bool {
  key.0 == id
    and state.photos.row(id) is some(photo)
    and state.tags.row(key) is some(tag)
    and gives_photo(state, id, photo, tag, bib)
}

data NewDispute is Json { reason: Reason = "" }

// The runner's tags give the photo to nobody until staff decide, and no other tag gives it to the
// runner until staff choose them.
fn dispute(
  caller: SignedIn<Text>,
  request: Request,
  bib: Bib,
  id: Str,
  new: NewDispute,
) -> Response {
  database.write(request, reserve.room_for(:objection).author(caller), (state, tx) => {
    claim succeeds == (owns(old state, old tx.user_id, bib) and is_photo_of(old state, id, bib))
    claim if fails error.Error(refusal) { is_blank_refusal(refusal) }

    claim if succeeds {
      state.dispute_stands(id, bib) and not is_photo_of(state, id, bib)
    }

    claim state.disputes.differs_only_at((old state).disputes, (id, bib))
    claim if succeeds { Tx.allow_when_full called }

    // It stops each tag that gave them the photo, so no earlier decision is left to end it.
    claim if succeeds {
      every tag_id: Text {
        if is_own_tag(old state, id, (id, tag_id), bib) {
          state.tags.row((id, tag_id))?.ruling is some(:disputed(_))
        }
      }
    }

    // Nobody can dispute someone else's tag.
    claim every key: (Text, Text) {
      state.tags.row(key) == (old state).tags.row(key) or is_own_tag(old state, id, key, bib)
    }

    // The offsets are worked out after this, and only a new one can uncover anybody.
    claim uncovers_nobody(old state, state)

    photo = own_photo(state, as_owner(state, tx.user_id, bib), id)
    own_tags = tags_of(state, id, photo, bib)
    for done, (tag_id, tag) in own_tags {
      invariant every other: Text {
        state.tags.row((id, other))?.ruling is some(:disputed(_))
          or (state.tags.row((id, other)) == (old state).tags.row((id, other))
            and not own_tags[..done].any(own => own.0 == other))
      }

      invariant every key: (Text, Text) {
        state.tags.row(key) == (old state).tags.row(key)
          or (key.0 == id and is_stopped(old state, state, key, bib))
      }

      state.tags.put((id, tag_id), Tag {
        ..tag,
        ruling: :disputed(Dispute { bib, reason: new.reason }),
      })
    }

    state.disputes.put((id, bib), :standing)
    proof dispute_uncovers_nobody(old state, state, bib)
    tx.allow_when_full()
    http.empty(204)
  })
}

fn own_photo(state: State, owner: Owner, id: Str) -> Photo {
  claim succeeds == is_photo_of(state, id, owner.bib)
  claim if succeeds { state.photos.row(id) == some(result) }
  claim if fails error.Error(refusal) { is_blank_refusal(refusal) }

  photo = error.found(state.photos.get(id))
  if tags_of(state, id, photo, owner.bib).is_empty() { fail error.not_found() }
  photo
}
