// The staff's routes for the tags that the service won't match by itself.
import error
import json { Json }
import server/http { Request, Response, Staff }
import server/verbs { Verbs }
import ./bibs { Bib }
import ./matching { verdict_on }
import ./paging { page_of, Paging, photo_page, PhotoPage }
import ./photos { PhotoView }
import ./reserve
import ./results
import ./state { Tag, database, Photo, State }

pub fn add_routes(edit router: http.Router<Text>) {
  router.read("GET /review", list)
  router.read("GET /disputes", list_disputes)
  router.write("PUT /photos/:id/tags/:tag_id/decision", decide)
}

// Verdicts aren't stored, so finding the open ones means looking at each photo.
const max_photos_searched = 1_000

// A page may be short, or even empty, and still have a `next`.
fn list(_: Staff<Text>, request: Request, paging: Paging) -> PhotoPage<PhotoView> {
  database.read(request, state => {
    var found = List<PhotoView>()
    for index, (id, photo) in state.photos.all()
        .after(paging.from)
        .limit(max_photos_searched)
        .to_list() {
      if needs_review(state, id, photo) { found.push(photos.view(state, id, photo)) }
      if found.size == paging.limit or index + 1 == max_photos_searched {
        return PhotoPage { photos: found, next: id }
      }
    }

    PhotoPage { photos: found, next: none }
  })
}

fn needs_review(state: State, id: Str, photo: Photo) -> Bool {
  state.tags_in(id).any(((_, tag)) => match verdict_on(state, id, photo, tag) {
    :matched(_) | :assigned(_) | :rejected => false
    :ambiguous(_) | :unmatched | :uncalibrated | :disputed(_) => true
  })
}

// These are in the review queue too, but a runner is waiting for them.
fn list_disputes(_: Staff<Text>, request: Request, paging: Paging) -> PhotoPage<PhotoView> {
  database.read(request, state => {
    photo_page(page_of(disputed_photos(state, paging.from), paging, id => {
      some(photos.view(state, id, state.photos.get(id) else panic("a tag's photo exists")))
    }))
  })
}

fn disputed_photos(state: State, after_id: Text) -> List<Text> {
  var ids = state.tags.all_by(it => it.disputed).after(after_id).keys().map(key => key.0)
  ids.sort()
  ids.dedup()
  ids
}

// A null gives the photo to nobody. It has to be sent, so that an empty body decides nothing.
data Decision is Json { bib: Bib?? }

fn decide(
  staff: Staff<Text>,
  request: Request,
  id: Str,
  tag_id: Str,
  decision: Decision,
) -> Response {
  chosen = error.check_field("bib", decision.bib, "is needed")
  room = reserve.room_for(:decision)
  database.write(request, room.staff_author(staff), (state, _) => {
    claim if succeeds {
      (old state).tags.row((id, tag_id)) is some(before)
        and state.tags.row((id, tag_id)) == some(Tag {
          ..before,
          ruling: if chosen is some(bib) { :assigned(bib) } else { :rejected },
        })
    }

    claim state.tags.differs_only_at((old state).tags, (id, tag_id))

    // It ends the chosen runner's dispute of this photo, and no other.
    claim if succeeds {
      every photo_id: Text, bib: Bib {
        state.dispute_stands(photo_id, bib)
          == ((old state).dispute_stands(photo_id, bib)
            and not (photo_id == id and chosen == some(bib)))
      }
    }

    decide_tag(edit state, id, tag_id, chosen)
    room.check()  // A bad tag or bib gets its own answer first. A refusal undoes the decision.
    http.empty(204)
  })
}

pub fn decide_tag(edit state: State, id: Str, tag_id: Str, chosen: Bib?) {
  claim if succeeds {
    every photo_id: Text, bib: Bib {
      state.dispute_stands(photo_id, bib)
        == ((old state).dispute_stands(photo_id, bib)
          and not (photo_id == id and chosen == some(bib)))
    }
  }

  var tag = error.found(state.tags.get((id, tag_id)))
  state.save_old_disputes(id)
  if chosen is some(bib) {
    results.check_has_result(state, bib)
    tag.ruling = :assigned(bib)
    if state.is_disputed_by(id, bib) { state.disputes.put((id, bib), :ended) }
  } else {
    tag.ruling = :rejected
  }

  state.tags.put((id, tag_id), tag)
}
