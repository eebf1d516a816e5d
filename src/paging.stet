// How a long list is sent in pages.
import json { Json }
import server/http

type PageSize = Int where 1 <= it <= 200

// `from` is the `next` of the page before.
pub data Paging is http.Query { from: Text = "", limit: PageSize = 50 }

pub data PhotoPage<T> { photos: List<T>, next: Text? }
pub PhotoPage<T: Json> is Json { writes_null = true }

// Returns a page of the photos that `view` shows. `ids` has to be sorted. The cursor is the id of
// the last one shown, so it gives away nothing about the others.
pub fn page_of<T: Owned>(ids: [Text], paging: Paging, view: fn(Str) -> T?) -> PhotoPage<T> {
  var photos = List<T>(), last_id = ""
  for id in ids {
    if id <= paging.from { continue }
    shown = view(id) else continue
    if photos.size == paging.limit { return PhotoPage { photos, next: last_id } }
    photos.push(shown)
    last_id = id
  }

  PhotoPage { photos, next: none }
}
