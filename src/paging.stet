// How a long list is sent in pages.
import json { Json }
import server/http
import server/store { Page }

type PageSize = Int where 1 <= it <= 200

// `from` is the `next` of the page before.
pub data Paging is http.Query { from: Text = "", limit: PageSize = 50 }

// Whether an item belongs on the page that was asked for by `paging`, and that ends at `next`. So
// each id belongs on just one of the pages that a client gets by following `next`.
pub spec fn is_on_page(id: Str, paging: Paging, next: Text?) -> Bool {
  id > paging.from and (next is none or (next is some(last) and id <= last))
}

// Each page but the last is full, and moves the cursor on.
pub spec fn moves_on(size: Int, paging: Paging, next: Text?) -> Bool {
  last = next else return true
  last > paging.from and size == paging.limit
}

spec fn is_listed<T: Exact>(viewed: T?, items: [T]) -> Bool {
  viewed is none or any shown in items { identical(viewed, some(shown)) }
}

// Returns a page of the items that `view` shows. The cursor is the id of the last one shown, so it
// gives away nothing about the others.
pub fn page_of<T: Owned>(ids: [Text], paging: Paging, view: fn(Str) -> T?) -> Page<T> {
  proved require ids.is_sorted()
  claim every shown in result.items {
    any id in ids {
      is_on_page(id, paging, result.next) and identical(view_of(id, view), some(shown))
    }
  }

  claim every id in ids {
    if is_on_page(id, paging, result.next) {
      view_of(id, view) returns _ and is_listed(view_of(id, view), result.items)
    }
  }

  claim moves_on(result.items.size, paging, result.next)

  var items = List<T>(), last_id = ""
  for done, id in ids {
    invariant items.is_empty() or (last_id > paging.from and ids[..done].has(last_id))
    invariant every shown in items {
      any earlier in ids[..done] {
        paging.from < earlier <= last_id and identical(view_of(earlier, view), some(shown))
      }
    }

    invariant every earlier in ids[..done] {
      if earlier > paging.from {
        view_of(earlier, view) returns _ and is_listed(view_of(earlier, view), items)
      }
    }

    if id <= paging.from { continue }
    shown = view_of(id, view) else continue
    if items.size == paging.limit { return Page { items, next: last_id } }
    items.push(shown)
    last_id = id
  }

  Page { items, next: none }
}

// A claim can say that a named function returns, but not that a closure does.
fn view_of<T: Owned>(id: Str, view: fn(Str) -> T?) -> T? { view(id) }

// The reply of each route that lists photos.
pub data PhotoPage<T> { photos: List<T>, next: Text? }
pub PhotoPage<T: Json> is Json { writes_null = true }

pub fn photo_page<T: Owned>(take page: Page<T>) -> PhotoPage<T> {
  Page { items, next } = take page
  PhotoPage { photos: items, next }
}
