// The routes by which a runner asks staff to find their missing photos.
import error
import json { Json }
import server/http { Request, Response, SignedIn }
import server/saved_state { Tx }
import server/verbs { Verbs }
import ./access { as_owner, is_blank_refusal, owns }
import ./bibs { Bib }
import ./reserve
import ./results
import ./state { changes_only_search, database, Description, is_current, Note, Search, State }

pub fn add_routes(edit router: http.Router<Text>) {
  router.write("PUT /galleries/:bib/search", ask)
  router.read("GET /galleries/:bib/search", show)
  router.write("DELETE /galleries/:bib/search", remove)
}

data WantedSearch is Json { description: Description }

fn ask(caller: SignedIn<Text>, request: Request, bib: Bib, wanted: WantedSearch) -> Response {
  room = reserve.room_for(:addition_or_edit)
  database.write(request, room.author(caller), (state, tx) => {
    claim owns(old state, old tx.user_id, bib)
      or (fails error.Error(refusal) and is_blank_refusal(refusal))

    // Whether it's taken depends on nobody else's rows.
    claim not room.is_left
      or succeeds
        == (owns(old state, old tx.user_id, bib) and (old state).finishes.row(bib) is not none)

    claim changes_only_search(old state, state, bib)
    claim if succeeds {
      state.searches.row(bib) is some(search)
        and search.description == wanted.description
        and search.status is :open(_)
    }

    claim if (old state).searches.row(bib) is some(before) and before.status is :open(_) {
      state.searches.row(bib)?.status == some(before.status)
    }

    _ = as_owner(state, tx.user_id, bib)
    results.check_has_result(state, bib)

    (id, grows) = match state.searches.get(bib) {
      some(Search { description, status: :open(kept) }) =>
        (kept, wanted.description.size > description.size)
      else => (tx.new_id(), true)
    }

    if grows { room.check() }
    state.searches.put(bib, Search { description: wanted.description, status: :open(id) })
    http.empty(204)
  })
}

data OwnSearch { status: Text, description: Description, note: Note? }
OwnSearch is Json { writes_null = true }

fn view(search: Search) -> OwnSearch {
  match search.status {
    :open(_) => OwnSearch { status: "open", description: search.description, note: none }
    :answered(note) => OwnSearch { status: "answered", description: search.description, note }
  }
}

fn show(caller: SignedIn<Text>, request: Request, bib: Bib) -> OwnSearch {
  claim if succeeds {
    any as_owner(state, _, _) returned _ {
      is_current(state)
        and owns(state, caller.id, bib)
        and state.searches.row(bib) is some(search)
        and result == view(search)
    }
  }

  database.read(request, state => {
    claim succeeds == (owns(state, caller.id, bib) and state.searches.row(bib) is not none)
    claim if fails error.Error(refusal) { is_blank_refusal(refusal) }

    view(error.found(state.searches.get(as_owner(state, caller.id, bib).bib)))
  })
}

fn remove(caller: SignedIn<Text>, request: Request, bib: Bib) -> Response {
  database.write(request, reserve.room_for(:objection).author(caller), (state, tx) => {
    claim succeeds
      == (owns(old state, old tx.user_id, bib) and (old state).searches.row(bib) is not none)
    claim changes_only_search(old state, state, bib)
    claim if succeeds { state.searches.row(bib) is none }
    claim if succeeds { Tx.allow_when_full called }
    claim if fails error.Error(refusal) { is_blank_refusal(refusal) }

    _ = as_owner(state, tx.user_id, bib)
    if not state.searches.has(bib) { fail error.not_found() }
    tx.allow_when_full()
    state.searches.remove(bib)
    http.empty(204)
  })
}
