// The routes for the official finish times.
import error
import json { Json }
import server/http { Request, Response, Staff }
import server/verbs { Verbs }
import ./bibs { Bib }
import ./reserve
import ./state { database, State }

pub fn add_routes(edit router: http.Router<Text>) {
  // A result can change every camera's offset, which in a big race can take the usual 250 ms.
  router.with(http.Options { cpu: 1s }, group => {
    group.with(http.Options { max_body: 1 << 20 }, large => large.write("POST /results", save))
    group.write("DELETE /results/:bib", delete)
  })
}

data Finish is Json { bib: Bib, finished_at: Moment }

// Other writers wait for a change, so a large field comes in several batches.
type Batch = List<Finish> where it.size <= 1_000, "must have at most 1,000 results"

data NewResults is Json { results: Batch }
data Saved is Json { finishers: Int }

// Adds results, or corrects those of bibs that already have one.
fn save(staff: Staff<Text>, request: Request, new: NewResults) -> Response {
  has_no_repeats = Set.of(new.results.map(finish => finish.bib)).size == new.results.size
  error.check(has_no_repeats, "A bib is listed twice.", code: "repeated_bib")
  room = reserve.room_for(:addition_or_edit)
  database.write(request, room.staff_author(staff), (state, _) => {
    for finish in new.results {
      if not state.finishes.has(finish.bib) { room.check() }
      state.finishes.put(finish.bib, finish.finished_at)
    }

    http.json_of(200, Saved { finishers: state.finishes.size() })
  })
}

fn delete(staff: Staff<Text>, request: Request, bib: Bib) -> Response {
  database.write(request, reserve.room_for(:upkeep).staff_author(staff), (state, _) => {
    if not state.finishes.has(bib) { fail error.not_found() }
    state.finishes.remove(bib)
    http.empty(204)
  })
}

pub fn check_has_result(state: State, bib: Bib) {
  if not state.finishes.has(bib) {
    fail error.conflict("That bib has no result.", code: "no_result")
  }
}
