// The staff's routes for runners' searches.
import json { Json }
import server/http { Request, Staff }
import server/members { Members }
import server/verbs { Verbs }
import ./access { has_live_owner }
import ./bibs { Bib }
import ./paging { Paging }
import ./state { database, Description, State }

pub fn add_routes(edit router: http.Router<Text>) { router.read("GET /searches", list) }

spec fn has_open_search(state: State, members: Members, bib: Bib) -> Bool {
  state.searches.row(bib)?.status is some(:open(_)) and has_live_owner(state, members, bib)
}

fn is_searching(state: State, members: Members, bib: Bib) -> Bool {
  claim result == has_open_search(state, members, bib)

  // A deleted account's rows are only removed a moment later.
  state.searches.get(bib)?.status is some(:open(_))
    and state.owners.get(bib) is some(id)
    and members.get(id) is not none
}

data OpenSearch is Json { bib: Bib, description: Description }

data SearchPage { searches: List<OpenSearch>, next: Text? }
SearchPage is Json { writes_null = true }

fn list(_: Staff<Text>, request: Request, paging: Paging) -> SearchPage {
  members = database.members()
  database.read(request, state => {
    page = state.searches.all_by(it => it.place).page(paging.from, paging.limit, (bib, search) => {
      if not is_searching(state, members, bib) { return none }
      some(OpenSearch { bib, description: search.description })
    })

    SearchPage { searches: page.items, next: page.next }
  })
}
