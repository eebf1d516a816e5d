// The staff's routes for runners' searches.
import error
import json { Json }
import server/http { Request, Staff }
import server/members { Members }
import server/verbs { Verbs }
import ./access { has_live_owner }
import ./bibs { Bib, Reading }
import ./crops { Rect }
import ./leads { is_lead, Lead, leads_for, Why }
import ./paging { page_of, Paging }
import ./sharing { hidden_boxes, is_hidden }
import ./state { database, Description, State }

pub fn add_routes(edit router: http.Router<Text>) {
  router.read("GET /searches", list)
  router.read("GET /searches/:bib/leads", list_leads)
}

spec fn has_open_search(state: State, members: Members, bib: Bib) -> Bool {
  state.searches.row(bib)?.status is some(:open(_)) and has_live_owner(state, members, bib)
}

fn is_searching(state: State, members: Members, bib: Bib) -> Bool {
  claim result == has_open_search(state, members, bib)

  // A deleted account's rows are only removed a moment later.
  state.searches.get(bib)?.status is some(:open(_))
    and state.owners.get(bib) is some(id)
    and members.get(id) is not none
}

data OpenSearch is Json { bib: Bib, description: Description }

data SearchPage { searches: List<OpenSearch>, next: Text? }
SearchPage is Json { writes_null = true }

fn list(_: Staff<Text>, request: Request, paging: Paging) -> SearchPage {
  members = database.members()
  database.read(request, state => {
    page = state.searches.all_by(it => it.place).page(paging.from, paging.limit, (bib, search) => {
      if not is_searching(state, members, bib) { return none }
      some(OpenSearch { bib, description: search.description })
    })

    SearchPage { searches: page.items, next: page.next }
  })
}

data LeadView is Json {
  photo: Text,
  tag: Text,
  reading: Reading,
  box: Rect,
  why: Why,
  gap_ms: Int,
  hidden: Bool,
}

fn view(state: State, lead: Lead) -> LeadView {
  claim state.photos.row(lead.photo) is some(photo)
    and result.hidden == is_hidden(state, lead.photo, photo, result.box)

  photo = state.photos.get(lead.photo) else panic("a lead's photo exists")
  tag = state.tags.get((lead.photo, lead.tag)) else panic("a lead's tag exists")
  LeadView {
    photo: lead.photo,
    tag: lead.tag,
    reading: tag.reading,
    box: tag.box,
    why: lead.why,
    gap_ms: lead.gap.ms(),
    hidden: hidden_boxes(state, lead.photo, photo).has(tag.box),
  }
}

data LeadPage { leads: List<LeadView>, next: Text? }
LeadPage is Json { writes_null = true }

fn list_leads(_: Staff<Text>, request: Request, bib: Bib, paging: Paging) -> LeadPage {
  members = database.members()
  database.read(request, state => {
    claim succeeds == has_open_search(state, members, bib)

    if not is_searching(state, members, bib) { fail error.not_found() }
    found = Map.of(leads_for(state, bib), lead => (lead.position(), lead))
    page = page_of(found.keys().sorted(), paging, position => some(view(state, found[position])))
    LeadPage { leads: page.photos, next: page.next }
  })
}
