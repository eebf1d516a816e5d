// The staff's routes for runners' searches.
import error
import json { Json }
import server/http { Request, Response, Staff }
import server/members { Members }
import server/verbs { Verbs }
import ./access { has_live_owner }
import ./bibs { Bib, Reading }
import ./crops { Rect }
import ./hiding { hidden_boxes, is_hidden }
import ./leads { is_lead, Lead, leads_for, leads_in, Why }
import ./matching { gives_photo }
import ./paging { page_of, Paging }
import ./reserve
import ./review { decide_tag }
import ./state { database, Description, Note, Search, State, Tag }

pub fn add_routes(edit router: http.Router<Text>) {
  router.read("GET /searches", list)
  router.read("GET /searches/:bib/leads", list_leads)

  // Checking 200 crowded photos of a mass finish can take longer than the usual 250 ms.
  router.with(http.Options { cpu: 1s }, group => group.write("POST /searches/:bib/answer", answer))
}

spec fn has_open_search(state: State, members: Members, bib: Bib) -> Bool {
  state.searches.row(bib)?.status is some(:open(_)) and has_live_owner(state, members, bib)
}

spec fn is_open_as(state: State, bib: Bib, search_id: Str) -> Bool {
  state.searches.row(bib)?.status is some(:open(id)) and id == search_id
}

fn is_searching(state: State, members: Members, bib: Bib) -> Bool {
  claim result == has_open_search(state, members, bib)

  // A deleted account's rows are only removed a moment later.
  state.searches.get(bib)?.status is some(:open(_))
    and state.owners.get(bib) is some(id)
    and members.get(id) is not none
}

data OpenSearch is Json { id: Text, bib: Bib, description: Description }

data SearchPage { searches: List<OpenSearch>, next: Text? }
SearchPage is Json { writes_null = true }

fn list(_: Staff<Text>, request: Request, paging: Paging) -> SearchPage {
  members = database.members()
  database.read(request, state => {
    page = state.searches.all_by(it => it.place).page(paging.from, paging.limit, (bib, search) => {
      :open(id) = search.status else return none
      if not is_searching(state, members, bib) { return none }
      some(OpenSearch { id, bib, description: search.description })
    })

    SearchPage { searches: page.items, next: page.next }
  })
}

data LeadView is Json {
  photo: Text,
  tag: Text,
  reading: Reading,
  box: Rect,
  why: Why,
  gap_ms: Int,
  hidden: Bool,
}

fn view(state: State, lead: Lead) -> LeadView {
  claim state.photos.row(lead.photo) is some(photo)
    and result.hidden == is_hidden(state, lead.photo, photo, result.box)

  photo = state.photos.get(lead.photo) else panic("a lead's photo exists")
  tag = state.tags.get((lead.photo, lead.tag)) else panic("a lead's tag exists")
  LeadView {
    photo: lead.photo,
    tag: lead.tag,
    reading: tag.reading,
    box: tag.box,
    why: lead.why,
    gap_ms: lead.gap.ms(),
    hidden: hidden_boxes(state, lead.photo, photo).has(tag.box),
  }
}

data LeadPage { leads: List<LeadView>, next: Text? }
LeadPage is Json { writes_null = true }

fn list_leads(_: Staff<Text>, request: Request, bib: Bib, paging: Paging) -> LeadPage {
  members = database.members()
  database.read(request, state => {
    claim succeeds == has_open_search(state, members, bib)

    if not is_searching(state, members, bib) { fail error.not_found() }
    found = Map.of(leads_for(state, bib), lead => (lead.position(), lead))
    page = page_of(found.keys().sorted(), paging, position => some(view(state, found[position])))
    LeadPage { leads: page.items, next: page.next }
  })
}

data Entry is Json { photo: Text, tag: Text }
type Entries = List<Entry> where it.size <= 200, "must have at most 200 tags"
data Answer is Json { search: Text, tags: Entries, note: Note = "" }

spec fn are_leads(state: State, bib: Bib, entries: [Entry]) -> Bool {
  every entry in entries {
    any lead: Lead {
      is_lead(state, bib, lead) and lead.photo == entry.photo and lead.tag == entry.tag
    }
  }
}

// Whether each of these tags has been given to this runner, and no other tag has changed.
spec fn gives_just(before: State, after: State, bib: Bib, entries: [Entry]) -> Bool {
  every key: (Text, Text) {
    if entries.has(Entry { photo: key.0, tag: key.1 }) {
      before.tags.row(key) is some(tag)
        and after.tags.row(key) == some(Tag { ..tag, ruling: :assigned(bib) })
    } else {
      after.tags.row(key) == before.tags.row(key)
    }
  }
}

spec fn keeps_disputes(before: State, after: State) -> Bool {
  every id: Text, bib: Bib {
    after.dispute_stands(id, bib) == before.dispute_stands(id, bib)
  }
}

// What an answer must never touch. It doesn't use `is_lead`, so that it can't share a mistake.
spec fn overrides_nothing(before: State, after: State, bib: Bib) -> Bool {
  every id: Text, tag_id: Text, anyone: Bib {
    if before.photos.row(id) is some(photo)
        and before.tags.row((id, tag_id)) is some(tag)
        and (gives_photo(before, id, photo, tag, anyone)
          or tag.ruling is :assigned(_) | :rejected
          or before.dispute_stands(id, bib)) {
      after.tags.row((id, tag_id)) == some(tag)
    }
  }
}

fn answer(staff: Staff<Text>, request: Request, bib: Bib, given: Answer) -> Response {
  has_no_repeats = Set.of(given.tags.map(entry => entry.photo)).size == given.tags.size
  room = reserve.room_for(:decision)
  database.write(request, room.staff_author(staff), (state, tx) => {
    claim succeeds
      == (has_open_search(old state, old tx.members, bib)
        and is_open_as(old state, bib, given.search)
        and has_no_repeats
        and are_leads(old state, bib, given.tags)
        and room.is_left)

    claim if succeeds { gives_just(old state, state, bib, given.tags) }
    claim if fails { identical(state, old state) }
    claim overrides_nothing(old state, state, bib) and keeps_disputes(old state, state)

    // A note reaches only the search that it was written for.
    claim identical(state, old state) or is_open_as(old state, bib, given.search)

    claim state.searches.differs_only_at((old state).searches, bib)
    claim if succeeds {
      (old state).searches.row(bib) is some(search)
        and state.searches.row(bib) == some(Search { ..search, status: :answered(given.note) })
    }

    check_search(state, tx.members, bib, given.search)
    error.check(has_no_repeats, "A photo is listed twice.", code: "repeated_photo")
    check_leads(state, bib, given.tags)
    room.check()

    give_tags(edit state, bib, given.tags)
    _ = state.searches.update(bib, search => { search.status = :answered(given.note) })
    http.empty(204)
  })
}

fn check_search(state: State, members: Members, bib: Bib, search_id: Text) {
  if not is_searching(state, members, bib) { fail error.not_found() }
  if state.searches.get(bib)?.status != some(:open(search_id)) {
    fail error.conflict("That search has ended, and another is open.", code: "other_search")
  }
}

fn check_leads(state: State, bib: Bib, entries: [Entry]) {
  claim succeeds == are_leads(state, bib, entries)

  for entry in entries {
    if not leads_in(state, entry.photo, bib).any(lead => lead.tag == entry.tag) {
      fail error.conflict("One of those tags isn't a lead for this runner.", code: "not_a_lead")
    }
  }
}

fn give_tags(edit state: State, bib: Bib, entries: [Entry]) {
  proved require every entry in entries {
    state.tags.row((entry.photo, entry.tag)) is not none
      and state.finishes.row(bib) is not none
      and not state.dispute_stands(entry.photo, bib)
  }

  claim succeeds and gives_just(old state, state, bib, entries) and keeps_disputes(old state, state)

  for done, entry in entries {
    invariant gives_just(old state, state, bib, entries[..done])
    invariant keeps_disputes(old state, state)

    decide_tag(edit state, entry.photo, entry.tag, bib)
  }
}
