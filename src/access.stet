// Who may open a gallery. Handlers get a gallery's photos only through what this module returns.
import error
import server/members { Members }
import ./bibs { Bib }
import ./secrets { SecretHash }
import ./state { State }

// The member who has claimed this bib's gallery.
pub check Owner { pub readonly bib: Bib }

pub spec fn owns(state: State, member_id: Str, bib: Bib) -> Bool {
  state.owners.row(bib) is some(id) and id == member_id
}

// A 404 that's the same whatever is stored, and so gives nothing away.
pub spec fn is_blank_refusal(refusal: error.Error) -> Bool { identical(refusal, error.not_found()) }

// Anyone else gets 404, whether or not the gallery has been claimed.
pub fn as_owner(state: State, member_id: Str, bib: Bib) -> Owner {
  claim succeeds == owns(state, member_id, bib)
  claim if succeeds { result.bib == bib }
  claim if fails error.Error(refusal) { is_blank_refusal(refusal) }

  if error.found(state.owners.get(bib)) != member_id { fail error.not_found() }
  Owner { bib }
}

// Someone who has a working link to this bib's gallery.
pub check Visitor { pub readonly bib: Bib }

// Whether this token is of a link to this gallery that hasn't expired, by its present owner.
pub spec fn opens(state: State, token: SecretHash, now: Moment, bib: Bib) -> Bool {
  any id: Text {
    state.links.row((bib, id)) is some(link)
      and link.token == token
      and now < link.expires_at
      and state.owners.row(bib) == some(link.made_by)
  }
}

pub spec fn has_live_owner(state: State, members: Members, bib: Bib) -> Bool {
  state.owners.row(bib) is some(id) and members.get(id) is not none
}

// Every other token gets the same 404, whether it's unknown, expired or revoked.
pub fn as_visitor(state: State, members: Members, token: SecretHash, now: Moment) -> Visitor {
  claim if succeeds {
    opens(state, token, now, result.bib) and has_live_owner(state, members, result.bib)
  }

  claim every bib: Bib {
    if opens(state, token, now, bib) and has_live_owner(state, members, bib) {
      succeeds and result.bib == bib
    }
  }

  claim if fails error.Error(refusal) { is_blank_refusal(refusal) }

  ((bib, _), link) = error.found(state.links.find(it => it.token, token))
  if link.has_expired(now) or state.owners.get(bib) != some(link.made_by) { fail error.not_found() }

  // A deleted account's rows are only removed a moment later.
  _ = error.found(members.get(link.made_by))
  Visitor { bib }
}
