// Who may open a gallery. Handlers get a gallery's photos only through what this module returns.
import error
import ./bibs { Bib }
import ./state { State }

// The member who has claimed this bib's gallery.
pub check Owner { pub readonly bib: Bib }

// Anyone else gets 404, whether or not the gallery has been claimed.
pub fn as_owner(state: State, member_id: Str, bib: Bib) -> Owner {
  claim succeeds == (state.owners.row(bib) is some(id) and id == member_id)
  claim if succeeds { result.bib == bib }

  if error.found(state.owners.get(bib)) != member_id { fail error.not_found() }
  Owner { bib }
}
