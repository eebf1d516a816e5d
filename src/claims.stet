// The routes by which a runner comes to own a gallery. Bibs and finish times are public, so that
// takes a code, which staff hand to the runner.
import error
import json { Json }
import server/http { Request, Response, SignedIn, Staff }
import server/verbs { Verbs }
import ./access { owns }
import ./bibs { Bib }
import ./reserve
import ./secrets { hash_secret, new_secret }
import ./state { database }

pub fn add_routes(edit router: http.Router<Text>) {
  router.write("POST /claim-codes", issue_codes)
  router.read("GET /galleries", list)
  router.write("DELETE /galleries/:bib/claim", release)
  router.with(http.Options { sensitive: true }, group => {
    group.write("POST /galleries/:bib/claim", claim_gallery)
  })
}

type Bibs = List<Bib> where it.size <= 1_000, "must have at most 1,000 bibs"

data WantedCodes is Json { bibs: Bibs }
data Code is Json { bib: Bib, code: Text }
data IssuedCodes is Json { codes: List<Code>, already_claimed: List<Bib> }

// A new code replaces a bib's earlier one, as when that was lost.
fn issue_codes(staff: Staff<Text>, request: Request, wanted: WantedCodes) -> Response {
  room = reserve.room_for(:addition_or_edit)
  database.write(request, room.staff_author(staff), (state, tx) => {
    var issued = IssuedCodes { codes: [], already_claimed: [] }
    for bib in Set.of(wanted.bibs) {
      if state.owners.has(bib) {
        issued.already_claimed.push(bib)
      } else {
        if not state.codes.has(bib) { room.check() }
        code = new_secret()
        state.codes.put(bib, hash_secret(code))
        issued.codes.push(Code { bib, code })
      }
    }

    tx.mark_response_secret()
    http.json_of(201, issued)
  })
}

data GivenCode is Json { code: Text }

fn claim_gallery(caller: SignedIn<Text>, request: Request, bib: Bib, given: GivenCode) -> Response {
  room = reserve.room_for(:addition_or_edit)
  database.write(request, room.author(caller), (state, tx) => {
    claim succeeds
      == (owns(old state, old tx.user_id, bib)
        or ((old state).is_code_for(bib, given.code) and room.is_left))
    claim if succeeds { owns(state, tx.user_id, bib) }
    claim if fails error.Error(refusal) {
      identical(refusal, bad_code()) or (old state).is_code_for(bib, given.code)
    }

    // The first reply may have been lost.
    if state.owners.get(bib) == some(tx.user_id) { return http.empty(204) }

    if not state.claim_with_code(tx.user_id, bib, given.code) { fail bad_code() }
    room.check()  // A wrong code gets its own answer first. A refusal undoes the claim.
    http.empty(204)
  })
}

// It doesn't say whether the gallery has been claimed, or has a code.
fn bad_code() -> error.Error {
  error.forbidden("That isn't this bib's code, or it has been used.", code: "bad_code")
}

data Gallery is Json { bib: Bib, opted_out: Bool }
data Galleries is Json { galleries: List<Gallery> }

fn list(caller: SignedIn<Text>, request: Request) -> Galleries {
  database.read(request, state => {
    bibs = state.bibs_of(caller.id)
    Galleries { galleries: bibs.map(bib => Gallery { bib, opted_out: state.opt_outs.has(bib) }) }
  })
}

// Takes a gallery back, as when its code reached the wrong person.
fn release(staff: Staff<Text>, request: Request, bib: Bib) -> Response {
  database.write(request, reserve.room_for(:upkeep).staff_author(staff), (state, _) => {
    claim succeeds == ((old state).owners.row(bib) is not none)
    claim state.owners.row(bib) is none
    claim state.owners.differs_only_at((old state).owners, bib)

    if not state.owners.has(bib) { fail error.not_found() }
    state.end_claim(bib)
    http.empty(204)
  })
}
