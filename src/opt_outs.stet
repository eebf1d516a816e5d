// The routes by which a runner keeps out of what others share.
import error
import server/http { MaybeStaff, Request, Response, SignedIn }
import server/saved_state { Tx }
import server/verbs { Verbs }
import ./access { as_owner, is_blank_refusal, owns }
import ./bibs { Bib }
import ./reserve
import ./state { database }

pub fn add_routes(edit router: http.Router<Text>) {
  router.write("PUT /galleries/:bib/opt-out", opt_out)
  router.write("DELETE /galleries/:bib/opt-out", opt_in)
}

// Staff may do this for a runner, who shouldn't need an account to object.
fn opt_out(by: MaybeStaff<Text>, request: Request, bib: Bib) -> Response {
  database.write(request, reserve.room_for(:objection).author(by.caller), (state, tx) => {
    claim succeeds == (by.staff is not none or owns(old state, old tx.user_id, bib))
    claim if succeeds { state.opt_outs.row(bib) is not none }
    claim if succeeds { Tx.allow_when_full called }
    claim if fails error.Error(refusal) { is_blank_refusal(refusal) }

    if by.staff is none { _ = as_owner(state, tx.user_id, bib) }
    tx.allow_when_full()
    if not state.opt_outs.has(bib) { state.opt_outs.insert(bib, tx.now) }
    http.empty(204)
  })
}

fn opt_in(caller: SignedIn<Text>, request: Request, bib: Bib) -> Response {
  database.write(request, reserve.room_for(:objection).author(caller), (state, tx) => {
    claim succeeds == owns(old state, old tx.user_id, bib)
    claim if succeeds { state.opt_outs.row(bib) is none }
    claim state.opt_outs.differs_only_at((old state).opt_outs, bib)
    claim if fails error.Error(refusal) { is_blank_refusal(refusal) }

    state.opt_outs.remove(as_owner(state, tx.user_id, bib).bib)
    http.empty(204)
  })
}
