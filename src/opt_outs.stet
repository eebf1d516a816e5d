// The routes by which a runner keeps out of what others share.
import server/http { MaybeStaff, Request, Response, SignedIn }
import server/verbs { Verbs }
import ./access { as_owner }
import ./bibs { Bib }
import ./state { database }

pub fn add_routes(edit router: http.Router<Text>) {
  router.write("PUT /galleries/:bib/opt-out", opt_out)
  router.write("DELETE /galleries/:bib/opt-out", opt_in)
}

// Staff may do this for a runner, who shouldn't need an account to object.
fn opt_out(by: MaybeStaff<Text>, request: Request, bib: Bib) -> Response {
  database.write(request, by.caller, (state, tx) => {
    if by.staff is none { _ = as_owner(state, tx.user_id, bib) }
    tx.allow_when_full()
    if not state.opt_outs.has(bib) { state.opt_outs.insert(bib, tx.now) }
    http.empty(204)
  })
}

fn opt_in(caller: SignedIn<Text>, request: Request, bib: Bib) -> Response {
  database.write(request, caller, (state, tx) => {
    state.opt_outs.remove(as_owner(state, tx.user_id, bib).bib)
    http.empty(204)
  })
}
