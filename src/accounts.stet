// Signing up, logging in, leaving, and giving out roles.
import error
import json { Json }
import server/account
import server/http { Anyone, NoLimit, Request, Response, SignedIn, Staff }
import server/members
import server/verbs { Verbs }
import ./reserve
import ./roles { Role }
import ./state { database, State }

pub fn add_routes(edit router: http.Router<Text>) {
  router.write("POST /logout", log_out)
  router.write("PUT /members/:id/role", set_role)

  // These hash a password, so they get a longer time limit.
  router.with(members.slow, group => {
    group.write("POST /join", join)
    group.write("POST /login", log_in)
    group.write("DELETE /me", leave)
  })

  members.on_removed(edit router, database, State.remove_member)
}

// server/members limits the rate of these two itself.
fn join(_: Anyone<NoLimit>, request: Request) -> Response {
  reserve.room_for(:addition).check()
  members.sign_up_by_name(request, database)
}

fn log_in(_: Anyone<NoLimit>, request: Request) -> Response {
  members.log_in_by_name(request, database)
}

fn log_out(caller: SignedIn<Text>, request: Request) -> Response {
  members.log_out(request, caller, database)
}

// Ten minutes after logging in, a member has to send their password to do this.
fn leave(caller: SignedIn<Text>, request: Request) -> Response {
  password = account.password_if_sent(request)
  members.delete_account(request, caller, password, database, password_grace: 600s)
}

data NewRole is Json { role: Role }

// The library lets staff edit only those below them, and give no role above their own.
fn set_role(staff: Staff<Text>, request: Request, id: Str, new: NewRole) -> Response {
  database.write(request, reserve.room_for(:upkeep).staff_author(staff), (_, tx) => {
    _ = error.found(tx.members.get(id))
    members.set_role(edit tx, id, new.role.level, members.as_staff(staff), database)
    http.empty(204)
  })
}
