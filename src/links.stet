// The routes by which a runner makes and revokes links for their friends.
import error
import json { Json }
import server/http { Request, Response, SignedIn }
import server/saved_state { Tx }
import server/verbs { Verbs }
import ./access { as_owner, is_blank_refusal, owns }
import ./bibs { Bib }
import ./reserve
import ./secrets { hash_secret, new_secret }
import ./state { database, Link, State }

pub fn add_routes(edit router: http.Router<Text>) {
  router.write("POST /galleries/:bib/links", create)
  router.read("GET /galleries/:bib/links", list)
  router.write("DELETE /galleries/:bib/links/:id", revoke)
}

type Lifetime = Int where 1 <= it <= 366 * 86_400, "must be from 1 second to 366 days"

data WantedLink is Json { lifetime_seconds: Lifetime }
data NewLink is Json { id: Text, token: Text, expires_at: Moment }

// Only the token's hash is stored, so this is the one time that it's shown.
fn create(caller: SignedIn<Text>, request: Request, bib: Bib, wanted: WantedLink) -> Response {
  room = reserve.room_for(:addition)
  database.write(request, room.author(caller), (state, tx) => {
    claim owns(old state, old tx.user_id, bib)
      or (fails error.Error(refusal) and is_blank_refusal(refusal))

    // The token in the reply opens this gallery for as long as was asked.
    claim if succeeds {
      any http.json_of<NewLink>(_, sent) returned _ {
        state.links.row((bib, sent.id)) == some(Link {
          token: hash_secret(sent.token),
          made_by: tx.user_id,
          expires_at: tx.now + wanted.lifetime_seconds * 1s,
        })
      }
    }

    _ = as_owner(state, tx.user_id, bib)
    if state.opt_outs.has(bib) {
      fail error.conflict("You've opted out, so a link would show nothing.", code: "opted_out")
    }

    room.check()
    remove_expired(edit state, bib, tx.now)
    new = NewLink {
      id: tx.new_id(),
      token: new_secret(),
      expires_at: tx.now + Duration.from_seconds(wanted.lifetime_seconds),
    }

    link = Link { token: hash_secret(new.token), made_by: tx.user_id, expires_at: new.expires_at }
    state.links.insert((bib, new.id), link)
    tx.mark_response_secret()
    http.json_of(201, new)
  })
}

// So that they don't count against the gallery's quota.
fn remove_expired(edit state: State, bib: Bib, now: Moment) {
  claim every key: (Bib, Text) {
    if (old state).links.row(key) is some(link) and now < link.expires_at {
      state.links.row(key) == some(link)
    }
  }

  for (key, link) in state.links.all().under(bib).to_list() {
    if link.has_expired(now) { state.links.remove(key) }
  }
}

data LinkView is Json { id: Text, expires_at: Moment }
data Links is Json { links: List<LinkView> }

fn list(caller: SignedIn<Text>, request: Request, bib: Bib) -> Links {
  now = Clock.now()
  database.read(request, state => {
    claim succeeds == owns(state, caller.id, bib)
    claim if fails error.Error(refusal) { is_blank_refusal(refusal) }

    rows = state.links.all().under(as_owner(state, caller.id, bib).bib).to_list()
    live = rows.filter(((_, link)) => not link.has_expired(now))
    Links { links: live.map(((key, link)) => LinkView { id: key.1, expires_at: link.expires_at }) }
  })
}

fn revoke(caller: SignedIn<Text>, request: Request, bib: Bib, id: Str) -> Response {
  database.write(request, reserve.room_for(:objection).author(caller), (state, tx) => {
    claim succeeds
      == (owns(old state, old tx.user_id, bib) and (old state).links.row((bib, id)) is not none)
    claim if succeeds { state.links.row((bib, id)) is none }
    claim if succeeds { Tx.allow_when_full called }
    claim if fails error.Error(refusal) { is_blank_refusal(refusal) }

    _ = as_owner(state, tx.user_id, bib)
    if not state.links.has((bib, id)) { fail error.not_found() }
    tx.allow_when_full()
    state.links.remove((bib, id))
    http.empty(204)
  })
}
