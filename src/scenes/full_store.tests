// Once a store is down to its reserve, only an objection may make it any bigger.
import server/scenarios { served_routes, stored_rows }
import ../crops { Rect }
import ./boxes { box_at, in_middle, on_left, on_right, race_picture }
import ./races { Race }
import ./restarts { restart }
import ./steps {
  add_tags, answer_by_id, ask, at, decide, hire, issue_code, join, make_link, marking, search_id,
  send_code, Shot, sign_up, tag_id, with_server,
}

with scenarios

fn stored_bytes() -> Int { stored_rows().sum(row => row.key.size + row.value.size) }

// These are what the reserve is for, or come with a runner's own objection.
const objections: List<Text> = [
  "POST /login",
  "POST /logout",
  "DELETE /me",
  "PUT /galleries/:bib/opt-out",
  "DELETE /galleries/:bib/opt-out",
  "POST /galleries/:bib/photos/:id/dispute",
  "DELETE /galleries/:bib/links/:id",
  "DELETE /galleries/:bib/search",
]

data Attempt { route: Text, path: Text, body: List<u8>, status: Int }

fn attempt(route: Str, values: [Str], body: [u8], status: Int) -> Attempt {
  var path = "", used = 0
  for part in route.split('/').list()[1..] {
    path += if part.starts_with(":") { "/{values[used]}" } else { "/{part}" }
    if part.starts_with(":") { used += 1 }
  }

  Attempt { route, path, body, status }
}

// The library lets staff's changes through, so this has them try every route that writes.
test "nothing but an objection adds to a store that's down to its reserve" {
  with_server(() => {
    race = Race([("101", 0), ("102", 0), ("103", 0)])
    olga = race.olga
    shot = race.shoot([("10?", box_at(0)), ("*", box_at(40))])
    (id, first, second) = (shot.id, tag_id(shot.tags[0]), tag_id(shot.tags[1]))
    (member, code) = (join("cy").text_at("id"), issue_code("104"))
    expect send_code(olga, "103", issue_code("103")).status() == 204
    expect ask(olga, "103", "red cap").status() == 204
    _ = issue_code("105")
    restart(:full)

    result = "\{\"results\":[\{\"bib\":\"102\",\"finished_at\":\"{at(1)}\"}]}"
    attempts = [
      attempt("POST /join", [], `{"name":"di","password":"di password"}`, 507),
      attempt("PUT /members/:id/role", [member], `{"role":"crew"}`, 204),
      attempt("POST /results", [], result.replace("102\"", "105\""), 507),
      attempt("POST /results", [], result, 200),
      attempt("POST /claim-codes", [], `{"bibs":["106"]}`, 507),
      attempt("POST /claim-codes", [], `{"bibs":["105"]}`, 201),
      attempt("POST /galleries/:bib/claim", ["104"], "\{\"code\":\"{code}\"}", 507),
      attempt("POST /galleries/:bib/links", ["103"], `{"lifetime_seconds":60}`, 507),
      attempt("PUT /galleries/:bib/search", ["103"], `{"description":"a red cap"}`, 507),
      attempt("PUT /galleries/:bib/search", ["103"], `{"description":"red hat"}`, 204),
      attempt(
        "POST /searches/:bib/answer",
        ["103"],
        "\{\"search\":\"{search_id(olga, "103")}\",\"tags\":[]}",
        507,
      ),
      Attempt {
        ..attempt("POST /photos", [], race_picture, 507),
        path: "/photos?camera=a&taken_at={at(0)}",
      },
      attempt("POST /photos/:id/tags", [id], "\{\"tags\":[{marking("*", box_at(0))}]}", 507),
      attempt("POST /photos/:id/tags", [id], `{"tags":[]}`, 507),
      attempt("PUT /photos/:id/tags/:tag_id/decision", [id, first], `{"bib":"101"}`, 507),
      attempt("PUT /photos/:id/tags/:tag_id", [id, first], marking("101", box_at(0)), 507),
      attempt("PUT /photos/:id/tags/:tag_id", [id, first], marking("10??", box_at(0)), 507),
      attempt("PUT /photos/:id/tags/:tag_id", [id, first], marking("10?", box_at(170)), 507),
      attempt("PUT /photos/:id/tags/:tag_id", [id, first], marking("1?1", box_at(1)), 204),
      attempt("DELETE /photos/:id/tags/:tag_id", [id, second], "", 204),
      attempt("DELETE /photos/:id", [id], "", 204),
      attempt("DELETE /results/:bib", ["102"], "", 204),
      attempt("DELETE /galleries/:bib/claim", ["103"], "", 204),
    ]

    json_client = olga.with_header("content-type", "application/json")
    var wrong = List<Text>()
    for i, sent in attempts {
      before = stored_bytes()
      client = json_client.with_header("idempotency-key", "key-{i}")
      reply = client.call_with_bytes(sent.route.cut(' ').0, sent.path, sent.body)
      if reply.status() != sent.status or stored_bytes() > before {
        wrong.push("{sent.route} got {reply.status()}, and added {stored_bytes() - before}")
      }
    }

    expect wrong == []
    for (method, path) in served_routes() {
      route = "{method} {path}"
      expect method == "GET" or objections.has(route) or attempts.any(sent => sent.route == route)
    }
  })
}

// Bo has opted out, and Ann has an open search.
fn race_before_it_fills() -> (Race, Shot) {
  race = Race(offset: 0s)
  race.bo_opts_out()
  expect ask(race.ann, "101", "red cap").status() == 204
  (race, race.shoot([("101", on_left), ("*", in_middle), ("*", on_right)]))
}

test "a full store gives a mistake its own answer, and a refused claim uses up no code" {
  with_server(() => {
    (race, shot) = race_before_it_fills()
    (crew, di, code) = (hire("cy", "crew"), sign_up("di"), issue_code("103"))
    restart(:full)

    expect send_code(di, "103", "a guess").status() == 403
    expect add_tags(crew, shot.id, [("*", Rect { ..on_right, right: 321 })]).status() == 400
    expect decide(race.olga, shot.tags[1], "999").status() == 409
    expect answer_by_id(race.olga, "101", "another").status() == 409
    expect make_link(race.bo, "102", 60).status() == 409

    expect send_code(di, "103", code).status() == 507
    expect add_tags(crew, shot.id, [("*", on_left)]).status() == 507
    expect decide(race.olga, shot.tags[1], "101").status() == 507
    expect answer_by_id(race.olga, "101", search_id(race.olga, "101")).status() == 507
    expect make_link(race.ann, "101", 60).status() == 507

    restart(:unchanged)
    expect send_code(di, "103", code).status() == 204
  })
}

test "a full store ignores a removal's idempotency key" {
  with_server(() => {
    (race, shot) = race_before_it_fills()
    for status in [204, 204] {
      expect race.olga.with_header("idempotency-key", "a").delete(shot.tags[1]).status() == status
    }

    restart(:full)
    for status in [204, 404] {
      expect race.olga.with_header("idempotency-key", "b").delete(shot.tags[2]).status() == status
    }
  })
}

test "a full store still repeats its reply to an addition or a decision that it saved earlier" {
  with_server(() => {
    (race, shot) = race_before_it_fills()
    (adder, decider) =
      (race.olga.with_header("idempotency-key", "a"), race.olga.with_header("idempotency-key", "b"))
    added = add_tags(adder, shot.id, [("*", on_left)])
    expect added.status() == 201 and decide(decider, shot.tags[1], none).status() == 204

    restart(:full)
    expect add_tags(adder, shot.id, [("*", on_left)]).body == added.body
    expect decide(decider, shot.tags[1], none).status() == 204
  })
}
