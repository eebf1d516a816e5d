// These tests find each route by themselves, and try it as people who shouldn't get anywhere.
import server/access_test { Customer }
import server/request_search
import server/scenarios { anonymous }
import ./boxes { box_at, race_picture }
import ./races { Race, usual_offset }
import ./steps {
  add_tags, answer, ask, at, hire, log_in, organizer, post_results, runner, share, shoot, upload,
  with_server,
}

with scenarios

fn with_set_up(scene: fn()) {
  with_server(() => {
    _ = Race()
    scene()
  })
}

// A leak is recognized by its owner's name. That goes in a color profile, since a crop drops every
// other kind of text.
fn with_name(file: [u8], name: Str) -> List<u8> {
  profile = "ICC_PROFILE {name} "
  var out: List<u8> = [0xff, 0xd8, 0xff, 0xe2]
  out.put_be16(u16(profile.size + 2))
  concat([out, profile, file[2..]])
}

// A customer is a runner who has a photo, a link and a search.
fn set_up_customer(name: Str) -> Customer {
  (bib, finish) = if name == access_test.names[0] { ("10111", 0) } else { ("20222", 60) }
  olga = organizer()
  _ = post_results(olga, [(bib, finish)])
  owner = runner(name, bib)
  (crew, spare) = (hire("crew{bib}", "crew"), log_in(name))
  id = upload(olga, "north", at(finish) + usual_offset, with_name(race_picture, name)).text_at("id")
  _ = add_tags(olga, id, [(bib, box_at(20))])
  link = share(owner, bib)
  for kind in ["picture", "square"] {
    sent = anonymous().get("{link}/photos/{id}/{kind}")
    expect sent.status() == 200 and sent.bytes().contains(name)
  }

  expect owner.get("/galleries/{bib}/photos/{id}/picture").status() == 200
  for method in ["PUT", "DELETE"] {
    expect owner.call(method, "/galleries/{bib}/opt-out", "").status() == 204
  }

  // These are too late to match, so they're leads. Staff give two, and the third is left.
  late = List.filled_by(3, _ => {
    shoot(olga, "north", at(finish + 20) + usual_offset, [(bib, box_at(20))])
  })

  expect ask(owner, bib, "red cap").status() == 204
  expect answer(olga, bib, late[0].tags + late[1].tags).status() == 204
  expect ask(owner, bib, "{name} wore red").status() == 204

  Customer {
    people: [owner],
    staff: [olga, crew],
    staff_only: [
      "/results/*",
      "/claim-codes",
      "/photos/*",
      "/cameras",
      "/review",
      "/disputes",
      "/searches/*",
      "/members/*",
      "DELETE /galleries/:bib/claim",
    ],
    refused: [
      (crew, "/results/*"),
      (crew, "/claim-codes"),
      (crew, "/review"),
      (crew, "/disputes"),
      (crew, "/searches/*"),
      (crew, "/members/*"),
      (crew, "/photos/:id/tags/:tag_id/decision"),
      (crew, "DELETE /photos/:id"),
      (crew, "/galleries/:bib/*"),
    ],
    leavers: [(spare, spare.new_request("POST", "/logout", ""))],
  }
}

test "each route keeps runners apart" {
  set_time_limit(5m)
  access_test.run(with_set_up, set_up_customer, [
    :shared_input("GET /shared/*", "token"),  // A link works for whoever has it,
    :outlives_removal("GET /shared/*"),       // even once its maker has logged out.
  ])
}

test "no sequence of requests breaks a rule" (seed: request_search.Seed) {
  set_time_limit(120s)
  request_search.run(with_set_up, seed, set_up_customer)
}
