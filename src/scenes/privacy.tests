// Each test plays a scene with and without something private, and fails if any route tells an
// outsider which it was, even by a count or a refusal.
import server/scenarios { anonymous }
import server/two_worlds
import ./boxes { box_at }
import ./races { Race }
import ./steps {
  add_tags, ask, at, dispute, hire, issue_code, send_code, share, sign_up, upload, with_server,
}

with scenarios

test "others can't tell that a gallery has been claimed" {
  set_time_limit(120s)
  two_worlds.run(
    with_server,
    worlds => {
      race = Race([("102", 60), ("103", 0)])
      (cy, code) = (sign_up("cy"), issue_code("103"))
      _ = worlds.secretly(cy, [race.bo, anonymous()], () => send_code(cy, "103", code))
      expect send_code(race.bo, "103", "a guess").status() == 403
      worlds.also_get(["/galleries/103/photos", "/galleries/103/links"])
    },
    except: ["POST /galleries/:bib/claim"],
  )  // The test would hand Bo the right code.
}

test "others in a photo can't tell that a runner has disputed it" {
  set_time_limit(120s)
  two_worlds.run(with_server, worlds => {
    race = Race()
    race.revoke_link()  // The test would hand Bo the link, which rightly shows Ann's gallery.
    (link, id) = (share(race.bo, "102"), race.shoot([("101", box_at(20)), ("102", box_at(130))]).id)
    _ = worlds.secretly(race.ann, [race.bo, anonymous()], () => dispute(race.ann, "101", id))
    worlds.also_get(["/galleries/101/photos", "/galleries/102/photos", link])
  })
}

test "a runner and their friends can't tell who else is in a photo" {
  set_time_limit(120s)
  two_worlds.run(with_server, worlds => {
    race = Race([("101", 0), ("102", 1), ("103", 2)])
    (link, id) = (race.link, race.shoot([("101", box_at(20))]).id)
    _ = worlds.secretly_either(
      race.bo,
      [race.ann, anonymous()],
      () => add_tags(race.olga, id, [("102", box_at(130))]),
      () => add_tags(race.olga, id, [("103", box_at(130))]),
    )

    for gallery in ["/galleries/101", "/galleries/102", link] {
      worlds.also_get(["{gallery}/photos/{id}/picture"])
    }

    worlds.also_get(["{link}/photos/{id}/square"])
    worlds.also_get(["/galleries/101/photos", "/galleries/102/photos", link])
  })
}

test "others can't tell that a runner has been photographed" {
  set_time_limit(120s)
  two_worlds.run(with_server, worlds => {
    race = Race([("101", 0), ("102", 1)])
    race.revoke_link()  // The test would hand Bo the link, which rightly shows Ann's gallery.
    link = share(race.bo, "102")
    _ = race.shoot([("102", box_at(20))])
    uploaded = worlds.secretly(race.ann, [race.bo, anonymous()], () => {
      reply = upload(race.olga, "north", at(0) + race.offset)
      _ = add_tags(race.olga, reply.text_at("id"), [("101", box_at(20))])
      reply
    })

    for gallery in ["/galleries/101", "/galleries/102", link] {
      worlds.also_get(["{gallery}/photos/{uploaded.text_at("id")}/picture"])
    }

    worlds.also_get(["{link}/photos/{uploaded.text_at("id")}/square"])
    worlds.also_get(["/galleries/101/photos", "/galleries/102/photos?limit=1", "{link}?limit=1"])
  })
}

test "other runners and the crew can't tell that a runner is searching" {
  set_time_limit(120s)
  two_worlds.run(with_server, worlds => {
    race = Race([("101", 0), ("102", 1)])
    cy = hire("cy", "crew")
    _ = race.shoot([("10?", box_at(20))])
    _ = worlds.secretly(race.ann, [race.bo, cy], () => ask(race.ann, "101", "red cap"))
    worlds.also_get(["/galleries/101/search", "/galleries/102/search"])
  })
}
