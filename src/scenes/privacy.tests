// Each test plays a scene with and without something private, and fails if any route tells an
// outsider which it was, even by a count or a refusal.
import server/scenarios { anonymous }
import server/two_worlds
import ./boxes { box_at }
import ./steps {
  add_tags, ask, dispute, hire, issue_code, runner, send_code, share, shoot, sign_up, start_race,
  upload, with_server,
}

with scenarios

test "others can't tell that a gallery has been claimed" {
  set_time_limit(120s)
  two_worlds.run(
    with_server,
    worlds => {
      _ = start_race([("101", 0), ("102", 60)])
      (ann, bo, code) = (sign_up("ann"), runner("bo", "102"), issue_code("101"))
      _ = worlds.secretly(ann, [bo, anonymous()], () => send_code(ann, "101", code))
      expect send_code(bo, "101", "a guess").status() == 403
      worlds.also_get(["/galleries/101/photos", "/galleries/101/links"])
    },
    except: ["POST /galleries/:bib/claim"],
  )  // The test would hand Bo the right code.
}

test "others in a photo can't tell that a runner has disputed it" {
  set_time_limit(120s)
  two_worlds.run(with_server, worlds => {
    olga = start_race([("101", 0), ("102", 0)])
    (ann, bo) = (runner("ann", "101"), runner("bo", "102"))
    (link, id) =
      (share(bo, "102"), shoot(olga, "north", 90, [("101", box_at(20)), ("102", box_at(130))]).id)
    _ = worlds.secretly(ann, [bo, anonymous()], () => dispute(ann, "101", id))
    worlds.also_get(["/galleries/101/photos", "/galleries/102/photos", link])
  })
}

test "a runner and their friends can't tell who else is in a photo" {
  set_time_limit(120s)
  two_worlds.run(with_server, worlds => {
    olga = start_race([("101", 0), ("102", 1), ("103", 2)])
    (ann, bo) = (runner("ann", "101"), runner("bo", "102"))
    (link, id) = (share(ann, "101"), shoot(olga, "north", 90, [("101", box_at(20))]).id)
    _ = worlds.secretly_either(
      bo,
      [ann, anonymous()],
      () => add_tags(olga, id, [("102", box_at(130))]),
      () => add_tags(olga, id, [("103", box_at(130))]),
    )

    for gallery in ["/galleries/101", "/galleries/102", link] {
      worlds.also_get(["{gallery}/photos/{id}/picture"])
    }

    worlds.also_get(["{link}/photos/{id}/square"])
    worlds.also_get(["/galleries/101/photos", "/galleries/102/photos", link])
  })
}

test "others can't tell that a runner has been photographed" {
  set_time_limit(120s)
  two_worlds.run(with_server, worlds => {
    olga = start_race([("101", 0), ("102", 1)])
    (ann, bo) = (runner("ann", "101"), runner("bo", "102"))
    link = share(bo, "102")
    _ = shoot(olga, "north", 90, [("102", box_at(20))])
    uploaded = worlds.secretly(ann, [bo, anonymous()], () => {
      reply = upload(olga, "north", 90)
      _ = add_tags(olga, reply.text_at("id"), [("101", box_at(20))])
      reply
    })

    for gallery in ["/galleries/101", "/galleries/102", link] {
      worlds.also_get(["{gallery}/photos/{uploaded.text_at("id")}/picture"])
    }

    worlds.also_get(["{link}/photos/{uploaded.text_at("id")}/square"])
    worlds.also_get(["/galleries/101/photos", "/galleries/102/photos?limit=1", "{link}?limit=1"])
  })
}

test "other runners and the crew can't tell that a runner is searching" {
  set_time_limit(120s)
  two_worlds.run(with_server, worlds => {
    olga = start_race([("101", 0), ("102", 1)])
    (ann, bo, cy) = (runner("ann", "101"), runner("bo", "102"), hire("cy", "crew"))
    _ = shoot(olga, "north", 90, [("10?", box_at(20))])
    _ = worlds.secretly(ann, [bo, cy], () => ask(ann, "101", "red cap"))
    worlds.also_get(["/galleries/101/search", "/galleries/102/search"])
  })
}
