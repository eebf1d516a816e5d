// These tests run the real server on a simulated network, disk and clock.
import json
import tasks
import server/scenarios {
  anonymous, count_files_containing, day, kill, read_file_bytes, remove_file, Reply, send_sigterm,
  set_disk_fault, start, stored_rows, TestClient, wait, write_file,
}
import ./crops { Rect }
import ./jpeg
import ./scenes/boxes { box_at, gray_picture, race_picture }
import ./scenes/races { Race }
import ./scenes/steps {
  add_tags, at, decide, dispute, gallery, hire, issue_code, join, log_in, make_link, marking,
  offered_crop, organizer, photo_ids, post_results, runner, send_code, server_settings, set_role,
  share, shoot, sign_up, upload, visit, with_server,
}

with scenarios

test "staff import results, which survive a crash" {
  with_server(() => {
    olga = organizer()
    expect post_results(olga, [("101", 0), ("F2", 5)]).int_at("finishers") == 2
    kill()
    start([])
    expect post_results(olga, [("101", 1), ("103", 9)]).int_at("finishers") == 3
  })
}

test "results are refused from anyone else, or with a bad or repeated bib" {
  with_server(() => {
    expect post_results(anonymous(), [("101", 0)]).status() == 401
    expect post_results(sign_up("ann"), [("101", 0)]).status() == 403

    olga = organizer()
    for bib in ["", "1?1", "f2", "123456789", "101"] {
      expect post_results(olga, [("101", 0), (bib, 1)]).status() == 400
    }

    expect post_results(olga, []).int_at("finishers") == 0
  })
}

test "an old session needs the password to delete the account" {
  with_server(() => {
    ann = sign_up("ann")
    wait(day)
    expect ann.delete("/me").status() == 403
    expect ann.call("DELETE", "/me", `{"password":"ann password"}`).status() == 204
  })
}

test "staff give out roles up to their own, and only the organizer dismisses staff" {
  with_server(() => {
    (sam, cy) = (hire("sam", "staff"), hire("cy", "crew"))
    id = join("ann").text_at("id")
    ann = log_in("ann")
    expect post_results(cy, []).status() == 403
    expect set_role(cy, id, "crew").status() == 403
    expect set_role(sam, id, "organizer").status() == 403
    expect set_role(sam, "nobody", "crew").status() == 404

    expect set_role(sam, id, "staff").status() == 204
    expect post_results(ann, []).status() == 200
    expect set_role(sam, id, "runner").status() == 403
    expect set_role(organizer(), id, "runner").status() == 204
    expect post_results(ann, []).status() == 403
  })
}

test "a gallery is claimed once, with its own latest code" {
  with_server(() => {
    (ann, bo) = (sign_up("ann"), sign_up("bo"))
    (lost, code, other) = (issue_code("101"), issue_code("101"), issue_code("102"))
    for wrong in [lost, other, ""] { expect send_code(ann, "101", wrong).status() == 403 }
    expect send_code(ann, "101", code).status() == 204
    expect send_code(ann, "101", code).status() == 204
    expect send_code(bo, "101", code).status() == 403
    expect ann.get("/galleries").json_at("galleries") == `[{"bib":"101","opted_out":false}]`
    expect bo.get("/galleries").json_at("galleries") == "[]"

    again = organizer().post("/claim-codes", `{"bibs":["101"]}`)
    expect again.body == `{"codes":[],"already_claimed":["101"]}`
  })
}

test "when two members send the same code, only one gets the gallery" {
  with_server(() => {
    (rivals, code) = ([sign_up("ann"), sign_up("bo")], issue_code("101"))
    statuses =
      simulate(only: [], () => tasks.map_index(2, i => send_code(rivals[i], "101", code).status()))
    expect statuses.has(204) and statuses.has(403)
  })
}

test "a gallery can be claimed again once staff take it back or its owner leaves" {
  with_server(() => {
    ann = runner("ann", "101")
    expect organizer().delete("/galleries/101/claim").status() == 204
    expect ann.get("/galleries").json_at("galleries") == "[]"

    expect runner("bo", "101").delete("/me").status() == 204
    wait(1m)
    expect runner("cy", "101").get("/galleries").json_at("galleries")
      == `[{"bib":"101","opted_out":false}]`
  })
}

test "the crew upload a photo and get it back, and staff remove it" {
  with_server(() => {
    (cy, ann) = (hire("cy", "crew"), sign_up("ann"))
    expect upload(ann, "north", at(0)).status() == 403
    id = upload(cy, "north", at(0)).text_at("id")
    kill()
    start([])

    expect cy.get("/photos").int_at("photos.0.width") == 200
    expect cy.get("/photos/{id}").text_at("taken_at") == "2027-02-28T12:00:00.000Z"
    expect cy.get("/photos/{id}/picture").bytes() == race_picture
    for path in ["/photos", "/photos/{id}", "/photos/{id}/picture"] {
      expect ann.get(path).status() == 403
    }

    expect cy.delete("/photos/{id}").status() == 403
    expect organizer().delete("/photos/{id}").status() == 204
    expect cy.get("/photos/{id}/picture").status() == 404
    expect picture_count() == 0
  })
}

// These letters are in the sample picture's Huffman tables.
fn picture_count() -> Int { count_files_containing("CDEFGHIJSTUVWXYZ") }

test "a picture that couldn't be cropped later is refused" {
  with_server(() => {
    olga = organizer()
    expect upload(olga, "north", at(0), "GIF89a").text_at("error") == "not_jpeg"
    expect upload(olga, "north", at(0), race_picture[..3000]).text_at("error") == "damaged_jpeg"
    expect upload(olga, "", at(0)).status() == 400
    expect picture_count() == 0
  })
}

fn upload_once(client: TestClient, i: Int) -> Reply {
  upload(client.with_header("idempotency-key", "key-{i}"), "north", at(i))
}

test "whatever fails, an acknowledged photo keeps its file, and a retry doesn't add it twice" {
  with_server(() => {
    olga = organizer()
    replies = simulate(() => tasks.map_index(2, i => upload_once(olga, i)))
    for reply in replies {
      if reply.end is :status(201) {
        expect olga.get("/photos/{reply.text_at("id")}/picture").bytes() == race_picture
      }
    }

    for i in 0..2 {
      id = upload_once(olga, i).text_at("id")
      expect olga.get("/photos/{id}/picture").bytes() == race_picture
    }

    kill()
    start([])
    expect olga.get("/photos").int_at("photos.size") == 2 and picture_count() == 2
  })
}

test "a start clears away a save that couldn't clean up after itself" {
  with_server(() => {
    olga = organizer()
    _ = simulate(
      replay: "error(Disk.publish, 2, failed(other)), error(Disk.unlink, 1, failed(other))",
      () => upload(olga, "north", at(0)),
    )
    expect picture_count() == 1
    kill()
    start([])
    expect picture_count() == 0
  })
}

test "after a crash during its removal, a photo has a file only if it's still listed" {
  with_server(() => {
    olga = organizer()
    id = upload(olga, "north", at(0)).text_at("id")
    _ = simulate(() => olga.delete("/photos/{id}"))
    kill()
    start([])
    expect picture_count() == olga.get("/photos").int_at("photos.size")
  })
}

test "a photo isn't removed unless its file can be marked" {
  with_server(() => {
    olga = organizer()
    id = upload(olga, "north", at(0)).text_at("id")
    removal =
      simulate(replay: "error(Disk.publish, 1, failed(other))", () => olga.delete("/photos/{id}"))
    expect removal.status() == 503 and olga.get("/photos/{id}/picture").bytes() == race_picture
  })
}

test "an upload or a removal that a full disk refuses changes no picture" {
  with_server(() => {
    olga = organizer()
    without_photo = back_up_store()
    start([])
    id = upload(olga, "north", at(0)).text_at("id")

    set_disk_fault(:full)
    expect upload(olga, "north", at(1)).status() == 507
      and olga.delete("/photos/{id}").status() == 507
    set_disk_fault(:ok)
    expect olga.get("/photos/{id}/picture").bytes() == race_picture
    start_with_store(without_photo)
    expect picture_count() == 1
  })
}

test "the crew add, correct and remove tags" {
  with_server(() => {
    cy = hire("cy", "crew")
    id = upload(cy, "north", at(0)).text_at("id")
    expect add_tags(sign_up("ann"), id, [("101", box_at(0))]).status() == 403
    added = add_tags(cy, id, [("101", box_at(0)), ("1?2", box_at(170))])
    (first, second) = (added.text_at("ids.0"), added.text_at("ids.1"))
    expect cy.put("/photos/{id}/tags/{second}", marking("*02", box_at(100))).status() == 204
    expect cy.delete("/photos/{id}/tags/{first}").status() == 204
    expect cy.put("/photos/{id}/tags/{first}", marking("101", box_at(0))).status() == 404

    photo = cy.get("/photos/{id}")
    expect photo.int_at("tags.size") == 1 and photo.text_at("tags.0.reading") == "*02"
    expect photo.int_at("tags.0.box.left") == 100
    expect organizer().delete("/photos/{id}").status() == 204
  })
}

test "no tag is saved if one is malformed, outside the picture or one too many" {
  with_server(() => {
    olga = organizer()
    id = upload(olga, "north", at(0)).text_at("id")
    expect add_tags(olga, id, [("101", box_at(0)), ("1*2", box_at(0))]).status() == 400
    expect add_tags(olga, id, [("101", box_at(0)), ("102", box_at(171))]).text_at("error")
      == "bad_box"
    expect add_tags(olga, id, List.filled(101, ("*", box_at(0)))).status() == 409
    expect olga.get("/photos/{id}").int_at("tags.size") == 0

    tag_id = add_tags(olga, id, List.filled(100, ("*", box_at(0)))).text_at("ids.99")
    expect olga.put("/photos/{id}/tags/{tag_id}", marking("101", box_at(171))).text_at("error")
      == "bad_box"
  })
}

test "a camera's offset follows its clear tags and the results, and counts each runner once" {
  with_server(() => {
    olga = organizer()
    _ = post_results(olga, [("1", 0), ("2", 100), ("3", 200), ("4", 5000)])

    // a burst of one misread bib
    for _ in 0..4 { _ = shoot(olga, "north", at(300), [("4", box_at(0))]) }
    _ = shoot(olga, "north", at(89), [("1", box_at(0)), ("?", box_at(50)), ("999", box_at(100))])
    _ = shoot(olga, "north", at(190), [("2", box_at(0))])
    _ = shoot(olga, "south", at(-3600), [("1", box_at(0))])
    expect olga.get("/cameras").json_at("cameras")
      == `[{"name":"north","runners":3,"offset_ms":null},{"name":"south","runners":1,"offset_ms":null}]`

    third = shoot(olga, "north", at(292), [("3", box_at(0))])
    expect olga.get("/cameras").int_at("cameras.0.offset_ms") == 89_000
    expect olga.delete("/results/4").status() == 204
    expect olga.get("/cameras").int_at("cameras.0.offset_ms") == 90_000
    _ = post_results(olga, [("2", 99)])
    expect olga.get("/cameras").int_at("cameras.0.offset_ms") == 91_000
    _ = olga.put(third.tags[0], marking("3*", box_at(0)))
    expect olga.get("/cameras").json_at("cameras.0.offset_ms") == "null"
  })
}

test "a gallery has the photos that its bib and finish time fit, by the corrected clock" {
  with_server(() => {
    race = Race([("101", 0), ("102", 60)])
    early = race.shoot([("10?", box_at(0))], -10s)
    late = race.shoot([("*1", box_at(40))], 10s)
    too_late = race.shoot([("101", box_at(0))], 11s)
    _ = race.shoot([("10?", box_at(0))], -11s)
    _ = race.shoot([("2??", box_at(0))])
    _ = shoot(race.olga, "uncalibrated", at(0), [("101", box_at(0))])
    of_bo = race.shoot([("10?", box_at(0))], 60s)

    expect gallery(race.ann, "101") == [early.id, late.id] and gallery(race.bo, "102") == [of_bo.id]
    expect race.ann.get("/galleries/101/photos/{late.id}/picture").bytes() == gray_picture
    for id in [too_late.id, of_bo.id, "none"] {
      expect race.ann.get("/galleries/101/photos/{id}/picture").status() == 404
    }

    first = race.ann.get("/galleries/101/photos?limit=1")
    second = race.ann.get("/galleries/101/photos?limit=1&from={first.text_at("next")}")
    expect photo_ids(first) == [early.id] and photo_ids(second) == [late.id]
    expect second.json_at("next") == "null" and second.int_at("photos.0.boxes.0.left") == 40
  })
}

test "only its owner opens a gallery" {
  with_server(() => {
    race = Race([("101", 0)])
    shot = race.shoot([("101", box_at(0))])
    expect gallery(race.ann, "101") == [shot.id]
    _ = race.olga.delete("/galleries/101/claim")
    for path in ["/galleries/101/photos", "/galleries/101/photos/{shot.id}/picture"] {
      expect anonymous().get(path).status() == 401
      for client in [race.ann, race.olga] { expect client.get(path).status() == 404 }
    }
  })
}

test "a partial bib that fits two runners gives neither the photo until staff decide" {
  with_server(() => {
    race = Race([("101", 0), ("102", 10), ("103", 11)])
    shot = race.shoot([("10?", box_at(0))])
    expect gallery(race.ann, "101") == [] and gallery(race.bo, "102") == []
    expect race.ann.get("/galleries/101/photos/{shot.id}/picture").status() == 404

    queue = race.olga.get("/review")
    expect photo_ids(queue) == [shot.id] and queue.text_at("photos.0.tags.0.verdict") == "ambiguous"
    expect queue.json_at("photos.0.tags.0.bibs") == `["101","102"]`

    expect decide(race.ann, shot.tags[0], "101").status() == 403
    expect decide(race.olga, shot.tags[0], "999").status() == 409
    expect race.olga.put("{shot.tags[0]}/decision", "\{}").status() == 400
    expect decide(race.olga, shot.tags[0], "102").status() == 204
    expect gallery(race.ann, "101") == [] and gallery(race.bo, "102") == [shot.id]
    expect photo_ids(race.olga.get("/review")) == []

    expect decide(race.olga, shot.tags[0], none).status() == 204
    expect gallery(race.bo, "102") == []
  })
}

test "a decision outranks the bib and the clock, until staff change the reading" {
  with_server(() => {
    race = Race([("101", 0)])
    cy = hire("cy", "crew")
    shot = shoot(cy, "uncalibrated", at(5000), [("777", box_at(0))])
    expect decide(cy, shot.tags[0], "101").status() == 403
    _ = decide(race.olga, shot.tags[0], "101")
    expect cy.put(shot.tags[0], marking("778", box_at(0))).text_at("error") == "needs_staff"
    expect cy.delete(shot.tags[0]).status() == 403

    _ = race.olga.put(shot.tags[0], marking("777", box_at(50)))
    expect gallery(race.ann, "101") == [shot.id]
    _ = race.olga.put(shot.tags[0], marking("778", box_at(50)))
    expect gallery(race.ann, "101") == []
  })
}

test "the review queue comes in pages" {
  with_server(() => {
    race = Race([])
    ids = List.filled_by(3, i => race.shoot([("*", box_at(0))], i * 1s).id)
    first = race.olga.get("/review?limit=2")
    second = race.olga.get("/review?limit=2&from={first.text_at("next")}")
    expect photo_ids(first) + photo_ids(second) == ids and second.json_at("next") == "null"
  })
}

test "a disputed photo leaves the gallery, and waits for staff" {
  with_server(() => {
    race = Race([("101", 0), ("102", 1), ("107", 500)])
    di = runner("di", "107")
    shot = race.shoot([("101", box_at(0)), ("102", box_at(50)), ("1?1", box_at(100))])
    expect dispute(di, "107", shot.id).status() == 404
    expect dispute(di, "101", shot.id).status() == 404
    expect dispute(race.ann, "101", shot.id).status() == 204
    expect gallery(race.ann, "101") == [] and gallery(race.bo, "102") == [shot.id]

    for queue in [race.olga.get("/disputes"), race.olga.get("/review")] {
      expect photo_ids(queue) == [shot.id]
      expect queue.json_at("photos.0.tags.0.dispute") == `{"bib":"101","reason":"I wore red"}`
    }

    expect hire("cy", "crew").put(shot.tags[0], marking("10?", box_at(0))).status() == 403
    _ = decide(race.olga, shot.tags[0], "107")
    _ = decide(race.olga, shot.tags[2], none)
    expect gallery(race.ann, "101") == [] and gallery(di, "107") == [shot.id]
    expect photo_ids(race.olga.get("/disputes")) == []

    // Staff can be wrong too.
    expect dispute(di, "107", shot.id).status() == 204
    expect gallery(di, "107") == []
  })
}

// A crop of the sample picture, at its full height.
fn strip(left: Int, right: Int) -> Text {
  json.object().put("left", left).put("top", 0).put("right", right).put("bottom", 70).finish()
}

test "an opt-out crops the runner out of what others share, or withholds the photo" {
  with_server(() => {
    race = Race([("101", 0), ("102", 1)])
    shot = race.shoot([("101", box_at(20)), ("102", box_at(130))], file: race_picture)
    expect offered_crop(race.ann, "101") == strip(0, 200)

    expect race.ann.put("/galleries/102/opt-out", "").status() == 404
    expect race.bo.put("/galleries/102/opt-out", "").status() == 204
    expect race.bo.get("/galleries").json_at("galleries.0.opted_out") == "true"
    expect offered_crop(race.ann, "101") == strip(0, 128) and offered_crop(race.bo, "102") == "null"

    _ = race.olga.put(shot.tags[1], marking("102", box_at(45)))
    expect offered_crop(race.ann, "101") == "null"
    expect race.ann.get("/galleries/101/photos/{shot.id}/picture").bytes() == race_picture

    for other in [race.ann, race.olga] {
      expect other.delete("/galleries/102/opt-out").status() == 404
    }

    expect race.bo.delete("/galleries/102/opt-out").status() == 204
    expect offered_crop(race.ann, "101") == strip(0, 200)
  })
}

test "a box is hidden for as long as it may be someone who opted out" {
  with_server(() => {
    race = Race([("101", 0), ("202", 1), ("203", 2), ("204", 900)])
    for bib in ["202", "204"] {
      expect race.olga.put("/galleries/{bib}/opt-out", "").status() == 204
    }

    other = race.shoot([("101", box_at(20)), ("*", box_at(130))], file: race_picture).tags[1]
    for (reading, right) in [("20?", 128), ("204", 128), ("*3", 200), ("999", 200), ("*", 128)] {
      _ = race.olga.put(other, marking(reading, box_at(130)))
      expect offered_crop(race.ann, "101") == strip(0, right)
    }

    _ = decide(race.olga, other, none)
    expect offered_crop(race.ann, "101") == strip(0, 128)
    _ = decide(race.olga, other, "203")
    expect offered_crop(race.ann, "101") == strip(0, 200)
  })
}

test "a runner who opted out stays hidden when their result is removed" {
  with_server(() => {
    race = Race([("101", 0), ("202", 1), ("203", 2)])
    _ = race.shoot([("101", box_at(20)), ("20?", box_at(130))], file: race_picture)
    expect race.olga.put("/galleries/202/opt-out", "").status() == 204
    expect anonymous().get(race.link).int_at("photos.0.width") == 128

    expect race.olga.delete("/results/202").status() == 204
    expect anonymous().get(race.link).int_at("photos.0.width") == 128
  })
}

test "a runner who opted out isn't taken for someone who is elsewhere in the photo" {
  with_server(() => {
    race = Race([("101", 0), ("102", -61)])
    id = race.shoot([("101", box_at(20)), ("10?", box_at(130))], file: race_picture).id
    expect race.olga.put("/galleries/102/opt-out", "").status() == 204
    expect anonymous().get(race.link).int_at("photos.0.width") == 128

    // Now the clock points to 103, until they're found in another box too.
    _ = post_results(race.olga, [("103", 1)])
    expect anonymous().get(race.link).int_at("photos.0.width") == 200
    _ = add_tags(race.olga, id, [("*3", box_at(60))])
    expect anonymous().get(race.link).int_at("photos.0.width") == 128
  })
}

test "an opt-out outlasts the runner's account" {
  with_server(() => {
    race = Race([("101", 0), ("102", 1)])
    _ = race.shoot([("101", box_at(20)), ("102", box_at(130))], file: race_picture)
    _ = race.bo.put("/galleries/102/opt-out", "")
    expect race.bo.delete("/me").status() == 204
    wait(1m)
    expect offered_crop(race.ann, "101") == strip(0, 128)
  })
}

test "a link shows the gallery to anyone until it expires or is revoked" {
  with_server(() => {
    race = Race([("101", 0), ("102", 60)])
    shot = race.shoot([("101", box_at(20))])
    _ = race.shoot([("102", box_at(20))], 60s)
    for other in [race.bo, race.olga] { expect make_link(other, "101", 60).status() == 404 }
    for seconds in [-1, 0, 366 * 86_400 + 1] {
      expect make_link(race.ann, "101", seconds).status() == 400
    }

    race.revoke_link()
    made = [make_link(race.ann, "101", 3600), make_link(race.ann, "101", 7200)]
    [short, long] = made.map(reply => "/shared/{reply.text_at("token")}") else panic("two links")
    kill()
    start([])
    expect count_files_containing(made[0].text_at("token")) == 0
    wait(59m)
    expect visit(short) == [shot.id]
    expect anonymous().get(short).header("cache-control") == "no-store"

    wait(1m)
    expect anonymous().get(short).status() == 404 and visit(long) == [shot.id]
    live = race.ann.get("/galleries/101/links")
    expect live.int_at("links.size") == 1 and live.text_at("links.0.id") == made[1].text_at("id")

    revocation = "/galleries/101/links/{made[1].text_at("id")}"
    expect race.bo.delete(revocation).status() == 404 and visit(long) == [shot.id]
    expect race.ann.delete(revocation).status() == 204
    expect anonymous().get(long).status() == 404
  })
}

test "a link ends for good with its maker's claim or account" {
  with_server(() => {
    ann = runner("ann", "101")
    first = share(ann, "101")
    _ = organizer().delete("/galleries/101/claim")
    expect anonymous().get(first).status() == 404
    expect send_code(ann, "101", issue_code("101")).status() == 204
    expect anonymous().get(first).status() == 404

    second = share(ann, "101")
    expect ann.delete("/me").status() == 204
    expect anonymous().get(second).status() == 404
  })
}

test "a gallery has at most 100 links, not counting those that have expired" {
  with_server(() => {
    ann = runner("ann", "101")
    for _ in 0..100 { expect make_link(ann, "101", 600).status() == 201 }
    expect make_link(ann, "101", 600).status() == 409
    wait(10m)
    expect make_link(ann, "101", 600).status() == 201
  })
}

test "a correction, a dispute or an opt-out changes every existing link" {
  with_server(() => {
    race = Race([("101", 0), ("102", 1)])
    shot = race.shoot([("101", box_at(20))])
    (of_ann, of_bo) = ([race.link, share(race.ann, "101")], share(race.bo, "102"))
    expect of_ann.all(link => visit(link) == [shot.id]) and visit(of_bo) == []

    _ = race.olga.put(shot.tags[0], marking("102", box_at(20)))
    expect of_ann.all(link => visit(link) == []) and visit(of_bo) == [shot.id]
    _ = dispute(race.bo, "102", shot.id)
    expect visit(of_bo) == []
    _ = decide(race.olga, shot.tags[0], "101")
    expect of_ann.all(link => visit(link) == [shot.id])

    _ = race.ann.put("/galleries/101/opt-out", "")
    expect of_ann.all(link => visit(link) == [])
    expect make_link(race.ann, "101", 60).text_at("error") == "opted_out"
  })
}

// The sample picture, but red from (130, 10) to (160, 60).
const repainted: [u8] = embed "samples/race_repainted.jpg"

fn fetch(link: Str, id: Str) -> Reply { anonymous().get("{link}/photos/{id}/picture") }

test "a link's picture holds nothing of a runner who has opted out" {
  with_server(() => {
    race = Race([("101", 0), ("102", 1)])
    [plain, red] = [race_picture, repainted].map(
      file => upload(race.olga, "north", at(0) + race.offset, file).text_at("id")
    ) else panic("two photos")
    for id in [plain, red] {
      _ = add_tags(race.olga, id, [("101", box_at(20)), ("102", box_at(130))])
    }

    expect fetch(race.link, plain).bytes() != fetch(race.link, red).bytes()

    _ = race.olga.put("/galleries/102/opt-out", "")
    cropped = fetch(race.link, plain)
    expect cropped.bytes() == fetch(race.link, red).bytes()
    expect jpeg.parse(cropped.bytes()).frame == Rect { left: 0, top: 0, right: 128, bottom: 70 }
    expect cropped.header("cache-control") == "no-store"
    expect anonymous().get(race.link).int_at("photos.0.width") == 128

    _ = add_tags(race.olga, plain, [("102", box_at(45))])
    expect visit(race.link) == [red] and fetch(race.link, plain).status() == 404
  })
}

test "a link gives only its own gallery's pictures, and only while it works" {
  with_server(() => {
    race = Race([("101", 0), ("102", 1)])
    own = race.shoot([("101", box_at(20))])
    others = [race.shoot([("102", box_at(20))]), race.shoot([("10?", box_at(20))])]
    expect fetch(race.link, own.id).status() == 200
      and fetch("/shared/guess", own.id).status() == 404
    for shot in others { expect fetch(race.link, shot.id).status() == 404 }
    wait(day)
    expect fetch(race.link, own.id).status() == 404
  })
}

// None of these orders removes the file just before it's opened. pictures.tests has that case.
test "a picture that's removed during a visit is sent whole or not found" {
  with_server(() => {
    race = Race([("101", 0)])
    id = race.shoot([("101", box_at(20))]).id
    whole = fetch(race.link, id).bytes()
    replies = simulate(only: [], () => {
      tasks.map_index(2, i => if i == 0 {
        race.olga.delete("/photos/{id}")
      } else {
        fetch(race.link, id)
      })
    })

    expect replies[0].status() == 204
    expect replies[1].status() == 404 or replies[1].bytes() == whole
  })
}

// The last whole second that a Moment can hold. A later time is clamped to just after it.
const end_of_time = "+020237-04-25T10:45:03Z"

test "a photo from an hour after the last possible finish matches nobody" {
  with_server(() => {
    olga = organizer()
    for bib in ["P1", "P2", "P3", "101"] {
      result = json.object().put("bib", bib).put("finished_at", end_of_time).finish()
      expect olga.post("/results", "\{\"results\":[{result}]}").status() == 200
    }

    ann = runner("ann", "101")
    in_time = shoot(olga, "north", at(0), [
      ("P1", box_at(0)),
      ("P2", box_at(40)),
      ("P3", box_at(80)),
      ("1*", box_at(120)),
    ])
    late = shoot(olga, "north", at(3600), [("1*", box_at(0))])
    expect gallery(ann, "101") == [in_time.id]
    expect ann.get("/galleries/101/photos/{late.id}/picture").status() == 404
  })
}

// The path of the newest photo's file.
fn newest_file() -> Text {
  row = stored_rows("photos").last() else panic("there's a photo")
  "data/pictures/{json.parse(row.value).at("file").text()}"
}

test "a picture that's removed while its file is being read is sent whole" {
  with_server(() => {
    race = Race([("101", 0)])
    id = race.shoot([("101", box_at(20))]).id
    (client, prefix) =
      [(anonymous(), race.link), (race.ann, "/galleries/101"), (race.olga, "")][each(0..3)]

    path = "{prefix}/photos/{id}/picture"
    whole = client.get(path).bytes()

    // The download is held at the file until the photo has gone. The scene fails if it never gets
    // that far. It blocks one of the server's cores, and the removal comes to another.
    set_disk_fault(:stalled(newest_file()))
    replies = tasks.map_index(2, i => {
      if i == 0 { return client.get(path) }
      wait(1s)
      removal = race.olga.delete("/photos/{id}")
      set_disk_fault(:ok)
      removal
    })

    expect replies.map(reply => reply.status()) == [200, 204]
    expect replies[0].bytes() == whole and client.get(path).status() == 404
  })
}

test "a file that's lost while its photo is still listed is the server's fault" {
  with_server(() => {
    race = Race([("101", 0)])
    id = race.shoot([("101", box_at(20))]).id
    remove_file(newest_file())
    expect fetch(race.link, id).status() == 503 and visit(race.link) == [id]
    expect race.olga.delete("/photos/{id}").status() == 204 and visit(race.link) == []
  })
}

test "a start with an empty store leaves the folder of pictures alone" {
  path = "data/pictures/{each("0123456789abcdef0123456789abcdef.jpg", "lost+found/12")}"
  scenarios.run(main, settings: server_settings, files: [(path, race_picture)], () => {
    expect anonymous().get("/healthz").status() == 200
    expect read_file_bytes(path) == race_picture
  })
}

const store_files: List<Text> = ["0", "1", "end", "repeats"].map(name => "data/state.{name}")

// Stops the server, and returns the contents of `store_files`.
fn back_up_store() -> List<List<u8>?> {
  send_sigterm()
  store_files.map(path => read_file_bytes(path))
}

fn start_with_store(backup: [List<u8>?]) {
  send_sigterm()
  for i, path in store_files {
    if backup[i] is some(contents) { write_file(path, contents) } else { remove_file(path) }
  }

  start([])
}

type PictureStep = upload | repeat_upload | remove | back_up
type PictureSteps = List<PictureStep> where it.size <= 8

test "no start loses a picture, whichever backup of the store it's given" (steps: PictureSteps) {
  set_time_limit(120s)
  with_server(() => {
    olga = organizer()
    var ids = List<Text>(), backups = List<(List<Text>, List<List<u8>?>)>()
    for i, step in [PictureStep.back_up] + steps + [PictureStep.back_up] {
      match step {
        :upload => ids.push(upload(olga, "north", at(i)).text_at("id"))
        :repeat_upload => for _ in 0..2 { ids.push_unique(upload_once(olga, i).text_at("id")) }
        :remove => expect olga.delete("/photos/{ids.pop() else continue}").status() == 204
        :back_up => {
          backups.push((ids, back_up_store()))
          start([])
        }
      }
    }

    for (listed, backup) in backups {
      start_with_store(backup)
      expect photo_ids(olga.get("/photos")) == listed and picture_count() == ids.size
    }

    for id in ids {
      expect olga.get("/photos/{id}/picture").bytes() == race_picture
    }
  })
}

test "tags, results and an opt-out that arrive together all reach a link" {
  with_server(() => {
    race = Race([("101", 0), ("102", 60)])
    shot = race.shoot([("101", box_at(20)), ("999", box_at(130))], file: race_picture)
    replies = simulate(only: [], () => tasks.map_index(4, i => match i {
      0 => race.olga.put(shot.tags[1], marking("102", box_at(130)))
      1 => post_results(race.olga, [("102", 1)])
      2 => race.olga.put("/galleries/102/opt-out", "")
      else => anonymous().get(race.link)
    }))

    expect replies.map(reply => reply.status()) == [204, 200, 204, 200]
    expect replies[3].int_at("photos.0.width") is 128 | 200
    expect anonymous().get(race.link).int_at("photos.0.width") == 128
    expect race.olga.get("/cameras").json_at("cameras.0")
      == `{"name":"north","runners":5,"offset_ms":90000}`
  })
}
