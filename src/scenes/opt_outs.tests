// What a runner can count on once they have opted out.
import json
import server/scenarios { anonymous, kill, start, TestClient, wait }
import ../crops { Rect }
import ../jpeg
import ./boxes { box_at, in_middle, on_left, on_right, race_picture, rect, whole, without_right }
import ./races { Race }
import ./steps {
  add_tag, add_tags, at, decide, dispute, fetch_picture, gallery, marking, offered_crop, photo_ids,
  post_results, runner, share, Shot, upload, visit, with_server,
}

with scenarios

// A crop of the sample picture, at its full height.
fn strip(left: Int, right: Int) -> Text {
  json.object().put("left", left).put("top", 0).put("right", right).put("bottom", 70).finish()
}

test "an opt-out crops the runner out of what others share, or withholds the photo" {
  with_server(() => {
    race = Race([("101", 0), ("102", 1)])
    shot = race.shoot([("101", box_at(20)), ("102", box_at(130))], file: race_picture)
    expect offered_crop(race.ann, "101") == strip(0, 200)

    expect race.ann.put("/galleries/102/opt-out", "").status() == 404
    expect race.bo.put("/galleries/102/opt-out", "").status() == 204
    expect race.bo.get("/galleries").json_at("galleries.0.opted_out") == "true"
    expect offered_crop(race.ann, "101") == strip(0, 128) and offered_crop(race.bo, "102") == "null"

    _ = race.olga.put(shot.tags[1], marking("102", box_at(45)))
    expect offered_crop(race.ann, "101") == "null"
    expect race.ann.get("/galleries/101/photos/{shot.id}/picture").bytes() == race_picture

    for other in [race.ann, race.olga] {
      expect other.delete("/galleries/102/opt-out").status() == 404
    }

    expect race.bo.delete("/galleries/102/opt-out").status() == 204
    expect offered_crop(race.ann, "101") == strip(0, 200)
  })
}

// The sample picture, but red from (130, 10) to (160, 60).
const repainted: [u8] = embed "../samples/race_repainted.jpg"

test "a link's picture holds nothing of a runner who has opted out" {
  with_server(() => {
    race = Race([("101", 0), ("102", 1)])
    [plain, red] = [race_picture, repainted].map(
      file => upload(race.olga, "north", at(0) + race.offset, file).text_at("id")
    ) else panic("two photos")
    for id in [plain, red] {
      _ = add_tags(race.olga, id, [("101", box_at(20)), ("102", box_at(130))])
    }

    expect fetch_picture(race.link, plain).bytes() != fetch_picture(race.link, red).bytes()

    _ = race.olga.put("/galleries/102/opt-out", "")
    cropped = fetch_picture(race.link, plain)
    expect cropped.bytes() == fetch_picture(race.link, red).bytes()
    expect jpeg.parse(cropped.bytes()).frame == Rect { left: 0, top: 0, right: 128, bottom: 70 }
    expect cropped.header("cache-control") == "no-store"
    expect anonymous().get(race.link).int_at("photos.0.width") == 128

    _ = add_tags(race.olga, plain, [("102", box_at(45))])
    expect visit(race.link) == [red] and fetch_picture(race.link, plain).status() == 404
  })
}

test "an opt-out outlasts the runner's account" {
  with_server(() => {
    race = Race([("101", 0), ("102", 1)])
    _ = race.shoot([("101", box_at(20)), ("102", box_at(130))], file: race_picture)
    _ = race.bo.put("/galleries/102/opt-out", "")
    expect race.bo.delete("/me").status() == 204
    wait(1m)
    expect offered_crop(race.ann, "101") == strip(0, 128)
  })
}

test "a box is hidden for as long as it may be someone who opted out" {
  with_server(() => {
    race = Race([("101", 0), ("202", 1), ("203", 2), ("204", 900)])
    for bib in ["202", "204"] {
      expect race.olga.put("/galleries/{bib}/opt-out", "").status() == 204
    }

    other = race.shoot([("101", box_at(20)), ("*", box_at(130))], file: race_picture).tags[1]
    for (reading, right) in [("20?", 128), ("204", 128), ("*3", 200), ("999", 200), ("*", 128)] {
      _ = race.olga.put(other, marking(reading, box_at(130)))
      expect offered_crop(race.ann, "101") == strip(0, right)
    }

    _ = decide(race.olga, other, none)
    expect offered_crop(race.ann, "101") == strip(0, 128)
    _ = decide(race.olga, other, "203")
    expect offered_crop(race.ann, "101") == strip(0, 200)
  })
}

test "a runner who opted out stays hidden when their result is removed" {
  with_server(() => {
    race = Race([("101", 0), ("202", 1), ("203", 2)])
    _ = race.shoot([("101", box_at(20)), ("20?", box_at(130))], file: race_picture)
    expect race.olga.put("/galleries/202/opt-out", "").status() == 204
    expect anonymous().get(race.link).int_at("photos.0.width") == 128

    expect race.olga.delete("/results/202").status() == 204
    expect anonymous().get(race.link).int_at("photos.0.width") == 128
  })
}

test "a runner who opted out isn't taken for someone who is elsewhere in the photo" {
  with_server(() => {
    race = Race([("101", 0), ("102", -61)])
    id = race.shoot([("101", box_at(20)), ("10?", box_at(130))], file: race_picture).id
    expect race.olga.put("/galleries/102/opt-out", "").status() == 204
    expect anonymous().get(race.link).int_at("photos.0.width") == 128

    // Now the clock points to 103, until they're found in another box too.
    _ = post_results(race.olga, [("103", 1)])
    expect anonymous().get(race.link).int_at("photos.0.width") == 200
    _ = add_tags(race.olga, id, [("*3", box_at(60))])
    expect anonymous().get(race.link).int_at("photos.0.width") == 128
  })
}

// Runner 202 has opted out, and finished this long after the photo. Runner 203 finished as it was
// taken. Returns 203's client too.
fn race_with_objector(reading: Str, finished: Duration) -> (Race, Shot, TestClient) {
  race = Race([("101", 0), ("203", 0)])
  shot = race.shoot([("101", on_left), (reading, on_right)])
  result = json.object().put("bib", "202").put("finished_at", at(0) + finished).finish()
  expect race.olga.post("/results", "\{\"results\":[{result}]}").status() == 200
  expect runner("di", "202").put("/galleries/202/opt-out", "").status() == 204
  (race, shot, runner("cy", "203"))
}

test "a partly read bib is hidden if it fits someone who opted out and finished within a minute" {
  with_server(() => {
    (race, shot, cy) = race_with_objector("20?", each(-11s, -60s, 60s))
    race.expect_shared(shot, without_right)
    expect gallery(cy, "203") == [shot.id] and offered_crop(cy, "203") == "null"

    expect decide(race.olga, shot.tags[1], "203").status() == 204
    race.expect_shared(shot, whole)
    expect offered_crop(cy, "203") == json.encode(whole)
  })
}

test "a matched photo that's withheld until staff decide is in no queue" {
  with_server(() => {
    race = Race([("101", 0), ("301", 0), ("311", -30)], offset: 0s)
    cy = runner("cy", "301")
    link = share(cy, "301")
    expect runner("di", "311").put("/galleries/311/opt-out", "").status() == 204
    shot = race.shoot([("3?1", on_left)])
    expect race.verdicts(shot) == ["matched"] and race.review_queue() == []

    withheld = cy.get("/galleries/301/photos")
    expect photo_ids(withheld) == [shot.id]
    for field in ["shared_crop", "shared_square"] {
      expect withheld.json_at("photos.0.{field}") == "null"
    }

    paths = ["picture", "square"].map(kind => "{link}/photos/{shot.id}/{kind}")
    for path in paths { expect anonymous().get(path).status() == 404 }

    expect decide(race.olga, shot.tags[0], "301").status() == 204
    offered = cy.get("/galleries/301/photos")
    expect offered.json_at("photos.0.shared_crop") == json.encode(whole)
    expect offered.json_at("photos.0.shared_square") == json.encode(rect(0, 0, 160, 160))
    for path in paths { expect anonymous().get(path).status() == 200 }
  })
}

test "the clock rules an objector out after a minute, or after 10 seconds if nothing was read" {
  with_server(() => {
    cases: List<(Str, Duration)> = [
      ("20?", -60_001ms),
      ("20?", 60_001ms),
      ("*", -11s),
      ("???", -11s),
    ]
    (reading, finished) = cases[each(0..cases.size)]
    (race, shot, cy) = race_with_objector(reading, finished)
    race.expect_shared(shot, whole)
    if reading == "20?" { expect offered_crop(cy, "203") == json.encode(whole) }
  })
}

// Runner 109 finished long before, so the clock is all that could rule them out.
test "a runner who disputed a photo isn't taken for someone in it who opted out" {
  with_server(() => {
    race = Race([("101", 0), ("202", 0), ("109", -900)])
    shot = race.shoot([("101", on_left), ("202", in_middle)])
    di = runner("di", "202")
    expect race.olga.put("/galleries/109/opt-out", "").status() == 204
    race.ann_disputes(shot)
    third = add_tag(race.olga, shot.id, "10?", on_right)
    expect race.verdicts(shot) == ["disputed", "matched", "unmatched"]
    expect offered_crop(di, "202") == json.encode(without_right)

    // This tag fits both finishers, and each has another box.
    expect race.olga.put(shot.tags[0], marking("1?1", on_left)).status() == 204
    expect race.olga.put(third, marking("?0?", on_right)).status() == 204
    expect race.verdicts(shot) == ["unmatched", "matched", "ambiguous"]
    expect offered_crop(di, "202") == json.encode(without_right)
  })
}

// Runner 104 has opted out, and is on the right. Bo is about to dispute the photo.
fn race_with_three(reading: Str, finish: Int) -> (Race, Shot) {
  race = Race([("101", 0), ("102", 0), ("104", finish)])
  shot = race.shoot([("101", on_left), ("102", in_middle), (reading, on_right)])
  expect runner("di", "104").put("/galleries/104/opt-out", "").status() == 204
  race.expect_shared(shot, without_right)
  (race, shot)
}

test "one runner's dispute doesn't uncover another who opted out" {
  with_server(() => {
    (race, shot) = if each(true, false) {
      race_with_three("*", -15)
    } else {
      race_with_three("10?", -300)
    }

    if each(true, false) {
      expect decide(race.olga, shot.tags[1], "102").status() == 204
    }

    expect dispute(race.bo, "102", shot.id).status() == 204
    race.expect_shared(shot, without_right)
    expect race.verdicts(shot) == ["matched", "disputed", "ambiguous"]
  })
}

test "a runner accounts for no box while their dispute stands, whatever becomes of their tag" {
  with_server(() => {
    (race, shot) = race_with_three("*", -15)
    expect dispute(race.bo, "102", shot.id).status() == 204
    expect decide(race.olga, shot.tags[1], none).status() == 204
    race.expect_shared(shot, without_right)
    expect race.olga.delete(shot.tags[1]).status() == 204
    race.expect_shared(shot, without_right)
    kill()
    start([])
    race.expect_shared(shot, without_right)

    expect decide(race.olga, shot.tags[2], "102").status() == 204
    race.expect_shared(shot, whole)
  })
}
