// Which runner a tag gives its photo to, and the tags that wait for staff.
import json
import server/scenarios
import ./boxes { box_at, gray_picture, on_left }
import ./races { Race }
import ./steps {
  at, decide, gallery, hire, marking, organizer, photo_ids, runner, shoot, upload, with_server,
}

with scenarios

test "a gallery has the photos that its bib and finish time fit, by the corrected clock" {
  with_server(() => {
    race = Race([("101", 0), ("102", 60)])
    early = race.shoot([("10?", box_at(0))], -10s)
    late = race.shoot([("*1", box_at(40))], 10s)
    too_late = race.shoot([("101", box_at(0))], 11s)
    _ = race.shoot([("10?", box_at(0))], -11s)
    _ = race.shoot([("2??", box_at(0))])
    _ = shoot(race.olga, "uncalibrated", at(0), [("101", box_at(0))])
    of_bo = race.shoot([("10?", box_at(0))], 60s)

    expect gallery(race.ann, "101") == [early.id, late.id] and gallery(race.bo, "102") == [of_bo.id]
    expect race.ann.get("/galleries/101/photos/{late.id}/picture").bytes() == gray_picture
    for id in [too_late.id, of_bo.id, "none"] {
      expect race.ann.get("/galleries/101/photos/{id}/picture").status() == 404
    }

    first = race.ann.get("/galleries/101/photos?limit=1")
    second = race.ann.get("/galleries/101/photos?limit=1&from={first.text_at("next")}")
    expect photo_ids(first) == [early.id] and photo_ids(second) == [late.id]
    expect second.json_at("next") == "null" and second.int_at("photos.0.boxes.0.left") == 40
  })
}

// The last whole second that a Moment can hold. A later time is clamped to just after it.
const end_of_time = "+020237-04-25T10:45:03Z"

test "a photo from an hour after the last possible finish matches nobody" {
  with_server(() => {
    olga = organizer()
    for bib in ["P1", "P2", "P3", "101"] {
      result = json.object().put("bib", bib).put("finished_at", end_of_time).finish()
      expect olga.post("/results", "\{\"results\":[{result}]}").status() == 200
    }

    ann = runner("ann", "101")
    in_time = shoot(olga, "north", at(0), [
      ("P1", box_at(0)),
      ("P2", box_at(40)),
      ("P3", box_at(80)),
      ("1*", box_at(120)),
    ])
    late = shoot(olga, "north", at(3600), [("1*", box_at(0))])
    expect gallery(ann, "101") == [in_time.id]
    expect ann.get("/galleries/101/photos/{late.id}/picture").status() == 404
  })
}

test "a partial bib that fits two runners gives neither the photo until staff decide" {
  with_server(() => {
    race = Race([("101", 0), ("102", 10), ("103", 11)])
    shot = race.shoot([("10?", box_at(0))])
    expect gallery(race.ann, "101") == [] and gallery(race.bo, "102") == []
    expect race.ann.get("/galleries/101/photos/{shot.id}/picture").status() == 404

    queue = race.olga.get("/review")
    expect photo_ids(queue) == [shot.id] and queue.text_at("photos.0.tags.0.verdict") == "ambiguous"
    expect queue.json_at("photos.0.tags.0.bibs") == `["101","102"]`

    expect decide(race.ann, shot.tags[0], "101").status() == 403
    expect decide(race.olga, shot.tags[0], "999").status() == 409
    expect race.olga.put("{shot.tags[0]}/decision", "\{}").status() == 400
    expect decide(race.olga, shot.tags[0], "102").status() == 204
    expect gallery(race.ann, "101") == [] and gallery(race.bo, "102") == [shot.id]
    expect race.review_queue() == []

    expect decide(race.olga, shot.tags[0], none).status() == 204
    expect gallery(race.bo, "102") == []
  })
}

test "a decision outranks the bib and the clock, until staff change the reading" {
  with_server(() => {
    race = Race([("101", 0)])
    cy = hire("cy", "crew")
    shot = shoot(cy, "uncalibrated", at(5000), [("777", box_at(0))])
    expect decide(cy, shot.tags[0], "101").status() == 403
    _ = decide(race.olga, shot.tags[0], "101")
    expect cy.put(shot.tags[0], marking("778", box_at(0))).text_at("error") == "needs_staff"
    expect cy.delete(shot.tags[0]).status() == 403

    _ = race.olga.put(shot.tags[0], marking("777", box_at(50)))
    expect gallery(race.ann, "101") == [shot.id]
    _ = race.olga.put(shot.tags[0], marking("778", box_at(50)))
    expect gallery(race.ann, "101") == []
  })
}

test "the review queue comes in pages" {
  with_server(() => {
    race = Race([])
    ids = List.filled_by(3, i => race.shoot([("*", box_at(0))], i * 1s).id)
    first = race.olga.get("/review?limit=2")
    second = race.olga.get("/review?limit=2&from={first.text_at("next")}")
    expect photo_ids(first) + photo_ids(second) == ids and second.json_at("next") == "null"
  })
}

test "a page of the review queue looks at 1,000 photos, so it can be empty and have a next" {
  set_time_limit(120s)
  with_server(() => {
    race = Race([("101", 0)], offset: 0s)
    for _ in 0..999 {
      expect upload(race.olga, "north", at(0), gray_picture).status() == 201
    }

    last = race.shoot([("999", on_left)])
    first = race.olga.get("/review")
    second = race.olga.get("/review?from={first.text_at("next")}")
    expect photo_ids(first) == [] and photo_ids(second) == [last.id]
    expect second.json_at("next") == "null"
  })
}
