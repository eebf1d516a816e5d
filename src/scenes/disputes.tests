// What a runner can count on once they have disputed a photo.
import json
import tasks
import server/scenarios { anonymous, kill, start, stored_rows, wait }
import ./boxes { box_at, in_middle, on_left, on_right, whole }
import ./races { Race }
import ./restarts { restart }
import ./steps {
  add_tag, answer, answer_by_id, ask, decide, dispute, gallery, hire, marking, photo_ids,
  post_results, runner, search_id, with_server,
}

with scenarios

test "a disputed photo leaves the gallery, and waits for staff" {
  with_server(() => {
    race = Race([("101", 0), ("102", 1), ("107", 500)])
    di = runner("di", "107")
    shot = race.shoot([("101", box_at(0)), ("102", box_at(50)), ("1?1", box_at(100))])
    expect dispute(di, "107", shot.id).status() == 404
    expect dispute(di, "101", shot.id).status() == 404
    expect dispute(race.ann, "101", shot.id).status() == 204
    expect gallery(race.ann, "101") == [] and gallery(race.bo, "102") == [shot.id]

    for queue in [race.olga.get("/disputes"), race.olga.get("/review")] {
      expect photo_ids(queue) == [shot.id]
      expect queue.json_at("photos.0.tags.0.dispute") == `{"bib":"101","reason":"I wore red"}`
    }

    expect hire("cy", "crew").put(shot.tags[0], marking("10?", box_at(0))).status() == 403
    _ = decide(race.olga, shot.tags[0], "107")
    _ = decide(race.olga, shot.tags[2], none)
    expect gallery(race.ann, "101") == [] and gallery(di, "107") == [shot.id]
    expect photo_ids(race.olga.get("/disputes")) == []

    // Staff can be wrong too.
    expect dispute(di, "107", shot.id).status() == 204
    expect gallery(di, "107") == []
  })
}

test "a disputed photo stays out through a new tag, until staff give the runner one" {
  with_server(() => {
    race = Race([("101", 0)])
    shot = race.shoot([("101", on_left)])
    race.ann_disputes(shot)
    bystander = add_tag(race.olga, shot.id, "*", on_right)
    race.expect_photo_out(shot)
    expect race.verdicts(shot) == ["disputed", "unmatched"]

    expect decide(race.olga, shot.tags[0], none).status() == 204
    kill()
    start([])
    race.expect_photo_out(shot)
    expect race.review_queue() == [shot.id]

    expect decide(race.olga, bystander, "101").status() == 204
    expect race.ann.get("/galleries/101/photos").json_at("photos.0.boxes")
      == "[{json.encode(on_right)}]"
    race.expect_shared(shot, whole)

    race.ann_disputes(shot)
    race.expect_photo_out(shot)
  })
}

test "a disputed photo stays out when the dispute shifts the offset" {
  with_server(() => {
    race = Race([("101", 0), ("902", -3604), ("903", -3604), ("102", 8)], offset: 0s)
    shot = race.shoot([("101", on_left), ("10?", on_right)])
    expect race.offset_ms() == "0"
    expect race.verdicts(shot) == ["matched", "ambiguous"]

    race.ann_disputes(shot)
    expect race.offset_ms() == "4000"
    race.expect_photo_out(shot)
    expect race.verdicts(shot) == ["disputed", "unmatched"]
  })
}

test "a dispute settles no tie, and the photo stays out when the rival's result is removed" {
  with_server(() => {
    race = Race()
    shot = race.shoot([("101", on_left), ("10?", on_right)])
    race.ann_disputes(shot)
    expect race.verdicts(shot) == ["disputed", "ambiguous"] and gallery(race.bo, "102") == []

    expect race.olga.delete("/results/102").status() == 204
    race.expect_photo_out(shot)
    expect race.verdicts(shot) == ["disputed", "unmatched"]
  })
}

test "a dispute outlasts its tag, the runner's result and the gallery's owner, but not the photo" {
  with_server(() => {
    race = Race([("101", 0)])
    shot = race.shoot([("101", on_left)])
    race.ann_disputes(shot)
    expect race.olga.put(shot.tags[0], marking("1?1", on_left)).status() == 204
    expect race.verdicts(shot) == ["unmatched"]
    expect race.olga.delete(shot.tags[0]).status() == 204
    _ = add_tag(race.olga, shot.id, "101", on_left)
    expect race.olga.delete("/results/101").status() == 204
    expect post_results(race.olga, [("101", 1)]).status() == 200
    race.expect_photo_out(shot)

    expect race.ann.delete("/me").status() == 204
    wait(1m)
    expect gallery(runner("di", "101"), "101") == [] and race.verdicts(shot) == ["unmatched"]

    expect stored_rows("disputes").size == 1
    expect race.olga.delete("/photos/{shot.id}").status() == 204
    expect stored_rows("disputes").is_empty()
  })
}

test "the crew and staff see whose disputes stand, even once their tags have gone" {
  with_server(() => {
    race = Race([("101", 0), ("99", 0)])
    shot = race.shoot([("101", on_left), ("1?1", in_middle), ("99", on_right)])
    expect race.disputed_by(shot) == "[]"
    expect dispute(runner("di", "99"), "99", shot.id).status() == 204
    race.ann_disputes(shot)
    both = `["101","99"]`
    expect race.disputed_by(shot) == both

    for tag in shot.tags[..2] { expect race.olga.delete(tag).status() == 204 }
    expect hire("cy", "crew").get("/photos").json_at("photos.1.disputed_by") == both
    for queue in ["/review", "/disputes"] {
      expect race.olga.get(queue).json_at("photos.0.disputed_by") == both
    }

    expect decide(race.olga, shot.tags[2], "101").status() == 204
    expect race.disputed_by(shot) == `["99"]`
  })
}

test "a restart keeps the offset, an opt-out, a dispute without a tag, and a search's id" {
  with_server(() => {
    race = Race([("101", 0), ("102", 0), ("104", -15)], offset: 0s)
    expect runner("di", "104").put("/galleries/104/opt-out", "").status() == 204
    shot = race.shoot([("101", on_left), ("102", in_middle), ("*", on_right)])
    expect dispute(race.bo, "102", shot.id).status() == 204
    expect race.olga.delete(shot.tags[1]).status() == 204
    expect ask(race.bo, "102", "green vest").status() == 204
    search = search_id(race.olga, "102")

    restart(:unchanged)
    expect race.offset_ms() == "0" and race.disputed_by(shot) == `["102"]`
    expect anonymous().get(race.link).int_at("photos.0.width") == 240
    expect answer_by_id(race.olga, "102", search).status() == 204
  })
}

test "a dispute that races a new tag and a decision for someone else keeps the photo out" {
  with_server(() => {
    race = Race([("101", 0), ("202", 60)])
    shot = race.shoot([("101", on_left), ("999", in_middle)])
    _ = simulate(only: [], () => tasks.map_index(3, i => match i {
      0 => race.ann_disputes(shot)
      1 => _ = add_tag(race.olga, shot.id, "*", on_right)
      else => expect decide(race.olga, shot.tags[1], "202").status() == 204
    }))

    race.expect_photo_out(shot)
  })
}

test "a dispute that an older release left waiting counts, whatever becomes of its tag" {
  with_server(() => {
    race = Race([("101", 0), ("202", 60)])
    shot = race.shoot([("101", on_left)])
    race.ann_disputes(shot)
    bystander = add_tag(race.olga, shot.id, "*", on_right)
    restart(:without_dispute_rows)
    race.expect_photo_out(shot)
    expect race.disputed_by(shot) == `["101"]`
    expect race.verdicts(shot) == ["disputed", "unmatched"]

    disputed = shot.tags[0]
    edited = match each(0..4) {
      0 => decide(race.olga, disputed, none)
      1 => decide(race.olga, disputed, "202")
      2 => race.olga.put(disputed, marking("10?", on_left))
      else => race.olga.delete(disputed)
    }

    expect edited.status() == 204
    race.expect_photo_out(shot)
    expect decide(race.olga, bystander, "101").status() == 204
    race.expect_shared(shot, whole)
  })
}

test "a dispute that staff have ended stays ended, though its tag is still waiting" {
  with_server(() => {
    race = Race([("101", 0)])
    shot = race.shoot([("101", on_left), ("999", in_middle)])
    race.ann_disputes(shot)
    _ = add_tag(race.olga, shot.id, "*", on_right)
    upgraded = each("never", "before the decision", "after it")
    if upgraded == "before the decision" { restart(:without_dispute_rows) }
    expect decide(race.olga, shot.tags[1], "101").status() == 204
    if upgraded == "after it" { restart(:without_dispute_rows) }
    expect race.verdicts(shot) == ["disputed", "assigned", "matched"]
    expect race.disputed_by(shot) == "[]"

    expect race.olga.delete(shot.tags[1]).status() == 204
    race.expect_shared(shot, whole)
  })
}

test "a dispute that an older release left waiting outlasts an answer that gives its tag away" {
  with_server(() => {
    race = Race()
    shot = race.shoot([("101", on_left)])
    race.ann_disputes(shot)
    _ = add_tag(race.olga, shot.id, "1?1", on_right)
    restart(:without_dispute_rows)

    expect ask(race.bo, "102", "red cap").status() == 204
    expect answer(race.olga, "102", shot.tags).status() == 204
    race.expect_photo_out(shot)
    expect race.disputed_by(shot) == `["101"]`
  })
}
