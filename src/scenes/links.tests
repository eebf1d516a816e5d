// What a link shows, and when it stops working.
import tasks
import server/scenarios { anonymous, count_files_containing, day, kill, start, wait }
import ./boxes { box_at, race_picture }
import ./races { Race }
import ./steps {
  decide, dispute, fetch_picture, issue_code, make_link, marking, organizer, post_results, runner,
  send_code, share, visit, with_server,
}

with scenarios

test "a link shows the gallery to anyone until it expires or is revoked" {
  with_server(() => {
    race = Race([("101", 0), ("102", 60)])
    shot = race.shoot([("101", box_at(20))])
    _ = race.shoot([("102", box_at(20))], 60s)
    for other in [race.bo, race.olga] { expect make_link(other, "101", 60).status() == 404 }
    for seconds in [-1, 0, 366 * 86_400 + 1] {
      expect make_link(race.ann, "101", seconds).status() == 400
    }

    race.revoke_link()
    made = [make_link(race.ann, "101", 3600), make_link(race.ann, "101", 7200)]
    [short, long] = made.map(reply => "/shared/{reply.text_at("token")}") else panic("two links")
    kill()
    start([])
    expect count_files_containing(made[0].text_at("token")) == 0
    wait(59m)
    expect visit(short) == [shot.id]
    expect anonymous().get(short).header("cache-control") == "no-store"

    wait(1m)
    expect anonymous().get(short).status() == 404 and visit(long) == [shot.id]
    live = race.ann.get("/galleries/101/links")
    expect live.int_at("links.size") == 1 and live.text_at("links.0.id") == made[1].text_at("id")

    revocation = "/galleries/101/links/{made[1].text_at("id")}"
    expect race.bo.delete(revocation).status() == 404 and visit(long) == [shot.id]
    expect race.ann.delete(revocation).status() == 204
    expect anonymous().get(long).status() == 404
  })
}

test "a link ends for good with its maker's claim or account" {
  with_server(() => {
    ann = runner("ann", "101")
    first = share(ann, "101")
    _ = organizer().delete("/galleries/101/claim")
    expect anonymous().get(first).status() == 404
    expect send_code(ann, "101", issue_code("101")).status() == 204
    expect anonymous().get(first).status() == 404

    second = share(ann, "101")
    expect ann.delete("/me").status() == 204
    expect anonymous().get(second).status() == 404
  })
}

test "a gallery has at most 100 links, not counting those that have expired" {
  with_server(() => {
    ann = runner("ann", "101")
    for _ in 0..100 { expect make_link(ann, "101", 600).status() == 201 }
    expect make_link(ann, "101", 600).status() == 409
    wait(10m)
    expect make_link(ann, "101", 600).status() == 201
  })
}

test "a link gives only its own gallery's pictures, and only while it works" {
  with_server(() => {
    race = Race([("101", 0), ("102", 1)])
    own = race.shoot([("101", box_at(20))])
    others = [race.shoot([("102", box_at(20))]), race.shoot([("10?", box_at(20))])]
    expect fetch_picture(race.link, own.id).status() == 200
      and fetch_picture("/shared/guess", own.id).status() == 404
    for shot in others { expect fetch_picture(race.link, shot.id).status() == 404 }
    wait(day)
    expect fetch_picture(race.link, own.id).status() == 404
  })
}

test "a correction, a dispute or an opt-out changes every existing link" {
  with_server(() => {
    race = Race([("101", 0), ("102", 1)])
    shot = race.shoot([("101", box_at(20))])
    (of_ann, of_bo) = ([race.link, share(race.ann, "101")], share(race.bo, "102"))
    expect of_ann.all(link => visit(link) == [shot.id]) and visit(of_bo) == []

    _ = race.olga.put(shot.tags[0], marking("102", box_at(20)))
    expect of_ann.all(link => visit(link) == []) and visit(of_bo) == [shot.id]
    _ = dispute(race.bo, "102", shot.id)
    expect visit(of_bo) == []
    _ = decide(race.olga, shot.tags[0], "101")
    expect of_ann.all(link => visit(link) == [shot.id])

    _ = race.ann.put("/galleries/101/opt-out", "")
    expect of_ann.all(link => visit(link) == [])
    expect make_link(race.ann, "101", 60).text_at("error") == "opted_out"
  })
}

test "tags, results and an opt-out that arrive together all reach a link" {
  with_server(() => {
    race = Race([("101", 0), ("102", 60)])
    shot = race.shoot([("101", box_at(20)), ("999", box_at(130))], file: race_picture)
    replies = simulate(only: [], () => tasks.map_index(4, i => match i {
      0 => race.olga.put(shot.tags[1], marking("102", box_at(130)))
      1 => post_results(race.olga, [("102", 1)])
      2 => race.olga.put("/galleries/102/opt-out", "")
      else => anonymous().get(race.link)
    }))

    expect replies.map(reply => reply.status()) == [204, 200, 204, 200]
    expect replies[3].int_at("photos.0.width") is 128 | 200
    expect anonymous().get(race.link).int_at("photos.0.width") == 128
    expect race.olga.get("/cameras").json_at("cameras.0")
      == `{"name":"north","runners":5,"offset_ms":90000}`
  })
}
