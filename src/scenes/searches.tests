// A runner asks staff to find their missing photos, and staff answer.
import json
import tasks
import server/scenarios { anonymous, kill, Reply, start, stored_rows, TestClient, wait }
import ../crops { Rect }
import ./boxes { box_at, in_middle, on_left, on_right }
import ./races { Race }
import ./steps {
  answer, answer_by_id, ask, at, decide, gallery, hire, issue_code, read_list, runner, search_id,
  send_code, shoot, Shot, tag_id, visit, with_server,
}

with scenarios

fn Race.ann_asks(self) { expect ask(@ann, "101", "red cap").status() == 204 }
fn Race.bo_asks(self) { expect ask(@bo, "102", "green vest").status() == 204 }

fn search_of(client: TestClient, bib: Str) -> Reply { client.get("/galleries/{bib}/search") }

test "a runner opens, rewords and removes their search" {
  with_server(() => {
    race = Race()
    race.ann_asks()
    expect search_of(race.ann, "101").body
      == `{"status":"open","description":"red cap","note":null}`

    longest = "é".repeat(500)
    expect ask(race.ann, "101", longest).status() == 204
    kill()
    start([])
    expect search_of(race.ann, "101").text_at("description") == longest

    for status in [204, 404] {
      expect race.ann.delete("/galleries/101/search").status() == status
      expect search_of(race.ann, "101").status() == 404
    }
  })
}

test "a search takes the gallery's owner, a description and a result" {
  with_server(() => {
    race = Race()
    race.ann_asks()
    for other in [race.bo, race.olga] {
      expect ask(other, "101", "blue cap").status() == 404
      expect search_of(other, "101").status() == 404
      expect other.delete("/galleries/101/search").status() == 404
    }

    for bad in ["", "é".repeat(500) + "x"] { expect ask(race.ann, "101", bad).status() == 400 }
    expect search_of(race.ann, "101").text_at("description") == "red cap"

    refusal = ask(runner("cy", "555"), "555", "red cap")
    expect refusal.status() == 409 and refusal.text_at("error") == "no_result"
  })
}

test "a search goes for good with its owner's claim or account" {
  with_server(() => {
    race = Race()
    race.ann_asks()
    race.bo_asks()
    expect race.olga.delete("/galleries/102/claim").status() == 204
    expect race.ann.delete("/me").status() == 204
    expect race.olga.get("/searches").body == `{"searches":[],"next":null}`
    for bib in ["101", "102"] {
      expect race.olga.get("/searches/{bib}/leads").status() == 404
      expect answer(race.olga, bib, []).status() == 404
    }

    expect send_code(race.bo, "102", issue_code("102")).status() == 204
    expect search_of(race.bo, "102").status() == 404
    wait(1m)
    expect search_of(runner("cy", "101"), "101").status() == 404
    expect stored_rows("searches").is_empty()
  })
}

fn Race.queue(self, limit: Int = 50) -> List<Text> {
  read_list(@olga, "/searches", "searches", ["bib", "description"], limit)
}

test "staff see the oldest search first, and one that's reworded keeps its place" {
  with_server(() => {
    race = Race()
    race.bo_asks()
    race.ann_asks()
    expect ask(race.bo, "102", "blue vest").status() == 204
    for limit in [1, 50] { expect race.queue(limit) == ["102 blue vest", "101 red cap"] }

    kill()
    start([])
    expect race.bo.delete("/galleries/102/search").status() == 204
    race.bo_asks()
    expect race.queue() == ["101 red cap", "102 green vest"]
  })
}

fn Race.leads(self, bib: Str, fields: [Str] = ["reading"], limit: Int = 50) -> List<Text> {
  read_list(@olga, "/searches/{bib}/leads", "leads", fields, limit)
}

test "leads come by their reason, then by the nearest gap, and then as they were added" {
  with_server(() => {
    race = Race()
    photos: List<(Str, Duration)> = [
      ("*", 1s),
      ("107", -10s),
      ("10?", 60s),
      ("101", -30s),
      ("???", -1s),
      ("10?", 60_001ms),
      ("*", 10_001ms),
      ("107", 10_001ms),
      ("177", 0s),
      ("2?1", 0s),
      ("102", 0s),
    ]
    for (reading, gap) in photos { _ = race.shoot([(reading, on_left)], gap) }
    race.ann_asks()
    for limit in [2, 50] {
      expect race.leads("101", ["reading", "why", "gap_ms"], limit) == [
        "101 fits -30000", "10? fits 60000", "107 misread -10000", "* unread 1000",
        "??? unread -1000",
      ]
    }
  })
}

test "the next page of leads keeps its place when staff decide those before it" {
  with_server(() => {
    race = Race()
    shot = race.shoot([("10?", on_left), ("1??", in_middle), ("1*", on_right)], 2s)
    race.ann_asks()
    first = race.olga.get("/searches/101/leads?limit=1")
    lead = json.object()
      .put("photo", shot.id)
      .put("tag", tag_id(shot.tags[0]))
      .put("reading", "10?")
      .put("box", on_left)
      .put("why", "fits")
      .put("gap_ms", 2000)
      .put("hidden", false)
    expect first.json_at("leads") == "[{lead.finish()}]"

    expect decide(race.olga, shot.tags[0], none).status() == 204
    second = race.olga.get("/searches/101/leads?limit=1&from={first.text_at("next")}")
    expect second.text_at("leads.0.reading") == "1??" and race.leads("101") == ["1??", "1*"]
  })
}

test "there's no lead in a photo that the runner has, or without an offset or a result" {
  with_server(() => {
    race = Race()
    _ = race.shoot([("10?", on_left)])
    _ = race.shoot([("101", on_left), ("*", on_right)])
    _ = shoot(race.olga, "south", at(0), [("1?1", box_at(0))])
    expect race.olga.get("/searches/101/leads").status() == 404
    race.ann_asks()
    expect race.leads("101") == ["10?"]

    expect race.olga.delete("/results/101").status() == 204
    expect race.leads("101") == [] and race.queue() == ["101 red cap"]
    expect search_of(race.ann, "101").text_at("status") == "open"
  })
}

test "a lead is hidden while links hide its box, even for another tag's sake" {
  with_server(() => {
    race = Race()
    _ = race.shoot([("102", on_left), ("107", on_left), ("108", on_right)])
    race.ann_asks()
    expect race.leads("101", ["reading", "hidden"]) == ["107 false", "108 false"]
    race.bo_opts_out()
    expect race.leads("101", ["reading", "hidden"]) == ["107 true", "108 false"]
  })
}

// The verdict on a photo's first tag, and its bibs.
fn Race.verdict(self, shot: Shot) -> Text {
  shown = @olga.get("/photos/{shot.id}")
  "{shown.text_at("tags.0.verdict")} {shown.json_at("tags.0.bibs")}"
}

test "a search gives no photo until staff answer, and then the gallery and its links have it" {
  with_server(() => {
    race = Race()
    a = race.shoot([("10?", on_left)], 2s)
    race.ann_asks()
    expect gallery(race.ann, "101") == [] and visit(race.link) == []
    expect race.ann.get("/galleries/101/photos/{a.id}/picture").status() == 404
    expect anonymous().get("{race.link}/photos/{a.id}/picture").status() == 404
    expect race.leads("101", ["tag", "why", "gap_ms", "hidden"])
      == ["{tag_id(a.tags[0])} fits 2000 false"]

    expect answer(race.olga, "101", a.tags, "Found one").status() == 204
    for _ in 0..2 {
      expect race.verdict(a) == `assigned ["101"]`
      expect gallery(race.ann, "101") == [a.id] and visit(race.link) == [a.id]
      expect search_of(race.ann, "101").body
        == `{"status":"answered","description":"red cap","note":"Found one"}`
      expect race.queue() == [] and race.olga.get("/searches/101/leads").status() == 404
      expect answer(race.olga, "101", a.tags).status() == 404
      kill()
      start([])
    }

    expect race.olga.delete("/galleries/101/claim").status() == 204
    cy = runner("cy", "101")
    expect search_of(cy, "101").status() == 404 and gallery(cy, "101") == [a.id]
  })
}

test "an answer gives no tag if one has gone to someone else, and may give none at all" {
  with_server(() => {
    race = Race()
    (a, b) = (race.shoot([("10?", on_left)]), race.shoot([("10?", on_left)]))
    race.ann_asks()
    race.bo_asks()
    expect answer(race.olga, "102", b.tags).status() == 204

    refusal = answer(race.olga, "101", a.tags + b.tags)
    expect refusal.status() == 409 and refusal.text_at("error") == "not_a_lead"
    expect race.verdict(a) == `ambiguous ["101","102"]` and race.verdict(b) == `assigned ["102"]`
    expect race.queue() == ["101 red cap"]

    named = json.object().put("search", search_id(race.olga, "101"))
    expect race.olga.post("/searches/101/answer", named.finish()).status() == 400
    expect race.olga.post("/searches/101/answer", named.put("tags", List<Text>()).finish()).status()
      == 204
    expect search_of(race.ann, "101").body
      == `{"status":"answered","description":"red cap","note":""}`
    expect gallery(race.ann, "101") == []
  })
}

test "an answer can't end the runner's dispute, and a decision closes no search" {
  with_server(() => {
    race = Race()
    a = race.shoot([("101", on_left), ("*", on_right)])
    race.ann_disputes(a)
    race.ann_asks()
    race.bo_asks()
    expect race.leads("101") == [] and answer(race.olga, "101", a.tags[1..]).status() == 409
    expect race.leads("102", ["reading", "why"]) == ["101 misread", "* unread"]

    expect answer(race.olga, "102", a.tags).status() == 400
    expect answer(race.olga, "102", a.tags[..1]).status() == 204
    expect gallery(race.bo, "102") == [a.id]
    expect race.disputed_by(a) == `["101"]`

    expect decide(race.olga, a.tags[1], "101").status() == 204
    expect race.disputed_by(a) == "[]"
    expect search_of(race.ann, "101").text_at("status") == "open"
  })
}

test "an answer uncovers only the box that it gives, and someone who opted out may search" {
  with_server(() => {
    race = Race()
    race.bo_opts_out()
    a = race.shoot([("10?", on_left), ("*", on_right)])
    race.ann_asks()
    expect race.leads("101", ["reading", "hidden"]) == ["10? true", "* true"]

    expect answer(race.olga, "101", a.tags[..1]).status() == 204
    expect race.ann.get("/galleries/101/photos").json_at("photos.0.shared_crop")
      == json.encode(Rect { left: 0, top: 0, right: 240, bottom: 160 })
    race.bo_asks()
    expect race.leads("102") == ["*"]
  })
}

test "a runner who asks again after an answer goes to the back, without the note" {
  with_server(() => {
    race = Race()
    race.bo_asks()
    race.ann_asks()
    expect answer(race.olga, "102", [], "None yet").status() == 204
    race.bo_asks()
    expect race.queue() == ["101 red cap", "102 green vest"]
    expect search_of(race.bo, "102").json_at("note") == "null"
  })
}

test "a note for one owner doesn't reach the next" {
  with_server(() => {
    race = Race()
    race.ann_asks()
    first = race.olga.get("/searches")
    expect race.olga.delete("/galleries/101/claim").status() == 204
    cy = runner("cy", "101")
    expect ask(cy, "101", "red cap").status() == 204

    unnamed = json.object().put("tags", List<Text>()).put("note", "We saw no pump")
    expect race.olga.post("/searches/101/answer", unnamed.finish()).status() == 400
    late = unnamed.put("search", first.text_at("searches.0.id")).finish()
    expect race.olga.post("/searches/101/answer", late).status() == 409
    expect search_of(cy, "101").body == `{"status":"open","description":"red cap","note":null}`

    in_time = unnamed.put("search", race.olga.get("/searches").text_at("searches.0.id")).finish()
    expect ask(cy, "101", "blue cap").status() == 204
    kill()
    start([])
    for status in [204, 404] {
      expect race.olga.post("/searches/101/answer", in_time).status() == status
    }
  })
}

test "a search keeps its id while it's reworded, and no other search takes its answer" {
  with_server(() => {
    race = Race()
    a = race.shoot([("10?", on_left)])
    race.ann_asks()
    first = search_id(race.olga, "101")
    expect ask(race.ann, "101", "blue cap").status() == 204
    expect search_id(race.olga, "101") == first

    ended = match each("removed", "answered", "taken back") {
      "removed" => race.ann.delete("/galleries/101/search")
      "answered" => answer(race.olga, "101", [])
      else => {
        _ = race.olga.delete("/galleries/101/claim")
        send_code(race.ann, "101", issue_code("101"))
      }
    }

    expect ended.status() == 204
    expect answer_by_id(race.olga, "101", first, a.tags).status() == 404
    race.ann_asks()
    race.bo_asks()
    for bib in ["101", "102"] {
      expect answer_by_id(race.olga, bib, first, a.tags).status() == 409
    }

    expect race.queue() == ["101 red cap", "102 green vest"]
    expect race.verdict(a) == `ambiguous ["101","102"]`
  })
}

test "only staff list and answer searches, with at most 200 tags and 1,000 bytes" {
  with_server(() => {
    race = Race()
    a = race.shoot([("10?", on_left)])
    race.ann_asks()
    for client in [race.ann, hire("cy", "crew")] {
      for path in ["/searches", "/searches/101/leads"] { expect client.get(path).status() == 403 }
      expect answer(client, "101", a.tags).status() == 403
    }

    unknown = List.filled_by(201, i => "/photos/{i}/tags/{tag_id(a.tags[0])}")
    expect answer(race.olga, "101", unknown).status() == 400
    expect answer(race.olga, "101", unknown[..200]).status() == 409
    expect answer(race.olga, "101", a.tags, "x".repeat(1_001)).status() == 400
    expect answer(race.olga, "101", a.tags, "x".repeat(1_000)).status() == 204
  })
}

test "when staff give one tag to two runners at once, only one answer counts" {
  with_server(() => {
    race = Race()
    shots = List.filled_by(3, _ => race.shoot([("10?", on_left)]))
    (staff, owners) = ([race.olga, hire("sam", "staff")], [race.ann, race.bo])
    race.ann_asks()
    race.bo_asks()
    bibs = ["101", "102"]
    statuses = simulate(only: [], () => {
      tasks.map_index(2, i => answer(staff[i], bibs[i], shots[i].tags + shots[2].tags).status())
    })

    (won, lost) = if statuses[0] == 204 { (0, 1) } else { (1, 0) }
    expect statuses[won] == 204 and gallery(owners[won], bibs[won]) == [shots[won].id, shots[2].id]
    expect statuses[lost] == 409 and gallery(owners[lost], bibs[lost]) == []
  })
}

test "when staff answer one search at once, only one's tag and note are kept" {
  with_server(() => {
    race = Race()
    shots = List.filled_by(2, _ => race.shoot([("10?", on_left)]))
    staff = [race.olga, hire("sam", "staff")]
    race.ann_asks()
    statuses = simulate(only: [], () => {
      tasks.map_index(2, i => answer(staff[i], "101", shots[i].tags, "from {i}").status())
    })

    (won, lost) = if statuses[0] == 204 { (0, 1) } else { (1, 0) }
    expect statuses[won] == 204 and statuses[lost] == 404
    expect gallery(race.ann, "101") == [shots[won].id]
    expect search_of(race.ann, "101").text_at("note") == "from {won}"
  })
}
