// A runner asks staff to find their missing photos, and staff answer.
import json
import server/scenarios { Reply, TestClient, kill, start, stored_rows, wait }
import ./boxes { add_tag, in_middle, on_left, on_right, picture }
import ./crops { Rect }
import ./main
import ./scenes {
  Shot, ask, at, decide, dispute, issue_code, organizer, post_results, read_list, runner, send_code,
  server_settings, share, shoot, tag_id,
}

with scenarios

// Olga is the organizer. Ann and Bo are runners 101 and 102, who finish at noon. The link is Ann's.
data Race { olga: TestClient, ann: TestClient, bo: TestClient, link: Text }

// The camera is 90 seconds fast, and `gap` is from noon by the corrected clock.
fn Race.shoot(self, gap: Duration, people: [(Str, Rect)]) -> Shot {
  path = "/photos?camera=north&taken_at={at(90) + gap}"
  id = @olga.call_with_bytes("POST", path, picture).text_at("id")
  Shot { id, tags: people.map(((reading, box)) => add_tag(@olga, id, reading, box)) }
}

fn with_race(scene: fn(Race)) {
  scenarios.run(main.main, settings: server_settings, () => {
    (olga, ann) = (organizer(), runner("ann", "101"))
    race = Race { olga, ann, bo: runner("bo", "102"), link: share(ann, "101") }
    pacers: List<Str> = ["901", "902", "903", "904", "905"]
    expect post_results(olga, pacers.map(bib => (bib, -3600))).status() == 200
    expect post_results(olga, [("101", 0), ("102", 0)]).status() == 200
    _ = race.shoot(-1h, pacers.map(bib => (bib, on_left)))
    expect olga.get("/cameras").int_at("cameras.0.offset_ms") == 90_000
    scene(race)
  })
}

fn Race.ann_asks(self) { expect ask(@ann, "101", "red cap").status() == 204 }
fn Race.bo_asks(self) { expect ask(@bo, "102", "green vest").status() == 204 }

fn search_of(client: TestClient, bib: Str) -> Reply { client.get("/galleries/{bib}/search") }

test "a runner opens, rewords and removes their search" {
  with_race(race => {
    race.ann_asks()
    expect search_of(race.ann, "101").body
      == `{"status":"open","description":"red cap","note":null}`

    longest = "é".repeat(500)
    expect ask(race.ann, "101", longest).status() == 204
    kill()
    start([])
    expect search_of(race.ann, "101").text_at("description") == longest

    for status in [204, 404] {
      expect race.ann.delete("/galleries/101/search").status() == status
      expect search_of(race.ann, "101").status() == 404
    }
  })
}

test "a search takes the gallery's owner, a description and a result" {
  with_race(race => {
    race.ann_asks()
    for other in [race.bo, race.olga] {
      expect ask(other, "101", "blue cap").status() == 404
      expect search_of(other, "101").status() == 404
      expect other.delete("/galleries/101/search").status() == 404
    }

    for bad in ["", "é".repeat(500) + "x"] { expect ask(race.ann, "101", bad).status() == 400 }
    expect search_of(race.ann, "101").text_at("description") == "red cap"

    refusal = ask(runner("cy", "555"), "555", "red cap")
    expect refusal.status() == 409 and refusal.text_at("error") == "no_result"
  })
}

test "a search goes for good with its owner's claim or account" {
  with_race(race => {
    race.ann_asks()
    race.bo_asks()
    expect race.olga.delete("/galleries/102/claim").status() == 204
    expect race.ann.delete("/me").status() == 204
    expect race.olga.get("/searches").body == `{"searches":[],"next":null}`
    for bib in ["101", "102"] {
      expect race.olga.get("/searches/{bib}/leads").status() == 404
    }

    expect send_code(race.bo, "102", issue_code("102")).status() == 204
    expect search_of(race.bo, "102").status() == 404
    wait(1m)
    expect search_of(runner("cy", "101"), "101").status() == 404
    expect stored_rows("searches").is_empty()
  })
}

fn Race.queue(self, limit: Int = 50) -> List<Text> {
  read_list(@olga, "/searches", "searches", ["bib", "description"], limit)
}

test "staff see the oldest search first, and one that's reworded keeps its place" {
  with_race(race => {
    race.bo_asks()
    race.ann_asks()
    expect ask(race.bo, "102", "blue vest").status() == 204
    for limit in [1, 50] { expect race.queue(limit) == ["102 blue vest", "101 red cap"] }

    kill()
    start([])
    expect race.bo.delete("/galleries/102/search").status() == 204
    race.bo_asks()
    expect race.queue() == ["101 red cap", "102 green vest"]
  })
}

fn Race.leads(self, bib: Str, fields: [Str] = ["reading"], limit: Int = 50) -> List<Text> {
  read_list(@olga, "/searches/{bib}/leads", "leads", fields, limit)
}

test "leads come by their reason, then by the nearest gap, and then as they were added" {
  with_race(race => {
    photos: List<(Str, Duration)> = [
      ("*", 1s),
      ("107", -10s),
      ("10?", 60s),
      ("101", -30s),
      ("???", -1s),
      ("10?", 60_001ms),
      ("*", 10_001ms),
      ("107", 10_001ms),
      ("177", 0s),
      ("2?1", 0s),
      ("102", 0s),
    ]
    for (reading, gap) in photos { _ = race.shoot(gap, [(reading, on_left)]) }
    race.ann_asks()
    for limit in [2, 50] {
      expect race.leads("101", ["reading", "why", "gap_ms"], limit) == [
        "101 fits -30000", "10? fits 60000", "107 misread -10000", "* unread 1000",
        "??? unread -1000",
      ]
    }
  })
}

test "the next page of leads keeps its place when staff decide those before it" {
  with_race(race => {
    shot = race.shoot(2s, [("10?", on_left), ("1??", in_middle), ("1*", on_right)])
    race.ann_asks()
    first = race.olga.get("/searches/101/leads?limit=1")
    lead = json.object()
      .put("photo", shot.id)
      .put("tag", tag_id(shot.tags[0]))
      .put("reading", "10?")
      .put("box", on_left)
      .put("why", "fits")
      .put("gap_ms", 2000)
      .put("hidden", false)
    expect first.json_at("leads") == "[{lead.finish()}]"

    expect decide(race.olga, shot.tags[0], none).status() == 204
    second = race.olga.get("/searches/101/leads?limit=1&from={first.text_at("next")}")
    expect second.text_at("leads.0.reading") == "1??" and race.leads("101") == ["1??", "1*"]
  })
}

test "there's no lead in a photo that the runner has, or without an offset or a result" {
  with_race(race => {
    _ = race.shoot(0s, [("10?", on_left)])
    _ = race.shoot(0s, [("101", on_left), ("*", on_right)])
    _ = shoot(race.olga, "south", 0, [("1?1", 0)])
    expect race.olga.get("/searches/101/leads").status() == 404
    race.ann_asks()
    expect race.leads("101") == ["10?"]

    expect race.olga.delete("/results/101").status() == 204
    expect race.leads("101") == [] and race.queue() == ["101 red cap"]
    expect search_of(race.ann, "101").text_at("status") == "open"
  })
}

test "a lead is hidden while links hide its box, even for another tag's sake" {
  with_race(race => {
    _ = race.shoot(0s, [("102", on_left), ("107", on_left), ("108", on_right)])
    race.ann_asks()
    expect race.leads("101", ["reading", "hidden"]) == ["107 false", "108 false"]
    expect race.bo.put("/galleries/102/opt-out", "").status() == 204
    expect race.leads("101", ["reading", "hidden"]) == ["107 true", "108 false"]
  })
}
