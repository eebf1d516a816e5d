// A runner asks staff to find their missing photos, and staff answer.
import server/scenarios { Reply, TestClient, kill, start, stored_rows, wait }
import ./boxes { add_tag, on_left, picture }
import ./crops { Rect }
import ./main
import ./scenes {
  Shot, ask, at, issue_code, organizer, post_results, read_list, runner, send_code, server_settings,
  share,
}

with scenarios

// Olga is the organizer. Ann and Bo are runners 101 and 102, who finish at noon. The link is Ann's.
data Race { olga: TestClient, ann: TestClient, bo: TestClient, link: Text }

// The camera is 90 seconds fast, and `gap` is from noon by the corrected clock.
fn Race.shoot(self, gap: Duration, people: [(Str, Rect)]) -> Shot {
  path = "/photos?camera=north&taken_at={at(90) + gap}"
  id = @olga.call_with_bytes("POST", path, picture).text_at("id")
  Shot { id, tags: people.map(((reading, box)) => add_tag(@olga, id, reading, box)) }
}

fn with_race(scene: fn(Race)) {
  scenarios.run(main.main, settings: server_settings, () => {
    (olga, ann) = (organizer(), runner("ann", "101"))
    race = Race { olga, ann, bo: runner("bo", "102"), link: share(ann, "101") }
    pacers: List<Str> = ["901", "902", "903", "904", "905"]
    expect post_results(olga, pacers.map(bib => (bib, -3600))).status() == 200
    expect post_results(olga, [("101", 0), ("102", 0)]).status() == 200
    _ = race.shoot(-1h, pacers.map(bib => (bib, on_left)))
    expect olga.get("/cameras").int_at("cameras.0.offset_ms") == 90_000
    scene(race)
  })
}

fn Race.ann_asks(self) { expect ask(@ann, "101", "red cap").status() == 204 }
fn Race.bo_asks(self) { expect ask(@bo, "102", "green vest").status() == 204 }

fn search_of(client: TestClient, bib: Str) -> Reply { client.get("/galleries/{bib}/search") }

test "a runner opens, rewords and removes their search" {
  with_race(race => {
    race.ann_asks()
    expect search_of(race.ann, "101").body
      == `{"status":"open","description":"red cap","note":null}`

    longest = "é".repeat(500)
    expect ask(race.ann, "101", longest).status() == 204
    kill()
    start([])
    expect search_of(race.ann, "101").text_at("description") == longest

    for status in [204, 404] {
      expect race.ann.delete("/galleries/101/search").status() == status
      expect search_of(race.ann, "101").status() == 404
    }
  })
}

test "a search takes the gallery's owner, a description and a result" {
  with_race(race => {
    race.ann_asks()
    for other in [race.bo, race.olga] {
      expect ask(other, "101", "blue cap").status() == 404
      expect search_of(other, "101").status() == 404
      expect other.delete("/galleries/101/search").status() == 404
    }

    for bad in ["", "é".repeat(500) + "x"] { expect ask(race.ann, "101", bad).status() == 400 }
    expect search_of(race.ann, "101").text_at("description") == "red cap"

    refusal = ask(runner("cy", "555"), "555", "red cap")
    expect refusal.status() == 409 and refusal.text_at("error") == "no_result"
  })
}

test "a search goes for good with its owner's claim or account" {
  with_race(race => {
    race.ann_asks()
    race.bo_asks()
    expect race.olga.delete("/galleries/102/claim").status() == 204
    expect race.ann.delete("/me").status() == 204
    expect race.olga.get("/searches").body == `{"searches":[],"next":null}`

    expect send_code(race.bo, "102", issue_code("102")).status() == 204
    expect search_of(race.bo, "102").status() == 404
    wait(1m)
    expect search_of(runner("cy", "101"), "101").status() == 404
    expect stored_rows("searches").is_empty()
  })
}

fn Race.queue(self, limit: Int = 50) -> List<Text> {
  read_list(@olga, "/searches", "searches", ["bib", "description"], limit)
}

test "staff see the oldest search first, and one that's reworded keeps its place" {
  with_race(race => {
    race.bo_asks()
    race.ann_asks()
    expect ask(race.bo, "102", "blue vest").status() == 204
    for limit in [1, 50] { expect race.queue(limit) == ["102 blue vest", "101 red cap"] }

    kill()
    start([])
    expect race.bo.delete("/galleries/102/search").status() == 204
    race.bo_asks()
    expect race.queue() == ["101 red cap", "102 green vest"]
  })
}
