// A camera's offset. A misread bib may be that of a runner whom the camera has also seen clearly.
import random
import server/scenarios { stored_rows, TestClient }
import ./boxes { box_at, gray_picture, on_left, side_by_side }
import ./races { Race }
import ./restarts { restart }
import ./steps {
  at, decide, dispute, gallery, marking, organizer, post_results, runner, share, shoot, Shot, visit,
  with_server,
}

with scenarios

test "a camera's offset follows its clear tags and the results, and counts each runner once" {
  with_server(() => {
    olga = organizer()
    _ = post_results(olga, [("1", 0), ("2", 100), ("3", 200), ("4", 5000)])

    // a burst of one misread bib
    for _ in 0..4 { _ = shoot(olga, "north", at(300), [("4", box_at(0))]) }
    _ = shoot(olga, "north", at(89), [("1", box_at(0)), ("?", box_at(50)), ("999", box_at(100))])
    _ = shoot(olga, "north", at(190), [("2", box_at(0))])
    _ = shoot(olga, "south", at(-3600), [("1", box_at(0))])
    expect olga.get("/cameras").json_at("cameras")
      == `[{"name":"north","runners":3,"offset_ms":null},{"name":"south","runners":1,"offset_ms":null}]`

    third = shoot(olga, "north", at(292), [("3", box_at(0))])
    expect olga.get("/cameras").int_at("cameras.0.offset_ms") == 89_000
    expect olga.delete("/results/4").status() == 204
    expect olga.get("/cameras").int_at("cameras.0.offset_ms") == 90_000
    _ = post_results(olga, [("2", 99)])
    expect olga.get("/cameras").int_at("cameras.0.offset_ms") == 91_000
    _ = olga.put(third.tags[0], marking("3*", box_at(0)))
    expect olga.get("/cameras").json_at("cameras.0.offset_ms") == "null"
  })
}

test "a camera has no offset while two tie, and its tags wait until a runner breaks the tie" {
  with_server(() => {
    race = Race([("101", 0), ("904", -3600)], offset: 0s)
    shot = race.shoot([("1?1", on_left)])
    _ = race.shoot(side_by_side(["901", "902", "903"]), -2h)
    expect race.offset_ms() == "null" and race.verdicts(shot) == ["uncalibrated"]
    expect race.review_queue().has(shot.id) and visit(race.link) == []

    _ = race.shoot([("904", on_left)], -1h)
    expect race.offset_ms() == "0" and race.verdicts(shot) == ["matched"]
    expect not race.review_queue().has(shot.id) and visit(race.link) == [shot.id]
  })
}

test "one dispute can take away a camera's offset, until staff give the tag back" {
  with_server(() => {
    race = Race([("101", 0)], offset: 0s)
    shot = race.shoot([("1?1", on_left)])
    expect visit(race.link) == [shot.id]

    first = race.olga.get("/photos")
    (id, tag) = (first.text_at("photos.0.id"), first.text_at("photos.0.tags.0.id"))
    expect dispute(runner("cy", "901"), "901", id).status() == 204
    expect race.offset_ms() == "null" and visit(race.link) == []

    expect decide(race.olga, "/photos/{id}/tags/{tag}", "901").status() == 204
    expect race.offset_ms() == "0" and visit(race.link) == [shot.id]
  })
}

test "cameras come in pages, by name" {
  with_server(() => {
    race = Race([("101", 0)], offset: 0s)
    for camera in ["south", "east"] {
      _ = shoot(race.olga, camera, at(-3600), [("901", on_left)], gray_picture)
    }

    first = race.olga.get("/cameras?limit=2")
    expect first.json_at("cameras")
      == `[{"name":"east","runners":1,"offset_ms":null},{"name":"north","runners":3,"offset_ms":0}]`
    expect race.olga.get("/cameras?limit=2&from={first.text_at("next")}").body
      == `{"cameras":[{"name":"south","runners":1,"offset_ms":null}],"next":null}`
  })
}

const five: List<Text> = ["901", "902", "903", "904", "905"]

// The photo of "1?1" is Ann's. It would be that of 111, her rival, if the clock were an hour slow.
data Stakes { photo: Shot, rival: TestClient, rival_link: Text }

// The camera's clock is right, but it has seen nobody clearly.
fn race_without_offset() -> (Race, Stakes) {
  var finishes: List<(Str, Int)> = [("101", 0), ("111", 3600)]
  for bib in five { finishes.push((bib, -3600)) }
  for bib in ["1901", "1902", "1903"] { finishes.push((bib, -7200)) }
  (race, rival) = (Race(finishes, offset: 0s, pacers: []), runner("cy", "111"))
  (race, Stakes { photo: race.shoot([("1?1", on_left)]), rival, rival_link: share(rival, "111") })
}

fn Race.expect_right_clock(self, stakes: Stakes) {
  expect @offset_ms() == "0"
  expect gallery(@ann, "101") == [stakes.photo.id] and visit(@link) == [stakes.photo.id]
  expect gallery(stakes.rival, "111") == [] and visit(stakes.rival_link) == []
}

test "three misread bibs don't outvote five right ones, whichever are tagged first" {
  with_server(() => {
    (race, stakes) = race_without_offset()
    (right, misread) = if each(true, false) {
      (race.shoot(side_by_side(five), -1h), race.shoot(side_by_side(five[..3]), -2h))
    } else {
      first = race.shoot(side_by_side(five[..3]), -2h)
      (race.shoot(side_by_side(five), -1h), first)
    }

    race.expect_right_clock(stakes)
    expect race.verdicts(right) == List.filled(5, "matched")
    expect race.verdicts(misread) == List.filled(3, "unmatched")
  })
}

test "a misread tag doesn't cancel its runner's right one, be it earlier, later or repeated" {
  with_server(() => {
    (race, stakes) = race_without_offset()
    _ = race.shoot(side_by_side(five[..3]), -1h)
    after_noon = each(-2h, 1h, -3611s, -3589s)
    for _ in 0..2 {
      _ = race.shoot(side_by_side(["901"]), after_noon)
      race.expect_right_clock(stakes)
    }
  })
}

test "a race that an older release stored gets the right offset" {
  with_server(() => {
    (race, stakes) = race_without_offset()
    right = race.shoot(side_by_side(five), -1h)
    _ = race.shoot(side_by_side(five[..3]), -2h)
    restart(:with_one_lag_each)
    race.expect_right_clock(stakes)
    expect race.verdicts(right) == List.filled(5, "matched")

    // These are the stored names of `old_lags` and `lags`.
    expect stored_rows("lags").is_empty() and stored_rows("sightings").size == 5
  })
}

fn middle(values: [Int]) -> Int { values.sorted()[(values.size - 1) / 2] }

// The runners all finish at noon, so `seconds` is the tag's lag.
data Seen { runner: Int, seconds: Int }

fn runners_near(tags: [Seen], seconds: Int) -> Int {
  Set.of(tags.filter(tag => (tag.seconds - seconds).abs() <= 10).map(tag => tag.runner)).size
}

// Right lags are from 0 to 10. These are just out of their reach, near each other, or hours away.
const wrong_lags: List<Int> = [-7200, -3600, -3595, -25, -11, 21, 35, 3600]

// Draws as many as 20, of which none fits all of the runners.
fn misread_tags(edit rng: random.Rng, runners: Int) -> List<Seen> {
  var tags = List<Seen>()
  for _ in 0..=rng.below(20) {
    seconds = wrong_lags[rng.below(wrong_lags.size)]
    more = tags + [Seen { runner: rng.below(runners), seconds }]
    if more.all(tag => runners_near(more, tag.seconds) < runners) { tags = more }
  }

  tags
}

test "misreading a camera's runners changes nothing, while the right offset fits more of them" {
  var rng = random.new(each(1..=40))
  bursts =
    List.filled_by(3 + rng.below(5), _ => List.filled_by(1 + rng.below(3), _ => rng.below(11)))
  var tags = misread_tags(edit rng, bursts.size)
  for bib, burst in bursts {
    tags.extend(burst.map(seconds => Seen { runner: bib, seconds }))
  }

  rng.shuffle(edit tags)

  with_server(() => {
    olga = organizer()
    for bib in 0..bursts.size { expect post_results(olga, [("{bib}", 0)]).status() == 200 }
    for tag in tags {
      _ = shoot(olga, "north", at(tag.seconds), [("{tag.runner}", box_at(0))])
    }

    expect olga.get("/cameras").json_at("cameras.0.offset_ms")
      == "{middle(bursts.map(burst => middle(burst))) * 1000}"
  })
}
