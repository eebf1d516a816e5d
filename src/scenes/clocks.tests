// A misread bib may be that of a runner whom the camera has also seen clearly.
import random
import server/rules
import server/saved_state
import server/scenarios { kill, start, stored_rows, TestClient }
import ../main
import ../state { Calibration, database }
import ./boxes { box_at }
import ./steps {
  gallery, organizer, post_results, runner, server_settings, share, shoot, Shot, visit, with_server,
}

with scenarios

// The camera's clock is right. Ann is runner 101, and the photo of "1?1" is hers. It would be Bo's
// if the clock were an hour slow. Each has a link.
data Race { olga: TestClient, ann: TestClient, bo: TestClient, links: List<Text>, photo: Text }

fn Race.new() -> Race {
  (olga, ann, bo) = (organizer(), runner("ann", "101"), runner("bo", "111"))
  var finishes: List<(Str, Int)> = [("101", 0), ("111", 3600)]
  for bib in ["901", "902", "903", "904", "905"] { finishes.push((bib, -3600)) }
  for bib in ["1901", "1902", "1903"] { finishes.push((bib, -7200)) }
  expect post_results(olga, finishes).status() == 200
  photo = shoot(olga, "north", 0, [("1?1", box_at(0))]).id
  Race { olga, ann, bo, links: [share(ann, "101"), share(bo, "111")], photo }
}

fn Race.shoot(self, seconds: Int, readings: [Str]) -> Shot {
  shoot(@olga, "north", seconds, List.filled_by(readings.size, i => (readings[i], box_at(32 * i))))
}

fn Race.offset_ms(self) -> Text { @olga.get("/cameras").json_at("cameras.0.offset_ms") }

fn Race.expect_right_clock(self) {
  expect @offset_ms() == "0"
  expect gallery(@ann, "101") == [@photo] and visit(@links[0]) == [@photo]
  expect gallery(@bo, "111") == [] and visit(@links[1]) == []
}

fn Race.expect_verdicts(self, shot: Shot, verdict: Str) {
  shown = @olga.get("/photos/{shot.id}")
  for i in 0..shot.tags.size { expect shown.text_at("tags.{i}.verdict") == verdict }
}

const five: List<Text> = ["901", "902", "903", "904", "905"]

test "three misread bibs don't outvote five right ones, whichever are tagged first" {
  with_server(() => {
    race = Race()
    (right, misread) = if each(true, false) {
      (race.shoot(-3600, five), race.shoot(-7200, five[..3]))
    } else {
      first = race.shoot(-7200, five[..3])
      (race.shoot(-3600, five), first)
    }

    race.expect_right_clock()
    race.expect_verdicts(right, "matched")
    race.expect_verdicts(misread, "unmatched")
  })
}

test "a misread tag doesn't cancel its runner's right one, be it earlier, later or repeated" {
  with_server(() => {
    race = Race()
    _ = race.shoot(-3600, five[..3])
    seconds = each(-7200, 3600, -3611, -3589)
    for _ in 0..2 {
      _ = race.shoot(seconds, ["901"])
      race.expect_right_clock()
    }
  })
}

// Leaves the store as an older release did, with each runner's earliest lag and the wrong offset.
fn keep_one_lag_each() {
  with saved_state.Store = database.open() {
    database.change(rules.no_caller(), (state, _) => {
      for (key, lags) in state.sightings.all().to_list() {
        state.old_lags.put(key, lags[0])
        state.sightings.remove(key)
      }

      state.cameras.put("north", Calibration { runners: 5, offset: -1h })
    })

    database.close()
  }
}

fn start_on_either_data() -> u8 {
  if Env.get("OLD_DATA") is not none {
    keep_one_lag_each() catch _ { return 1 }
  }

  main.main()
}

test "a race that an older release stored gets the right offset" {
  scenarios.run(start_on_either_data, settings: server_settings, () => {
    race = Race()
    right = race.shoot(-3600, five)
    _ = race.shoot(-7200, five[..3])
    kill()
    start(["OLD_DATA=1"])
    race.expect_right_clock()
    race.expect_verdicts(right, "matched")
    expect stored_rows("lags").is_empty() and stored_rows("sightings").size == 5
  })
}

fn middle(values: [Int]) -> Int { values.sorted()[(values.size - 1) / 2] }

// The runners all finish at noon, so `seconds` is the tag's lag.
data Seen { runner: Int, seconds: Int }

fn runners_near(tags: [Seen], seconds: Int) -> Int {
  Set.of(tags.filter(tag => (tag.seconds - seconds).abs() <= 10).map(tag => tag.runner)).size
}

// Right lags are from 0 to 10. These are just out of their reach, near each other, or hours away.
const wrong_lags: List<Int> = [-7200, -3600, -3595, -25, -11, 21, 35, 3600]

// Draws as many as 20, of which none fits all of the runners.
fn misread_tags(edit rng: random.Rng, runners: Int) -> List<Seen> {
  var tags = List<Seen>()
  for _ in 0..=rng.below(20) {
    seconds = wrong_lags[rng.below(wrong_lags.size)]
    more = tags + [Seen { runner: rng.below(runners), seconds }]
    if more.all(tag => runners_near(more, tag.seconds) < runners) { tags = more }
  }

  tags
}

test "misreading a camera's runners changes nothing, while the right offset fits more of them" {
  var rng = random.new(each(1..=40))
  bursts =
    List.filled_by(3 + rng.below(5), _ => List.filled_by(1 + rng.below(3), _ => rng.below(11)))
  var tags = misread_tags(edit rng, bursts.size)
  for bib, burst in bursts {
    tags.extend(burst.map(seconds => Seen { runner: bib, seconds }))
  }

  rng.shuffle(edit tags)

  with_server(() => {
    olga = organizer()
    for bib in 0..bursts.size { expect post_results(olga, [("{bib}", 0)]).status() == 200 }
    for tag in tags {
      _ = shoot(olga, "north", tag.seconds, [("{tag.runner}", box_at(0))])
    }

    expect olga.get("/cameras").json_at("cameras.0.offset_ms")
      == "{middle(bursts.map(burst => middle(burst))) * 1000}"
  })
}
