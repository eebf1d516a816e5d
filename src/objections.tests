// What a runner can count on once they've disputed a photo or opted out.
import json
import server/scenarios { TestClient, anonymous, kill, start }
import ./crops { Rect }
import ./jpeg
import ./main
import ./scenes {
  Shot, decide, dispute, gallery, organizer, photo_ids, post_results, runner, server_settings,
  share, upload, visit,
}

with scenarios

fn with_server(scene: fn()) { scenarios.run(main.main, settings: server_settings, scene) }

const picture: [u8] = embed "samples/gray.jpg"
const whole = Rect { left: 0, top: 0, right: 320, bottom: 160 }
const on_left = Rect { left: 16, top: 16, right: 64, bottom: 144 }
const in_middle = Rect { left: 128, top: 16, right: 176, bottom: 144 }
const on_right = Rect { left: 240, top: 16, right: 288, bottom: 144 }

fn marking(reading: Str, box: Rect) -> Text {
  json.object().put("reading", reading).put("box", box).finish()
}

// Returns the new tag's path.
fn add_tag(client: TestClient, id: Str, reading: Str, box: Rect) -> Text {
  added = client.post("/photos/{id}/tags", "\{\"tags\":[{marking(reading, box)}]}")
  "/photos/{id}/tags/{added.text_at("ids.0")}"
}

fn shoot(olga: TestClient, seconds: Int, people: [(Str, Rect)]) -> Shot {
  id = upload(olga, "north", seconds, picture).text_at("id")
  Shot { id, tags: people.map(((reading, box)) => add_tag(olga, id, reading, box)) }
}

// Olga is the organizer, and Ann is runner 101, who has a link.
data Race { olga: TestClient, ann: TestClient, link: Text, photo: Shot }

// The photo is taken at noon, as Ann finishes. Three runners have set the camera's offset to 0 an
// hour before, unless `finishes` corrects their times.
fn Race.new(finishes: [(Str, Int)], people: [(Str, Rect)]) -> Race {
  olga = organizer()
  usual: List<(Str, Int)> = [("901", -3600), ("902", -3600), ("903", -3600), ("101", 0)]
  for results in [usual, copy finishes] { expect post_results(olga, results).status() == 200 }
  _ = shoot(olga, -3600, [("901", on_left), ("902", in_middle), ("903", on_right)])
  ann = runner("ann", "101")
  Race { olga, ann, link: share(ann, "101"), photo: shoot(olga, 0, people) }
}

fn Race.verdicts(self) -> List<Text> {
  shown = @olga.get("/photos/{@photo.id}")
  List.filled_by(shown.int_at("tags.size"), i => shown.text_at("tags.{i}.verdict"))
}

fn Race.dispute(self) { expect dispute(@ann, "101", @photo.id).status() == 204 }

fn Race.expect_photo_out(self) {
  expect gallery(@ann, "101") == [] and visit(@link) == []
  expect @ann.get("/galleries/101/photos/{@photo.id}/picture").status() == 404
  expect anonymous().get("{@link}/photos/{@photo.id}/picture").status() == 404
}

// The crop's corner is the picture's.
fn Race.expect_shared(self, crop: Rect) {
  expect @ann.get("/galleries/101/photos").json_at("photos.0.shared_crop") == json.encode(crop)
  expect visit(@link) == [@photo.id]
  expect jpeg.parse(anonymous().get("{@link}/photos/{@photo.id}/picture").bytes()).frame == crop
}

test "a disputed photo stays out through a new tag, until staff give the runner one" {
  with_server(() => {
    race = Race([], [("101", on_left)])
    race.dispute()
    bystander = add_tag(race.olga, race.photo.id, "*", on_right)
    race.expect_photo_out()
    expect race.verdicts() == ["disputed", "unmatched"]

    expect decide(race.olga, race.photo.tags[0], none).status() == 204
    kill()
    start([])
    race.expect_photo_out()
    expect photo_ids(race.olga.get("/review")) == [race.photo.id]

    expect decide(race.olga, bystander, "101").status() == 204
    expect race.ann.get("/galleries/101/photos").json_at("photos.0.boxes")
      == "[{json.encode(on_right)}]"
    race.expect_shared(whole)

    race.dispute()
    race.expect_photo_out()
  })
}

test "a disputed photo stays out when the dispute shifts the offset" {
  with_server(() => {
    race = Race([("902", -3604), ("903", -3604), ("102", 8)], [("101", on_left), ("10?", on_right)])
    expect race.olga.get("/cameras").int_at("cameras.0.offset_ms") == 0
    expect race.verdicts() == ["matched", "ambiguous"]

    race.dispute()
    expect race.olga.get("/cameras").int_at("cameras.0.offset_ms") == 4_000
    race.expect_photo_out()
    expect race.verdicts() == ["disputed", "unmatched"]
  })
}

test "a dispute settles no tie, and the photo stays out when the rival's result is removed" {
  with_server(() => {
    race = Race([("102", 0)], [("101", on_left), ("10?", on_right)])
    race.dispute()
    expect race.verdicts() == ["disputed", "ambiguous"]
      and gallery(runner("bo", "102"), "102") == []

    expect race.olga.delete("/results/102").status() == 204
    race.expect_photo_out()
    expect race.verdicts() == ["disputed", "unmatched"]
  })
}
