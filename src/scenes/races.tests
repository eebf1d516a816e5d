// The race in which the scenes are played.
import json
import server/scenarios { anonymous, TestClient }
import ../crops { Rect }
import ../jpeg
import ./boxes { gray_picture, side_by_side }
import ./steps {
  at, dispute, gallery, offered_crop, organizer, photo_ids, post_results, runner, share, shoot,
  Shot, visit,
}

pub const usual_offset = 90s

// Olga is the organizer. Ann and Bo own the galleries of 101 and 102, and the link is Ann's.
// `offset` is how far ahead the clock of the camera "north" is.
pub data Race { olga: TestClient, ann: TestClient, bo: TestClient, link: Text, offset: Duration }

// `finishes` are in seconds after noon. The pacers finish an hour before it, unless `finishes`
// corrects that, and a photo of them gives the camera its offset.
pub fn Race.new(
  finishes: [(Str, Int)] = [("101", 0), ("102", 0)],
  offset: Duration = usual_offset,
  pacers: [Str] = ["901", "902", "903"],
) -> Race {
  (olga, ann, bo) = (organizer(), runner("ann", "101"), runner("bo", "102"))
  race = Race { olga, ann, bo, link: share(ann, "101"), offset }
  expect post_results(olga, pacers.map(bib => (bib, -3600))).status() == 200
  expect post_results(olga, finishes).status() == 200
  if not pacers.is_empty() { _ = race.shoot(side_by_side(pacers), -1h) }
  race
}

// Adds a photo by the camera "north". `after_noon` is by the official clock.
pub fn Race.shoot(
  self,
  people: [(Str, Rect)],
  after_noon: Duration = 0s,
  file: [u8] = gray_picture,
) -> Shot {
  shoot(@olga, "north", at(0) + after_noon + @offset, people, file)
}

pub fn Race.offset_ms(self) -> Text { @olga.get("/cameras").json_at("cameras.0.offset_ms") }

pub fn Race.verdicts(self, shot: Shot) -> List<Text> {
  shown = @olga.get("/photos/{shot.id}")
  List.filled_by(shown.int_at("tags.size"), i => shown.text_at("tags.{i}.verdict"))
}

pub fn Race.disputed_by(self, shot: Shot) -> Text {
  @olga.get("/photos/{shot.id}").json_at("disputed_by")
}

pub fn Race.review_queue(self) -> List<Text> { photo_ids(@olga.get("/review")) }

pub fn Race.ann_disputes(self, shot: Shot) { expect dispute(@ann, "101", shot.id).status() == 204 }

pub fn Race.bo_opts_out(self) { expect @bo.put("/galleries/102/opt-out", "").status() == 204 }

pub fn Race.revoke_link(self) {
  id = @ann.get("/galleries/101/links").text_at("links.0.id")
  expect @ann.delete("/galleries/101/links/{id}").status() == 204
}

// Neither Ann's gallery nor her link has any photo, or sends this one.
pub fn Race.expect_photo_out(self, shot: Shot) {
  expect gallery(@ann, "101") == [] and visit(@link) == []
  expect @ann.get("/galleries/101/photos/{shot.id}/picture").status() == 404
  expect anonymous().get("{@link}/photos/{shot.id}/picture").status() == 404
}

// Ann's link has just this photo, cut to a crop whose corner is the picture's.
pub fn Race.expect_shared(self, shot: Shot, crop: Rect) {
  expect offered_crop(@ann, "101") == json.encode(crop)
  expect visit(@link) == [shot.id]
  expect jpeg.parse(anonymous().get("{@link}/photos/{shot.id}/picture").bytes()).frame == crop
}
