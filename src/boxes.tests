// A plain picture with room for three people, for the tests that look at exact boxes and crops.
import json
import server/scenarios { TestClient }
import ./crops { Rect }

pub const picture: [u8] = embed "samples/gray.jpg"
pub const whole = Rect { left: 0, top: 0, right: 320, bottom: 160 }
pub const on_left = Rect { left: 16, top: 16, right: 64, bottom: 144 }
pub const in_middle = Rect { left: 128, top: 16, right: 176, bottom: 144 }
pub const on_right = Rect { left: 240, top: 16, right: 288, bottom: 144 }

pub fn marking(reading: Str, box: Rect) -> Text {
  json.object().put("reading", reading).put("box", box).finish()
}

// Returns the new tag's path.
pub fn add_tag(client: TestClient, id: Str, reading: Str, box: Rect) -> Text {
  added = client.post("/photos/{id}/tags", "\{\"tags\":[{marking(reading, box)}]}")
  "/photos/{id}/tags/{added.text_at("ids.0")}"
}
