// The pictures that the tests upload, and the boxes that they mark in them.
import ../crops { Pixels, Rect }

pub fn rect(left: Pixels, top: Pixels, right: Pixels, bottom: Pixels) -> Rect {
  Rect { left, top, right, bottom }
}

pub const race_picture: [u8] = embed "../samples/race.jpg"  // 200 by 70 pixels

// This has room for three people.
pub const gray_picture: [u8] = embed "../samples/gray.jpg"
pub const whole = rect(0, 0, 320, 160)
pub const without_right = rect(0, 0, 240, 160)
pub const on_left = rect(16, 16, 64, 144)
pub const in_middle = rect(128, 16, 176, 144)
pub const on_right = rect(240, 16, 288, 144)

// A box that's 30 pixels wide, and low enough for either picture.
pub fn box_at(left: Int) -> Rect { rect(left, 10, left + 30, 60) }

pub fn side_by_side(readings: [Str]) -> List<(Str, Rect)> {
  List.filled_by(readings.size, i => (readings[i], box_at(32 * i)))
}
