// Finds the part of a picture that shows one runner and leaves others out.
import json { Json }

pub type Pixels = Int where 0 <= it <= 65_535  // the most that a JPEG can have

// Counted from the picture's top left corner. `right` and `bottom` are just outside it.
pub data Rect is Json { left: Pixels, top: Pixels, right: Pixels, bottom: Pixels }
  where left < right and top < bottom

// A JPEG stores its pixels in squares of up to this size, and can only be cut between them. Cutting
// through one would leave the rest of it in the file.
pub const grid = 16

pub fn Rect.overlaps(self, other: Rect) -> Bool {
  claim result
    == (max(@left, other.left) < min(@right, other.right)
      and max(@top, other.top) < min(@bottom, other.bottom))

  @left < other.right and other.left < @right and @top < other.bottom and other.top < @bottom
}

spec fn Rect.has_pixel(self, x: Int, y: Int) -> Bool { @left <= x < @right and @top <= y < @bottom }

pub fn Rect.contains(self, other: Rect) -> Bool {
  claim result
    == (@has_pixel(other.left, other.top) and @has_pixel(other.right - 1, other.bottom - 1))

  @left <= other.left and other.right <= @right and @top <= other.top and other.bottom <= @bottom
}

// Whether the picture can be cut to this rectangle.
pub fn Rect.is_cut_of(self, frame: Rect) -> Bool {
  frame.contains(self)
    and @left % grid == 0
    and @top % grid == 0
    and (@right % grid == 0 or @right == frame.right)
    and (@bottom % grid == 0 or @bottom == frame.bottom)
}

fn Rect.area(self) -> Int { (@right - @left) * (@bottom - @top) }

// Whether `crop` shows all of the subject, and no pixel of a hidden box.
pub spec fn is_safe_crop(crop: Rect, frame: Rect, subject: Rect, hidden: [Rect]) -> Bool {
  crop.is_cut_of(frame)
    and crop.contains(subject)
    and every box in hidden { not crop.overlaps(box) }
}

// Returns the largest safe crop, or none if the picture has to be withheld.
pub fn largest_crop(frame: Rect, subject: Rect, hidden: [Rect]) -> Rect? {
  require frame.left == 0, frame.top == 0, frame.contains(subject)
  require every box in hidden { frame.contains(box) }
  claim if result is some(crop) { is_safe_crop(crop, frame, subject, hidden) }
  claim if result is none {
    every crop: Rect { not is_safe_crop(crop, frame, subject, hidden) }
  }

  claim if hidden.is_empty() { result == some(frame) }

  if hidden.is_empty() { return frame }

  smallest = Rect {
    left: round_down(subject.left),
    top: round_down(subject.top),
    right: min(subject.right.round_up(grid), frame.right),
    bottom: min(subject.bottom.round_up(grid), frame.bottom),
  }

  if hidden.any(box => smallest.overlaps(box)) { return none }

  // Each side of the largest crop touches the frame or a hidden box.
  var lefts: List<Pixels> = [frame.left], rights: List<Pixels> = [frame.right]
  for box in hidden {
    if box.right <= smallest.left { lefts.push_unique(box.right.round_up(grid)) }
    if box.left >= smallest.right { rights.push_unique(round_down(box.left)) }
  }

  var best = smallest
  for left in lefts {
    for right in rights {
      strip = Rect { ..smallest, left, right }
      if hidden.any(box => strip.overlaps(box)) { continue }
      crop = stretch(strip, frame, hidden)
      if crop.area() > best.area() { best = crop }
    }
  }

  best
}

pub fn round_down(at: Pixels) -> Pixels { at - at % grid }

// Makes a safe crop as tall as it can be.
fn stretch(strip: Rect, frame: Rect, hidden: [Rect]) -> Rect {
  require frame.left == 0, frame.top == 0, every box in hidden { frame.contains(box) }
  proved require is_safe_crop(strip, frame, strip, hidden)
  claim is_safe_crop(result, frame, strip, hidden)

  var top = frame.top, bottom = frame.bottom
  for box in hidden {
    if box.right <= strip.left or box.left >= strip.right { continue }
    if box.bottom <= strip.top {
      top = max(top, box.bottom.round_up(grid))
    } else {
      bottom = min(bottom, round_down(box.top))
    }
  }

  Rect { ..strip, top, bottom }
}
