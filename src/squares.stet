// Finds the square of a picture that a runner can post.
import ./crops { grid, is_safe_crop, Pixels, Rect, round_down }

// Whether `square` has the full size, shows all of the subject, and no pixel of a hidden box.
pub spec fn is_safe_square(square: Rect, frame: Rect, subject: Rect, hidden: [Rect]) -> Bool {
  is_square_of(square, frame) and is_safe_crop(square, frame, subject, hidden)
}

pub spec fn is_square_of(square: Rect, frame: Rect) -> Bool {
  side = min(frame.right, frame.bottom) / 16 * 16
  square.right - square.left == side and square.bottom - square.top == side
}

// Twice the distance between two centers, squared, which is a whole number.
spec fn distance(one: Rect, other: Rect) -> Int {
  across = one.left + one.right - other.left - other.right
  down = one.top + one.bottom - other.top - other.bottom
  across * across + down * down
}

// Whether `square` is nearer the subject than `other`, or as near and no further right or down.
pub spec fn is_placed_as_well(square: Rect, other: Rect, subject: Rect) -> Bool {
  distance(square, subject) < distance(other, subject)
    or (distance(square, subject) == distance(other, subject)
      and square.left <= other.left
      and square.top <= other.top)
}

// Returns the safe square whose center is nearest the subject's, or none if there's no safe one.
pub fn nearest_square(frame: Rect, subject: Rect, hidden: [Rect]) -> Rect? {
  require frame.left == 0, frame.top == 0
  claim if result is some(square) { is_safe_square(square, frame, subject, hidden) }
  claim every other: Rect {
    if is_safe_square(other, frame, subject, hidden) {
      result is some(square) and is_placed_as_well(square, other, subject)
    }
  }

  // The shorter side has less than one step of the grid to spare, so the square lies against the
  // top or the left, and can only slide the long way.
  side = round_down(min(frame.right, frame.bottom))
  (along, across): (Axis, Axis) = if frame.right >= frame.bottom { (:x, :y) } else { (:y, :x) }
  if span(subject, across).end > side { return none }

  own = span(subject, along)
  var first = max(own.end - side, 0), last = min(own.start, span(frame, along).end - side)
  for done, box in hidden {
    invariant every start: Int {
      (first <= start <= last)
        == (0 <= start <= span(frame, along).end - side
          and own.end - side <= start <= own.start
          and every earlier in hidden[..done] {
            span(earlier, across).start >= side
              or span(earlier, along).end <= start
              or span(earlier, along).start >= start + side
          })
    }

    if span(box, across).start >= side { continue }
    theirs = span(box, along)
    if theirs.end <= own.start {
      first = max(first, theirs.end)
    } else {
      last = min(last, theirs.start - side)
    }
  }

  start = try nearest_on_grid(own.start + own.end - side, first, last)
  square = match along {
    :x => Rect { left: start, top: 0, right: start + side, bottom: side }
    :y => Rect { left: 0, top: start, right: side, bottom: start + side }
  }

  prove every other: Rect {
    if is_safe_square(other, frame, subject, hidden) { is_placed_as_well(square, other, subject) }
  } by {
    nearer_along_is_nearer(square, other, subject, along, across)
  }

  square
}

// Two squares that are level with each other can be compared along just the one axis.
proof fn nearer_along_is_nearer(
  square: Rect,
  other: Rect,
  subject: Rect,
  along: Axis,
  across: Axis,
) {
  spec (ours, theirs, own) = (span(square, along), span(other, along), span(subject, along))
  spec side = ours.end - ours.start
  claim if along != across
      and span(square, across) == span(other, across)
      and theirs.end - theirs.start == side
      and is_as_near(ours.start, theirs.start, own.start + own.end - side) {
    is_placed_as_well(square, other, subject)
  }

  squaring_keeps_order(
    ours.start + ours.end - own.start - own.end,
    theirs.start + theirs.end - own.start - own.end,
  )
}

proof fn squaring_keeps_order(a: Int, b: Int) {
  claim (a.abs() < b.abs()) == (a * a < b * b)
  claim (a.abs() == b.abs()) == (a * a == b * b)
}

type Axis = x | y
data Span { start: Int, end: Int }

fn span(box: Rect, axis: Axis) -> Span {
  match axis {
    :x => Span { start: box.left, end: box.right }
    :y => Span { start: box.top, end: box.bottom }
  }
}

spec fn is_as_near(line: Int, other: Int, ideal_halves: Int) -> Bool {
  (gap, other_gap) = ((2 * line - ideal_halves).abs(), (2 * other - ideal_halves).abs())
  gap < other_gap or (gap == other_gap and line <= other)
}

// Returns the grid line in `first..=last` that's nearest the ideal, or the earlier of two. The
// ideal is given in half pixels, since a center can fall between two pixels.
fn nearest_on_grid(ideal_halves: Int, first: Int, last: Int) -> Int? {
  claim if result is some(line) { line % grid == 0 and first <= line <= last }
  claim every other: Int {
    if other % grid == 0 and first <= other <= last {
      result is some(line) and is_as_near(line, other, ideal_halves)
    }
  }

  (lowest, highest) = (first.round_up(grid), last.floor_div(grid) * grid)
  if lowest > highest { return none }
  ((ideal_halves + grid - 1).floor_div(2 * grid) * grid).clamp(lowest, highest)
}
