import random
import ./scenes/boxes { rect }

const wide = rect(0, 0, 320, 160)
const tall = rect(0, 0, 170, 330)

test "a square is centered on the runner, and a tie goes left or up" {
  expect nearest_square(wide, rect(128, 16, 176, 144), []) == rect(64, 0, 224, 160)
  expect nearest_square(wide, rect(129, 16, 176, 144), []) == rect(80, 0, 240, 160)
  expect nearest_square(tall, rect(16, 128, 144, 176), []) == rect(0, 64, 160, 224)
  expect nearest_square(tall, rect(16, 129, 144, 176), []) == rect(0, 80, 160, 240)
}

test "a square moves away from a hidden box, unless that's in the strip that it leaves out" {
  runner = rect(16, 128, 144, 176)
  expect nearest_square(tall, runner, [rect(159, 200, 170, 210)]) == rect(0, 32, 160, 192)
  expect nearest_square(tall, runner, [rect(160, 200, 170, 210)]) == rect(0, 64, 160, 224)
  expect nearest_square(tall, runner, [rect(0, 0, 9, 65)]) == rect(0, 80, 160, 240)
  expect nearest_square(tall, runner, [rect(0, 0, 9, 65), rect(0, 239, 9, 250)]) is none
  expect nearest_square(tall, runner, [rect(150, 130, 155, 140)]) is none
}

test "the smallest and the largest pictures" {
  expect nearest_square(rect(0, 0, 1, 1), rect(0, 0, 1, 1), []) is none
  expect nearest_square(rect(0, 0, 16, 16), rect(0, 0, 16, 16), []) == rect(0, 0, 16, 16)
  largest = rect(0, 0, 65_535, 65_535)
  expect nearest_square(largest, rect(0, 0, 1, 1), []) == rect(0, 0, 65_520, 65_520)
  expect nearest_square(largest, largest, []) is none
}

// Tries every place, from the top left.
fn square_by_trial(frame: Rect, wanted: Rect, hidden: [Rect]) -> Rect? {
  side = min(frame.right, frame.bottom) / 16 * 16
  if side == 0 { return none }

  var places = List<Rect>()
  for left in 0..=frame.right - side by 16 {
    for top in 0..=frame.bottom - side by 16 {
      place = rect(left, top, left + side, top + side)
      if place.contains(wanted) and not hidden.any(box => box.overlaps(place)) {
        places.push(place)
      }
    }
  }

  places.min_by(place => {
    (2 * place.left + side - wanted.left - wanted.right).pow(2)
      + (2 * place.top + side - wanted.top - wanted.bottom).pow(2)
  })
}

fn random_box(edit rng: random.Rng, frame: Rect) -> Rect {
  (left, top) = (rng.below(frame.right), rng.below(frame.bottom))
  right = min(left + 1 + rng.below(40), frame.right)
  rect(left, top, right, min(top + 1 + rng.below(40), frame.bottom))
}

test "a square is the one that trying every place finds" {
  var rng = random.new(1), found = 0, moved = 0
  for _ in 0..20_000 {
    frame = rect(0, 0, 1 + rng.below(300), 1 + rng.below(300))
    runner = random_box(edit rng, frame)
    hidden = List.filled_by(rng.below(4), _ => random_box(edit rng, frame))
    square = nearest_square(frame, runner, hidden)
    expect square == square_by_trial(frame, runner, hidden)
    if square is none { continue }
    found += 1
    if square != nearest_square(frame, runner, []) { moved += 1 }
  }

  expect found > 2_000 and moved > 200
}
