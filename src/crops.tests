import ./scenes/boxes { rect }

const frame = rect(0, 0, 100, 70)
const subject = rect(20, 20, 40, 40)

test "a crop stops short of someone beside or above the runner" {
  expect largest_crop(frame, subject, []) == frame
  expect largest_crop(frame, subject, [rect(70, 5, 90, 60)]) == rect(0, 0, 64, 70)
  expect largest_crop(frame, subject, [rect(10, 0, 90, 3)]) == rect(0, 16, 100, 70)
  expect largest_crop(frame, subject, [rect(48, 0, 49, 70), rect(15, 0, 16, 70)])
    == rect(16, 0, 48, 70)
}

test "a picture is withheld if the two can't be cut apart" {
  for box in [subject, frame, rect(30, 30, 60, 60), rect(47, 20, 60, 40)] {
    expect largest_crop(frame, subject, [box]) is none
  }
}

type Corner = Int where 0 <= it <= 60
type Side = Int where 1 <= it <= 10
data SmallBox { x: Corner, y: Corner, width: Side, height: Side }

fn SmallBox.rect(self) -> Rect { rect(@x + 20, @y, @x + 20 + @width, @y + @height) }

// Tries every way to cut the frame, and returns 0 if none is safe.
fn largest_area_by_trial(wanted: Rect, hidden: [Rect]) -> Int {
  var largest = 0
  for left in [0, 16, 32, 48, 64, 80, 96].filter(x => x <= wanted.left) {
    for right in [16, 32, 48, 64, 80, 96, 100].filter(x => x >= wanted.right) {
      for top in [0, 16, 32, 48, 64].filter(y => y <= wanted.top) {
        for bottom in [16, 32, 48, 64, 70].filter(y => y >= wanted.bottom) {
          is_safe = hidden.all(box => {
            box.right <= left or box.left >= right or box.bottom <= top or box.top >= bottom
          })

          if is_safe { largest = max(largest, (right - left) * (bottom - top)) }
        }
      }
    }
  }

  largest
}

test "no safe crop is larger" (runner: SmallBox, others: List<SmallBox>) {
  hidden = others.first_items(6).map(box => box.rect())
  area = largest_crop(frame, runner.rect(), hidden)?.area() else 0
  expect area == largest_area_by_trial(runner.rect(), hidden)
}
