// The samples were written by Go's image/jpeg, from one picture of 200 by 70 pixels.
const race: [u8] = embed "samples/race.jpg"

fn with_segment(file: [u8], marker: u8, body: [u8]) -> List<u8> {
  var out: List<u8> = [0xff, start_of_image, 0xff, marker]
  out.put_be16(u16(body.size + 2))
  out.extend(body)
  out.extend(file[2..])
  out
}

test "a picture's size comes from its headers" {
  expect parse(race).frame == Rect { left: 0, top: 0, right: 200, bottom: 70 }
}

test "other files, progressive pictures and broken headers are refused" {
  expect parse("GIF89a") fails :not_jpeg
  expect parse(race.replace([0xff, 0xc0], [0xff, 0xc2])) fails :unsupported
  for size in 2..race.size - parse(race).scan.size { expect parse(race[..size]) fails :damaged }
}

test "a picture that a viewer would turn is refused" {
  orientation = u8(each(1..9))
  tiff: List<u8> = if each(true, false) {
    ['I', 'I', 42, 0, 8, 0, 0, 0, 1, 0, 0x12, 1, 3, 0, 1, 0, 0, 0, orientation, 0, 0, 0]
  } else {
    ['M', 'M', 0, 42, 0, 0, 0, 8, 0, 1, 1, 0x12, 0, 3, 0, 0, 0, 1, 0, orientation, 0, 0]
  }

  file = with_segment(race, exif_segment, concat(["Exif\0\0", tiff]))
  if orientation == 1 {
    expect parse(file).frame == parse(race).frame
  } else {
    expect parse(file) fails :rotated
  }
}
