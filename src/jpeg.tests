import ./crops { Pixels }

// The samples were written by Go's image/jpeg, from one picture of 200 by 70 pixels.
const race: [u8] = embed "samples/race.jpg"
const middle: [u8] = embed "samples/race_middle.jpg"        // from (32, 16) to (96, 48)
const corner: [u8] = embed "samples/race_corner.jpg"        // from (144, 32) to (200, 70)
const repainted: [u8] = embed "samples/race_repainted.jpg"  // red from (130, 10) to (160, 60)

fn with_segment(file: [u8], marker: u8, body: [u8]) -> List<u8> {
  var out: List<u8> = [0xff, start_of_image]
  put_segment(edit out, marker, body)
  out.extend(file[2..])
  out
}

test "a picture's size comes from its headers" {
  expect parse(race).frame == Rect { left: 0, top: 0, right: 200, bottom: 70 }
}

test "other files, progressive pictures and broken headers are refused" {
  expect parse("GIF89a") fails :not_jpeg
  expect parse(race.replace([0xff, 0xc0], [0xff, 0xc2])) fails :unsupported
  for size in 2..race.size - parse(race).scan.size { expect parse(race[..size]) fails :damaged }
}

test "a picture that a viewer would turn is refused" {
  orientation = u8(each(1..9))
  tiff: List<u8> = if each(true, false) {
    ['I', 'I', 42, 0, 8, 0, 0, 0, 1, 0, 0x12, 1, 3, 0, 1, 0, 0, 0, orientation, 0, 0, 0]
  } else {
    ['M', 'M', 0, 42, 0, 0, 0, 8, 0, 1, 1, 0x12, 0, 3, 0, 0, 0, 1, 0, orientation, 0, 0]
  }

  file = with_segment(race, exif_segment, concat(["Exif\0\0", tiff]))
  if orientation == 1 {
    expect parse(file).frame == parse(race).frame
  } else {
    expect parse(file) fails :rotated
  }
}

fn cut(file: [u8], left: Pixels, top: Pixels, right: Pixels, bottom: Pixels) -> List<u8> {
  parse(file).crop(Rect { left, top, right, bottom })
}

fn whole(file: [u8]) -> List<u8> {
  picture = parse(file)
  picture.crop(picture.frame)
}

test "a crop has what another encoder makes of just those pixels" {
  expect cut(race, 32, 16, 96, 48) == whole(middle)
  expect cut(race, 144, 32, 200, 70) == whole(corner)
  expect cut(cut(race, 16, 16, 128, 70), 16, 0, 80, 32) == whole(middle)
}

test "nothing outside a crop makes a difference to its file" {
  expect cut(race, 0, 0, 128, 70) == cut(repainted, 0, 0, 128, 70)
  expect cut(race, 160, 0, 200, 70) == cut(repainted, 160, 0, 200, 70)
  expect cut(race, 0, 64, 200, 70) == cut(repainted, 0, 64, 200, 70)
  expect cut(race, 0, 0, 144, 70) != cut(repainted, 0, 0, 144, 70)
}

test "a crop keeps the color profile, and drops thumbnails and other extras" {
  for marker in [0xe0, exif_segment, profile_segment, 0xed, 0xfe] {
    expect whole(with_segment(race, u8(marker), middle)) == whole(race)
  }

  expect whole(concat([race, middle])) == whole(race)
  expect whole(with_segment(race, profile_segment, "ICC_PROFILE wide")).contains("ICC_PROFILE wide")
}

const jfif: [u8] = ['J', 'F', 'I', 'F', 0, 1, 2, 1, 0, 72, 0, 72, 0, 0]

fn adobe(transform: u8) -> List<u8> { concat(["Adobe", [0, 100, 0, 0, 0, 0, transform]]) }

// The sample picture, with other ids for its channels in both the frame and the scan.
fn with_ids(ids: [u8]) -> List<u8> {
  race
    .replace([1, 0x22, 0, 2, 0x11, 1, 3], [ids[0], 0x22, 0, ids[1], 0x11, 1, ids[2]])
    .replace([3, 1, 0, 2, 0x11, 3, 0x11], [3, ids[0], 0, ids[1], 0x11, ids[2], 0x11])
}

// What each sign in a file says that its channels are. It calls none of our code.
data Signs { by_jfif: Text? = none, by_adobe: Text? = none, by_ids: Text? = none }

fn signs_in(file: [u8]) -> Signs {
  var signs = Signs {}, at = 2
  while file[at + 1] != 0xda {
    end = at + 2 + Int(file.be16(at + 2) else panic("a segment has a size"))
    (marker, body) = (file[at + 1], file[at + 4..end])
    if marker == 0xe0 and body.size >= 14 and body.starts_with("JFIF\0") { signs.by_jfif = "YCbCr" }
    if marker == 0xee and body.size >= 12 and body.starts_with("Adobe") {
      signs.by_adobe = if body[11] == 0 { "RGB" } else { "YCbCr" }
    }

    if marker == 0xc0 and body[6] == 'R' and body[9] == 'G' and body[12] == 'B' {
      signs.by_ids = "RGB"
    }

    at = end
  }

  signs
}

// This is how libjpeg and Go choose.
fn colors_of(file: [u8]) -> Text {
  signs = signs_in(file)
  signs.by_jfif else signs.by_adobe else signs.by_ids else "YCbCr"
}

test "a crop keeps its colors, when a JFIF segment overrules another sign" {
  misleading = if each(true, false) { with_segment(race, 0xee, adobe(0)) } else { with_ids("RGB") }
  expect colors_of(whole(misleading)) == "RGB"
  expect colors_of(cut(with_segment(misleading, 0xe0, jfif), 16, 0, 80, 64)) == "YCbCr"
}

test "a crop drops an APP14 segment that isn't Adobe's" {
  file = with_segment(with_segment(race, 0xee, "call 555 0100"), 0xe0, jfif)
  expect not whole(file).contains("call 555 0100")
}

// Viewers differ over which sign comes first.
fn colors_by_each_viewer(file: [u8]) -> List<Text> {
  Signs { by_jfif, by_adobe, by_ids } = signs_in(file)
  [
    by_jfif else by_adobe else by_ids else "YCbCr",
    by_adobe else by_jfif else by_ids else "YCbCr",
    by_ids else by_jfif else by_adobe else "YCbCr",
  ]
}

test "any viewer gives a crop the colors that it gives the original" {
  segments: List<(u8, List<u8>)> = [
    (0xe0, jfif),
    (0xe0, concat(["JFXX\0", jfif])),
    (0xee, adobe(0)),
    (0xee, adobe(1)),
    (0xee, adobe(0)[..11]),
    (0xee, concat(["Other", adobe(0)[5..]])),
  ]

  var file = if each(true, false) { with_ids("RGB") } else { with_ids([1, 2, 3]) }
  for _ in 0..each(0..=3) {
    (marker, body) = segments[each(0..segments.size)]
    file = with_segment(file, marker, body)
  }

  expect colors_by_each_viewer(cut(file, 16, 0, 80, 64)) == colors_by_each_viewer(file)
}

test "no text in any kind of extra segment reaches a crop, except in its color profile" {
  marker = if each(true, false) { u8(each(0xe0..=0xef)) } else { u8(0xfe) }
  starts: List<List<u8>> = [[], jfif[..5], jfif, adobe(1)[..5], adobe(1)]
  base = if each(true, false) { with_segment(race, 0xee, adobe(0)) } else { with_ids("RGB") }
  file = with_segment(base, marker, concat([starts[each(0..starts.size)], "call 555 0100"]))
  for text in ["call", "555", "0100"] { expect not whole(file).contains(text) }
}

test "a file that's cut short is refused" {
  size = race.size - each(1, 2, 3, 1000)
  expect whole(race[..size]) fails :damaged
  expect whole(concat([race[..size - 20], [0xff, end_of_image]])) fails :damaged
}

// How a made-up picture is stored: the blocks of each channel in a unit, and how often it restarts.
data Layout { sampling: List<(Int, Int)>, units_per_restart: Int }

// Writes the part of an endless picture that's in `area`. Each block's brightness and one detail
// depend only on its place. Every symbol has a code of four bits.
fn made_up(layout: Layout, area: Rect) -> List<u8> {
  var frame: List<u8> = [8], scan: List<u8> = [u8(layout.sampling.size)]
  frame.put_be16(u16(area.bottom - area.top))
  frame.put_be16(u16(area.right - area.left))
  frame.push(u8(layout.sampling.size))
  for id, (across, down) in layout.sampling {
    frame.extend([u8(id), u8(across * 16 + down), 0])
    scan.extend([u8(id), 0])
  }

  var out: List<u8> = [0xff, start_of_image]
  put_segment(edit out, baseline_frame, frame)
  for slot in [0, 0x10] { put_table(edit out, u8(slot), plain_dc_table) }
  put_segment(edit out, restart_interval, u16(layout.units_per_restart).be_bytes())
  put_segment(edit out, start_of_scan, concat([scan, [0, 63, 0]]))

  (width, height) = (8 * layout.sampling[0].0, 8 * layout.sampling[0].1)
  var writer = bits.Writer.new(), levels = [0; 3], done = 0
  for y in area.top..area.bottom by height {
    for x in area.left..area.right by width {
      if layout.units_per_restart > 0 and done > 0 and done % layout.units_per_restart == 0 {
        put_scan(edit out, replace(edit writer, bits.Writer.new()))
        out.extend([0xff, u8(0xd0 + (done / layout.units_per_restart - 1) % 8)])
        levels = [0; 3]
      }

      done += 1
      for id, (across, down) in layout.sampling {
        for block in 0..across * down {
          level = (x * 131 + y * 57 + id * 300 + block * 71) % 2048 - 1024
          put_difference(edit writer, level - levels[id])
          levels[id] = level
          put_difference(edit writer, if level == 0 { 1 } else { level })
          writer.put(0, 4)
        }
      }
    }
  }

  put_scan(edit out, writer)
  out.extend([0xff, end_of_image])
  out
}

test "gray pictures, each kind of color sampling and restart markers are all cropped" {
  (across, down) = (each(1, 2), each(1, 2))
  sampling: List<(Int, Int)> = if each(true, false) {
    [(1, 1)]
  } else {
    [(across, down), (1, 1), (1, 1)]
  }

  file = made_up(
    Layout { sampling, units_per_restart: each(0, 1, 5) },
    Rect { left: 0, top: 0, right: 75, bottom: 50 },
  )

  area = Rect { left: each(0, 32), top: each(0, 16), right: each(48, 75), bottom: each(32, 50) }
  expect parse(file).crop(area) == whole(made_up(Layout { sampling, units_per_restart: 0 }, area))
}
