// Reads and crops a JPEG file (ITU-T T.81) of the sequential kind that cameras write. This part
// reads the headers.
part jpeg_crop

import cursor { Cursor }
import cursor/bits
import ./crops { Rect }

pub type BadJpeg = not_jpeg | unsupported | rotated | damaged

const start_of_image = 0xd8
const end_of_image = 0xd9
const baseline_frame = 0xc0
const extended_frame = 0xc1
const huffman_tables = 0xc4
const quantization_tables = 0xdb
const restart_interval = 0xdd
const start_of_scan = 0xda
const jfif_segment = 0xe0
const exif_segment = 0xe1
const profile_segment = 0xe2
const adobe_segment = 0xee

data Segment { marker: u8, body: [u8] }

// `counts[i]` of the symbols have a code of i + 1 bits.
data HuffmanTable { counts: [u8], symbols: [u8] }

// A color channel. Each unit of the picture has `across` by `down` of its 8-pixel blocks.
data Channel { id: u8, across: Int, down: Int, dc: HuffmanTable, ac: HuffmanTable }

// With the channels' ids, these tell a viewer whether the channels are YCbCr or RGB.
data ColorSigns { has_jfif: Bool = false, adobe_transform: u8? = none }

pub type Jpeg {
  pub readonly frame: Rect,
  frame_segment: Segment,
  color_segments: List<Segment>,  // the quantization tables and the color profile
  color_signs: ColorSigns,
  channels: List<Channel>,
  units_per_restart: Int,  // 0 if there are no restart markers
  scan: [u8],              // from the first coded pixel to the end of the file
}

pub fn parse(file: [u8]) -> Jpeg {
  if not file.starts_with([0xff, start_of_image]) { fail BadJpeg.not_jpeg }
  read_headers(file[2..]) catch cursor.Error(_) { fail BadJpeg.damaged }
}

fn read_headers(bytes: [u8]) -> Jpeg {
  var input = cursor.new(bytes), color_segments = List<Segment>(), units_per_restart = 0
  var tables = Map<u8, HuffmanTable>(), found_frame: Segment? = none, color_signs = ColorSigns {}
  loop {
    segment = read_segment(edit input)
    match segment.marker {
      jpeg.baseline_frame | jpeg.extended_frame => found_frame = segment
      jpeg.huffman_tables => for (slot, table) in read_tables(segment.body) { tables[slot] = table }
      0xc2..=0xcf => fail BadJpeg.unsupported  // progressive, lossless or arithmetic coding
      jpeg.quantization_tables => color_segments.push(segment)
      jpeg.jfif_segment => if segment.body.starts_with("JFIF\0") { color_signs.has_jfif = true }
      jpeg.adobe_segment => if segment.body.starts_with("Adobe") and segment.body.size >= 12 {
        color_signs.adobe_transform = segment.body[11]
      }
      jpeg.profile_segment => if segment.body.starts_with("ICC_PROFILE") {
        color_segments.push(segment)
      }
      jpeg.exif_segment => if is_rotated(segment.body) { fail BadJpeg.rotated }
      jpeg.restart_interval => units_per_restart = segment.body.be16(0) else fail BadJpeg.damaged
      jpeg.start_of_scan => {
        frame_segment = found_frame else fail BadJpeg.damaged
        return Jpeg {
          frame: read_frame(frame_segment.body),
          frame_segment,
          color_segments,
          color_signs,
          channels: read_channels(frame_segment.body, segment.body, tables),
          units_per_restart,
          scan: input.rest,
        }
      }
      else => {}
    }
  }
}

fn read_segment(edit input: Cursor) -> Segment {
  if input.u8() != 0xff { fail BadJpeg.damaged }
  var marker = input.u8()
  while marker == 0xff { marker = input.u8() }
  size = Int(input.be16())
  Segment { marker, body: input.bytes(size - 2) }
}

// A table's slot has its class in the high four bits, which is 0 for DC and 1 for AC.
fn read_tables(body: [u8]) -> List<(u8, HuffmanTable)> {
  var input = cursor.new(body), tables = List<(u8, HuffmanTable)>()
  while not input.is_at_end() {
    slot = input.u8()
    counts = input.bytes(16)
    symbol_count = counts.sum(count => Int(count))
    if symbol_count > 256 { fail BadJpeg.damaged }
    tables.push((slot, HuffmanTable { counts, symbols: input.bytes(symbol_count) }))
  }

  tables
}

fn read_frame(body: [u8]) -> Rect {
  var input = cursor.new(body)
  (precision, height, width) = (input.u8(), input.be16(), input.be16())
  if precision != 8 or height == 0 or width == 0 { fail BadJpeg.unsupported }
  Rect { left: 0, top: 0, right: width, bottom: height }
}

// Joins the frame's list of channels with the scan's, which has to have all of them.
fn read_channels(
  frame_body: [u8],
  scan_body: [u8],
  tables: Map<u8, HuffmanTable>,
) -> List<Channel> {
  var frame = cursor.new(frame_body), scan = cursor.new(scan_body), channels = List<Channel>()
  _ = frame.bytes(5)
  count = frame.u8()
  if count is not 1 | 3 or scan.u8() != count { fail BadJpeg.unsupported }
  for _ in 0..count {
    (id, sampling, _) = (frame.u8(), Int(frame.u8()), frame.u8())
    (scan_id, slots) = (scan.u8(), scan.u8())

    // A lone channel's blocks aren't grouped, whatever its sampling says.
    (across, down) = if count == 1 { (1, 1) } else { (sampling >> 4, sampling & 15) }
    if scan_id != id or across is not 1..=2 or down is not 1..=2 { fail BadJpeg.unsupported }
    dc = tables.get(slots >> 4) else fail BadJpeg.damaged
    ac = tables.get(0x10 | (slots & 15)) else fail BadJpeg.damaged
    channels.push(Channel { id, across, down, dc, ac })
  }

  if not frame.is_at_end() { fail BadJpeg.damaged }
  channels
}

// Whether Exif data tells a viewer to turn or mirror the picture. The crew would mark their boxes
// on it as it's shown, and a crop of the stored pixels would then hide the wrong part.
fn is_rotated(body: [u8]) -> Bool {
  tiff = body.strip_prefix("Exif\0\0") else return false
  order: cursor.ByteOrder = if tiff.starts_with("II") { :little } else { :big }
  var header = cursor.new(tiff), entries = cursor.new(tiff)
  _ = header.bytes(4)
  _ = entries.bytes(header.u32(order))
  for _ in 0..entries.u16(order) {
    var entry = cursor.new(entries.bytes(12))
    if entry.u16(order) == 0x0112 {
      _ = entry.bytes(6)
      return entry.u16(order) > 1
    }
  }

  false
}
