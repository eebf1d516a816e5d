// Crops a JPEG without decoding its pixels, by copying just the blocks that are inside. So the crop
// loses no quality, and its file holds nothing of the rest of the picture.
part of jpeg

// Returns a file of the pixels in `area`. It has none of the original's metadata, where a thumbnail
// could show the whole picture.
pub fn Jpeg.crop(self, area: Rect) -> List<u8> {
  require area.is_cut_of(@frame)

  var out: List<u8> = [0xff, start_of_image]
  @put_color_signs(edit out)
  for segment in @color_segments { put_segment(edit out, segment.marker, segment.body) }

  var frame_body = copy @frame_segment.body[..1]
  frame_body.put_be16(u16(area.bottom - area.top))
  frame_body.put_be16(u16(area.right - area.left))
  frame_body.extend(@frame_segment.body[5..])
  put_segment(edit out, @frame_segment.marker, frame_body)

  // Channels that shared an AC table still do, since a baseline file has room for only two.
  put_table(edit out, 0, plain_dc_table)
  var ac_tables = List<HuffmanTable>(), scan_body: List<u8> = [u8(@channels.size)]
  for channel in @channels {
    ac_tables.push_unique(channel.ac)
    slot = ac_tables.find(channel.ac) else panic("it has just been added")
    scan_body.extend([channel.id, u8(slot)])
  }

  for slot, table in ac_tables { put_table(edit out, u8(0x10 + slot), table) }
  scan_body.extend([0, 63, 0])  // all 64 values of each block, in full
  put_segment(edit out, start_of_scan, scan_body)
  put_scan(edit out, @copy_blocks(area))
  out.extend([0xff, end_of_image])
  out
}

// These are written afresh, since the original's may hold a thumbnail or text too. A JFIF segment
// says YCbCr, which a viewer supposes anyway unless there's some other sign.
fn Jpeg.put_color_signs(self, edit out: List<u8>) {
  transform = @color_signs.adobe_transform
  has_other_sign = transform is not none or @channels.any(channel => channel.id is not 1..=3)
  if @color_signs.has_jfif and has_other_sign {
    // version 1.1, with square pixels and no thumbnail
    put_segment(edit out, jfif_segment, concat(["JFIF\0", [1, 1, 0, 0, 1, 0, 1, 0, 0]]))
  }

  if transform is some(code) {
    // version 100, with no flags
    put_segment(edit out, adobe_segment, concat(["Adobe", [0, 100, 0, 0, 0, 0, code]]))
  }
}

fn Jpeg.copy_blocks(self, area: Rect) -> bits.Writer {
  var unit_width = 8, unit_height = 8
  for channel in @channels {
    unit_width = max(unit_width, 8 * channel.across)
    unit_height = max(unit_height, 8 * channel.down)
  }

  var scan = read_scan(@scan), writer = bits.Writer.new(), units_read = 0
  var coders = @channels.map(channel => Coder {
    blocks_per_unit: channel.across * channel.down,
    dc: code_lookup(channel.dc),
    ac: code_lookup(channel.ac),
  })

  for y in 0..area.bottom by unit_height {
    for x in 0..@frame.right by unit_width {
      if @units_per_restart > 0 and units_read > 0 and units_read % @units_per_restart == 0 {
        scan.restart(units_read / @units_per_restart - 1)
        for edit coder in coders { coder.level_read = 0 }
      }

      units_read += 1
      is_kept = y >= area.top and area.left <= x < area.right
      for edit coder in coders {
        for _ in 0..coder.blocks_per_unit { coder.pass_block(edit scan, edit writer, is_kept) }
      }
    }
  }

  writer
}

// ## Blocks

// A block is its average level (DC), stored as a difference from the channel's previous block, and
// then its detail (AC). The detail is copied bit for bit, and the difference is worked out again.
type Coder {
  blocks_per_unit: Int,
  dc: List<Code>,
  ac: List<Code>,
  level_read: Int = 0,
  level_written: Int = 0,
}

fn Coder.pass_block(edit self, edit scan: Scan, edit writer: bits.Writer, is_kept: Bool) {
  @level_read += scan.read_difference(@dc)
  if @level_read is not -1024..=1023 { fail BadJpeg.damaged }

  detail_start = scan.position
  scan.skip_detail(@ac)
  if not is_kept { return }

  put_difference(edit writer, @level_read - @level_written)
  @level_written = @level_read
  for at in detail_start..scan.position by 32 {
    count = min(32, scan.position - at)
    writer.put(Int(bits.peek_at(scan.bytes, at) >> (64 - count)), count)
  }
}

// ## Reading

// `size` is the code's length in bits, or 0 if no code starts with these bits.
data Code { size: u8, symbol: u8 }

// Returns the code that each 16 bits start with.
fn code_lookup(table: HuffmanTable) -> List<Code> {
  var lookup = List<Code>(), next = 0
  for index, count in table.counts {
    for symbol in table.symbols[next..next + count] {
      lookup.grow_by(1 << (15 - index), Code { size: u8(index + 1), symbol })
      if lookup.size > 1 << 16 { fail BadJpeg.damaged }
    }

    next += count
  }

  lookup.grow_to(1 << 16, Code { size: 0, symbol: 0 })
  lookup
}

// The coded blocks, without their escapes and markers. `position` and `restarts` count bits.
type Scan { bytes: List<u8> = [], restarts: List<Int> = [], position: Size = 0 }

fn read_scan(stored: [u8]) -> Scan {
  var scan = Scan {}, at = 0
  loop {
    escape = at + (stored[at..].find(0xff) else fail BadJpeg.damaged)
    scan.bytes.extend(stored[at..escape])
    at = escape + 2
    match stored.get(escape + 1) else fail BadJpeg.damaged {
      0 => scan.bytes.push(0xff)
      0xd0..=0xd7 => scan.restarts.push(8 * scan.bytes.size)
      0xff => at -= 1  // Any number of these may come before a marker.
      else => return scan
    }
  }
}

// A viewer starts afresh at each marker. If we were anywhere else, our blocks wouldn't be in the
// places where it shows them.
fn Scan.restart(edit self, index: Int) {
  @position = @position.round_up(8)
  if @restarts.get(index) != some(@position) { fail BadJpeg.damaged }
}

inline fn Scan.read_symbol(edit self, lookup: [Code]) -> Int {
  code = lookup[Int(bits.peek_at(@bytes, @position) >> 48)]
  if code.size == 0 { fail BadJpeg.damaged }
  @position += code.size
  code.symbol
}

// A symbol gives the number of bits that follow. A leading 0 among them marks a negative number.
fn Scan.read_difference(edit self, lookup: [Code]) -> Int {
  size = @read_symbol(lookup)
  if size == 0 { return 0 }
  if size > 11 { fail BadJpeg.damaged }
  stored = Int(bits.peek_at(@bytes, @position) >> (64 - size))
  @position += size
  if stored < 1 << (size - 1) { stored - (1 << size) + 1 } else { stored }
}

// Each symbol has a number of zeros to skip, and then the size of the next value.
fn Scan.skip_detail(edit self, lookup: [Code]) {
  var values_left = 63
  while values_left > 0 {
    symbol = @read_symbol(lookup)
    (zeros, size) = (symbol >> 4, symbol & 15)
    if size == 0 and zeros < 15 { break }  // The rest are all zeros.
    values_left -= zeros + 1
    @position += size
  }

  if values_left < 0 or @position > 8 * @bytes.size { fail BadJpeg.damaged }
}

// ## Writing

// The original's DC table may have no code for a difference that only the crop has. In this one,
// each size's code is that size, in four bits.
const plain_dc_table = HuffmanTable {
  counts: [0, 0, 0, 12, 0, 0, 0, 0, 0, 0, 0, 0, 0, 0, 0, 0],
  symbols: [0, 1, 2, 3, 4, 5, 6, 7, 8, 9, 10, 11],
}

fn put_difference(edit writer: bits.Writer, difference: Int) {
  var size = 0
  while difference.abs() >= 1 << size { size += 1 }
  writer.put(size, 4)
  writer.put(if difference < 0 { difference - 1 } else { difference }, size)
}

fn put_segment(edit out: List<u8>, marker: u8, body: [u8]) {
  out.extend([0xff, marker])
  out.put_be16(u16(body.size + 2))
  out.extend(body)
}

fn put_table(edit out: List<u8>, slot: u8, table: HuffmanTable) {
  put_segment(edit out, huffman_tables, concat([[slot], table.counts, table.symbols]))
}

// Fills the last byte with ones, and escapes each byte that would start a marker.
fn put_scan(edit out: List<u8>, take writer: bits.Writer) {
  writer.put(0xff, (8 - writer.pending % 8) % 8)
  out.append(writer.finish().replace([0xff], [0xff, 0]))
}
