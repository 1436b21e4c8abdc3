// Writes an 8-bit RGBA PNG a row at a time, with no compression.
import crc
import ./adler { Residues }

const signature: [u8] = [0x89, 'P', 'N', 'G', '\r', '\n', 0x1a, '\n']
const eight_bit_rgba: [u8] = [8, 6, 0, 0, 0]
const zlib_header: [u8] = [0x78, 0x01]
const unfiltered: [u8] = [0]

// The rows go in deflate's stored blocks, and each block has a chunk of its own.
const max_block_size = 65_535
const block_header_size = 5

// A chunk has its size and kind before its contents, and a checksum after them.
const chunk_overhead = 12

pub fn file_size(width: Size, height: Size) -> Size {
  rows = height * (unfiltered.size + 4 * width)
  blocks = rows.ceil_div(max_block_size)
  ends = head(width, height).size + tail(0).size
  ends + rows + blocks * (chunk_overhead + block_header_size)
}

fn head(width: Size, height: Size) -> List<u8> {
  header = concat([u32(width).be_bytes(), u32(height).be_bytes(), eight_bit_rgba])
  concat([signature, chunk("IHDR", header), chunk("IDAT", zlib_header)])
}

fn tail(checksum: u32) -> List<u8> {
  chunk("IDAT", concat([block_header(0, true), checksum.be_bytes()])) + chunk("IEND", [])
}

fn chunk(kind: Str, contents: [u8]) -> List<u8> {
  checked = concat([kind, contents])
  concat([u32(contents.size).be_bytes(), checked, crc.crc32(0, checked).be_bytes()])
}

fn block_header(size: u16, is_last: Bool) -> List<u8> {
  concat([[u8(Int(is_last))], size.le_bytes(), (~size).le_bytes()])
}

// Each of its methods passes the file's next bytes to `add`.
pub type Encoder { block: List<u8>, sums: Residues = Residues {} }

pub fn Encoder.begin<E>(width: Size, height: Size, add: fn([u8]) fails E) -> Encoder {
  add(head(width, height))
  var block = List<u8>()
  block.reserve(max_block_size)
  Encoder { block }
}

pub fn Encoder.add_row<E>(edit self, pixels: [u8], add: fn([u8]) fails E) {
  @store(unfiltered, add)
  @store(pixels, add)
}

pub fn Encoder.finish<E>(take self, add: fn([u8]) fails E) {
  if not @block.is_empty() { @end_block(add) }
  add(tail(@sums.checksum()))
}

inline fn Encoder.store<E>(edit self, bytes: [u8], add: fn([u8]) fails E) {
  var rest = bytes
  while not rest.is_empty() {
    taken = min(rest.size, max_block_size - @block.size)
    @block.extend(rest[..taken])
    rest = rest[taken..]
    if @block.size == max_block_size { @end_block(add) }
  }
}

// This doesn't call `chunk`, which would copy the block.
fn Encoder.end_block<E>(edit self, add: fn([u8]) fails E) {
  opening = concat(["IDAT", block_header(u16(@block.size), false)])
  add(u32(block_header_size + @block.size).be_bytes())
  add(opening)
  add(@block)
  add(crc.crc32(crc.crc32(0, opening), @block).be_bytes())
  @sums.append(Residues.of(@block))
  @block.clear()
}
