// Writes an 8-bit RGBA PNG, with no compression. A file is its `head`, then bands of rows, and then
// its `tail`. Each band is made of whole chunks, so different cores can encode them.
import crc
import ./adler { Sums }

const signature: [u8] = [0x89, 'P', 'N', 'G', '\r', '\n', 0x1a, '\n']
const eight_bit_rgba: [u8] = [8, 6, 0, 0, 0]
const zlib_header: [u8] = [0x78, 0x01]
const unfiltered: [u8] = [0]

// Each chunk of a band holds one of deflate's stored blocks.
const max_block_size = 65_535
const block_header_size = 5
const chunk_header_size = 8
const chunk_checksum_size = 4
const headers_size = chunk_header_size + block_header_size

fn block_header(size: u16, is_last: Bool) -> List<u8> {
  concat([[u8(Int(is_last))], size.le_bytes(), (~size).le_bytes()])
}

fn chunk(kind: Str, contents: [u8]) -> List<u8> {
  checked = concat([kind, contents])
  concat([u32(contents.size).be_bytes(), checked, crc.crc32(0, checked).be_bytes()])
}

pub fn head(width: Size, height: Size) -> List<u8> {
  header = concat([u32(width).be_bytes(), u32(height).be_bytes(), eight_bit_rgba])
  concat([signature, chunk("IHDR", header), chunk("IDAT", zlib_header)])
}

// `sums` are those of all the bands.
pub fn tail(sums: Sums) -> List<u8> {
  chunk("IDAT", concat([block_header(0, true), sums.checksum().be_bytes()])) + chunk("IEND", [])
}

pub data Band { bytes: List<u8>, sums: Sums }

// `bytes` ends with the block that's being filled, and has room for its headers before it.
pub type Encoder { bytes: List<u8>, block_size: Size = 0, sums: Sums = Sums {} }

pub fn Encoder.new(rows: Size, row_size: Size) -> Encoder {
  size = rows * (unfiltered.size + row_size)
  var bytes = List<u8>()
  bytes.reserve(size + size.ceil_div(max_block_size) * (headers_size + chunk_checksum_size))
  Encoder { bytes }
}

pub fn Encoder.add_row(edit self, pixels: [u8]) {
  @add(unfiltered)
  @add(pixels)
}

inline fn Encoder.add(edit self, bytes: [u8]) {
  var rest = bytes
  while not rest.is_empty() {
    if @block_size == 0 { @bytes.grow_by(headers_size, 0) }
    taken = min(rest.size, max_block_size - @block_size)
    @bytes.extend(rest[..taken])
    @block_size += taken
    rest = rest[taken..]
    if @block_size == max_block_size { @end_block() }
  }
}

fn Encoder.end_block(edit self) {
  edit unfinished = @bytes[@bytes.size - @block_size - headers_size..]
  size = u32(block_header_size + @block_size).be_bytes()
  headers = concat([size, "IDAT", block_header(u16(@block_size), false)])
  for at, byte in headers { unfinished[at] = byte }
  @sums.append(Sums.of(unfinished[headers_size..]))
  checksum = crc.crc32(0, unfinished[size.size..])
  @bytes.put_be32(checksum)
  @block_size = 0
}

pub fn Encoder.finish(take self) -> Band {
  if @block_size > 0 { @end_block() }
  Band { bytes: @bytes, sums: @sums }
}
