// A strict reader of uncompressed PNGs for the other modules' tests, written from the standards.
import crc

pub data Decoded { width: Int, rows: List<List<u8>> }

pub fn adler32(bytes: [u8]) -> u32 {
  var a = 1, b = 0
  for byte in bytes {
    a = (a + byte) % 65_521
    b = (b + a) % 65_521
  }

  u32(b * 65_536 + a)
}

// Fails the test unless the file is 8-bit RGBA, and has only the chunks that every PNG needs.
pub fn decode(file: [u8]) -> Decoded {
  expect file.starts_with([137, 80, 78, 71, 13, 10, 26, 10])
  var chunks = List<List<u8>>(), rest = file[8..]
  while rest.be32(0) is some(size) {
    end = 8 + Int(size)
    expect rest.be32(end) == crc.crc32(0, rest[4..end])
    chunks.push(rest[4..end])
    rest = rest[end + 4..]
  }

  header = chunks.remove(0)
  expect header.starts_with("IHDR") and header[12..] == [8, 6, 0, 0, 0]
  expect chunks.pop() == copy "IEND".bytes and rest.is_empty()
  expect chunks.all(chunk => chunk.starts_with("IDAT"))
  (width, height) = (Int(header.load_be32(4)), Int(header.load_be32(8)))
  filtered = inflate(chunks.flat_map(chunk => copy chunk[4..]))
  expect filtered.size == height * (1 + 4 * width)
  var rows = List<List<u8>>()
  for row in filtered.chunks(1 + 4 * width) {
    expect row[0] == 0
    rows.push(row[1..])
  }

  Decoded { width, rows }
}

fn inflate(stream: [u8]) -> List<u8> {
  expect stream[0] == 0x78 and stream.load_be16(0) % 31 == 0 and stream[1] & 0x20 == 0
  var bytes = List<u8>(), rest = stream[2..], is_last = false
  while not is_last {
    size = Int(rest.load_le16(1))
    expect rest[0] <= 1 and size + rest.load_le16(3) == 0xffff
    is_last = rest[0] == 1
    bytes.extend(rest[5..5 + size])
    rest = rest[5 + size..]
  }

  expect rest == adler32(bytes).be_bytes()
  bytes
}
