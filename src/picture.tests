import system { FakeDisk }

with Fs, Disk, FileInfo, FileControl = FakeDisk.new()

test "a PPM with comments, whose first pixel looks like spaces" {
  picture = from_ppm("P6 # made by hand\n#\r2\t1\n255\n\n  abc")
  expect (picture.width, picture.height) == (2, 1)
  expect picture.value(0, 0, :red) == '\n' and picture.value(1, 0, :green) == 'b'
}

test "a picture reads back as it was written" (pixels: [u8; 18]) {
  picture = Picture { width: 3, height: 2, pixels: copy pixels[..] }
  expect from_ppm(picture.to_ppm()) == picture
}

test "other files are refused" {
  expect from_ppm(
    each("", "P3 1 1 255 1 2 3", "P6 0 1 255 ", "P6 1 1 255", "P6 1 # 1")
  ) fails :bad_header
  expect from_ppm("P6 1 99999999999999999999999 255 abc") fails :bad_header
  expect from_ppm("P6 1 1 65535 aabbcc") fails :not_eight_bits
  expect from_ppm(each("P6 1 1 255 ab", "P6 1 1 255 abcd")) fails :wrong_size
  expect from_ppm("P6 4294967296 4294967296 255 ") fails :wrong_size
}

test "no damage to a PPM makes the reader panic" (position: u8, new_byte: u8?) {
  var file = copy "P6 #c\n2 1\n255\nabcdef".bytes
  index = Int(position) % file.size
  if new_byte is some(byte) { file[index] = byte } else { file.truncate(index) }
  picture = from_ppm(file) catch _ { return }
  expect file.ends_with(picture.pixels)
}

fn all_rows(rows: Rows) -> List<u8> {
  var pixels = List<u8>()
  rows.each_row(row => pixels.extend(row))
  pixels
}

test "a PPM's rows are its pixels, however long it and its header are" {
  (comment, height) = ("x".repeat(each(0, 238, 240, 242, 244, 300)), each(1, 9000))
  pixels = List.filled_by(3 * 3 * height, i => u8(i % 251))
  io.save("ppm", concat(["P6 #{comment}\n3 {height} 255\n", pixels]))
  rows = open_ppm("ppm")
  expect (rows.width, rows.height) == (3, height) and all_rows(rows) == pixels
}

test "a PPM that's cut short is refused, before it's opened or after" {
  io.save("ppm", concat(["P6 10 10 255\n", List.filled(300, u8(1))]))
  rows = open_ppm("ppm")
  io.open_to_write("ppm").resize(300)
  expect all_rows(rows) fails io.Error { reason: :changed, .. }
  expect open_ppm("ppm") fails BadPpm(:wrong_size)
}
