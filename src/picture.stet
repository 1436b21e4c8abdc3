// Netpbm's picture formats.
import io
import system { Stat }
import ./camera { Color }

// An assembled picture is a PAM, since that has an alpha channel to mark incomplete rows with, and
// no limit on its height.
pub fn pam_header(width: Size, height: Size) -> Text {
  "P7\nWIDTH {width}\nHEIGHT {height}\nDEPTH 4\nMAXVAL 255\nTUPLTYPE RGB_ALPHA\nENDHDR\n"
}

// A picture that's small enough to hold whole. Each pixel is three bytes: red, green and blue.
pub data Picture { width: Size, height: Size, pixels: List<u8> }
  where width > 0 and height > 0 and pixels.size == 3 * width * height

pub fn Picture.value(self, column: Size, row: Size, color: Color) -> u8 {
  require column < @width, row < @height

  @pixels[3 * (row * @width + column) + Int(color)]
}

pub fn Picture.to_ppm(self) -> List<u8> { concat(["P6\n{@width} {@height}\n255\n", @pixels]) }

pub table BadPpm | message: Str {
  bad_header     | "it isn't a binary PPM picture (P6)"
  not_eight_bits | "its largest value isn't 255"
  wrong_size     | "it doesn't have as many pixels as its header says"
}

data Header { width: Size, height: Size, size: Size }

fn Header.file_size(self) -> i128 { 3 * i128(@width) * i128(@height) + @size }

fn read_header(file: [u8]) -> Header {
  if not file.starts_with("P6") { fail BadPpm.bad_header }
  var at: Size = 2
  width = header_number(file, edit at)
  height = header_number(file, edit at)
  if header_number(file, edit at) != 255 { fail BadPpm.not_eight_bits }

  // Just one space ends the header, since the first pixel may look like another.
  if not (file.get(at) is some(byte) and spaces.has(byte)) { fail BadPpm.bad_header }
  Header { width, height, size: at + 1 }
}

pub fn from_ppm(file: [u8]) -> Picture {
  header = read_header(file)
  if header.file_size() != file.size { fail BadPpm.wrong_size }
  Picture { width: header.width, height: header.height, pixels: file[header.size..] }
}

// A picture that's read a row at a time, so that it needn't be in memory.
pub type Rows { pub readonly width: Size, pub readonly height: Size, pixels: Pixels }

type Pixels = held(List<u8>) | in_file(file: io.File, start: Size, as_opened: Stat)

pub fn Picture.rows(take self) -> Rows {
  Rows { width: @width, height: @height, pixels: :held(@pixels) }
}

const usual_header_size = 256
const bytes_per_read = 32 * 1024

pub fn open_ppm(path: Path) -> Rows {
  // A pipe, a very long header or a flaw is left to the plain reader.
  (open_in_place(path) catch _ { none }) else from_ppm(io.read(path)).rows()
}

fn open_in_place(path: Path) -> Rows? {
  if io.stat(path)?.kind != :file { return none }
  file = io.open(path)
  as_opened = file.stat()
  header = read_header(try file.read_exact(0, usual_header_size))
  if header.file_size() != as_opened.size { return none }
  Rows {
    width: header.width,
    height: header.height,
    pixels: :in_file(file, header.size, as_opened),
  }
}

pub fn Rows.each_row(self, visit: fn([u8])) {
  row_size = 3 * @width
  match @pixels {
    :held(pixels) => for row in pixels.chunks(row_size) { visit(row) }
    :in_file(file, start, as_opened) => {
      rows_per_read = bytes_per_read.ceil_div(row_size)
      var buffer = List.filled(rows_per_read * row_size, u8(0))
      for first in 0..@height by rows_per_read {
        edit rows = buffer[..min(rows_per_read, @height - first) * row_size]
        if file.read_at(start + first * row_size, edit rows) < rows.size {
          fail file.error(:changed)
        }

        for row in rows.chunks(row_size) { visit(row) }
      }

      if file.stat().modified != as_opened.modified { fail file.error(:changed) }
    }
  }
}

const digits = ascii_set("0123456789")
const spaces = ascii_set(" \t\r\n")
const line_ends = ascii_set("\r\n")

// Reads a positive number, and the spaces and comments before it.
fn header_number(file: [u8], edit at: Size) -> Size {
  var start = file.skip(at, spaces)
  while file.get(start) == '#' {
    start = file.skip(start + file[start..].find_in_or_end(line_ends), spaces)
  }

  at = file.skip(start, digits)
  number = file[start..at].parse_digits(10) else fail BadPpm.bad_header
  if number == 0 { fail BadPpm.bad_header }
  Size.of(number) else fail BadPpm.bad_header
}
