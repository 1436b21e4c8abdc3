// Netpbm's picture formats.
import ./camera { Color }

// An assembled picture is a PAM, since that has an alpha channel to mark incomplete rows with, and
// no limit on its height.
pub fn pam_header(width: Size, height: Size) -> Text {
  "P7\nWIDTH {width}\nHEIGHT {height}\nDEPTH 4\nMAXVAL 255\nTUPLTYPE RGB_ALPHA\nENDHDR\n"
}

// A picture that's small enough to hold whole. Each pixel is three bytes: red, green and blue.
pub data Picture { width: Size, height: Size, pixels: List<u8> }
  where width > 0 and height > 0 and pixels.size == 3 * width * height

pub fn Picture.value(self, column: Size, row: Size, color: Color) -> u8 {
  require column < @width, row < @height

  @pixels[3 * (row * @width + column) + Int(color)]
}

pub fn Picture.to_ppm(self) -> List<u8> { concat(["P6\n{@width} {@height}\n255\n", @pixels]) }

pub table BadPpm | message: Str {
  bad_header     | "it isn't a binary PPM picture (P6)"
  not_eight_bits | "its largest value isn't 255"
  wrong_size     | "it doesn't have as many pixels as its header says"
}

pub fn from_ppm(file: [u8]) -> Picture {
  if not file.starts_with("P6") { fail BadPpm.bad_header }
  var at: Size = 2
  width = header_number(file, edit at)
  height = header_number(file, edit at)
  if header_number(file, edit at) != 255 { fail BadPpm.not_eight_bits }

  // Just one space ends the header, since the first pixel may look like another.
  if not (file.get(at) is some(byte) and spaces.has(byte)) { fail BadPpm.bad_header }
  pixels = file[at + 1..]
  if 3 * i128(width) * i128(height) != pixels.size { fail BadPpm.wrong_size }
  Picture { width, height, pixels }
}

const digits = ascii_set("0123456789")
const spaces = ascii_set(" \t\r\n")
const line_ends = ascii_set("\r\n")

// Reads a positive number, and the spaces and comments before it.
fn header_number(file: [u8], edit at: Size) -> Size {
  var start = file.skip(at, spaces)
  while file.get(start) == '#' {
    start = file.skip(start + file[start..].find_in_or_end(line_ends), spaces)
  }

  at = file.skip(start, digits)
  number = file[start..at].parse_digits(10) else fail BadPpm.bad_header
  if number == 0 { fail BadPpm.bad_header }
  Size.of(number) else fail BadPpm.bad_header
}
