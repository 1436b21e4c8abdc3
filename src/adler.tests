import ./png_rig

expect Residues.of("Wikipedia").checksum() == 0x11e6_0398

test "pieces that are summed apart have the checksum of the whole" (pieces: List<List<u8>>) {
  var sums = Residues {}
  for piece in pieces { sums.append(Residues.of(piece)) }
  expect sums.checksum() == png_rig.adler32(pieces.flat_map(piece => piece))
}

test "the largest sums don't wrap" {
  bytes = List.filled(each(65_504, 65_521, 65_535), u8(255))
  expect Residues.of(bytes).checksum() == png_rig.adler32(bytes)
}
