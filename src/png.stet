// Writes a picture with a palette as a PNG file.
import crc
import ./deflate

// Colors are 0xRRGGBB, and `pixels` has an index into them for each pixel, row by row.
pub fn encode(width: Size, pixels: [u8], palette: [u32]) -> List<u8> {
  require width > 0, pixels.size > 0, pixels.size % width == 0, palette.size <= 256

  var header = List<u8>()
  header.put_be32(u32(width))
  header.put_be32(u32(pixels.size / width))
  header.extend([8, 3, 0, 0, 0])  // There are 8 bits a pixel, a palette, and no interlacing.

  var colors = List<u8>()
  for color in palette { colors.extend(color.be_bytes()[1..]) }

  var rows = List<u8>()
  for row in pixels.chunks(width) {
    rows.push(0)  // This row has no filter.
    rows.extend(row)
  }

  var file: List<u8> = [0x89, 'P', 'N', 'G', '\r', '\n', 0x1a, '\n']
  add_chunk(edit file, "IHDR", header)
  add_chunk(edit file, "PLTE", colors)
  add_chunk(edit file, "IDAT", deflate.compress(rows, width + 1))
  add_chunk(edit file, "IEND", [])
  file
}

fn add_chunk(edit file: List<u8>, kind: [u8], contents: [u8]) {
  file.put_be32(u32(contents.size))
  file.extend(kind)
  file.extend(contents)
  file.put_be32(crc.crc32(crc.crc32(0, kind), contents))
}
