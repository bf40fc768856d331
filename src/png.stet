// Writes a picture with a palette as a PNG file, a strip of rows at a time.
import crc
import parallel
import ./deflate { Adler, Compressor }
import ./huffman { byte_values }

// A strip is small enough to stay in a core's cache from being painted until it's compressed.
const strip_rows = 32
const strips_per_batch = 96

// A strip's chunk of the file.
type Strip { chunk: List<u8>, checksum: Adler }

// Passes the file to `add`, in order. Colors are 0xRRGGBB. `paint` is given a strip's first row and
// its number of rows, and returns their indexes into the colors, with a spare byte before each row.
pub fn write<E>(
  width: Size,
  height: Size,
  palette: [u32],
  add: fn([u8]) fails E,
  paint: pure fn(Size, Size) -> List<u8>,
) fails E {
  require width >= 2, height > 0, palette.size <= byte_values

  add(file_start(width, height, palette))

  // Copies come from the pixel above and to the right.
  compressor = Compressor(width)
  strips = height.ceil_div(strip_rows)
  var checksum = Adler {}
  for first in 0..strips by strips_per_batch {
    batch = parallel.filled_by(min(strips_per_batch, strips - first), i => {
      top = (first + i) * strip_rows
      var rows = paint(top, min(strip_rows, height - top))
      for at in 0..rows.size by width + 1 { rows[at] = 0 }  // No row has a filter.
      compress(compressor, rows)
    })

    for strip in batch {
      add(strip.chunk)
      checksum.append(strip.checksum)
    }
  }

  add(chunk("IDAT", deflate.stream_end(checksum)) + chunk("IEND", []))
}

fn file_start(width: Size, height: Size, palette: [u32]) -> List<u8> {
  var header = List<u8>()
  header.put_be32(u32(width))
  header.put_be32(u32(height))
  header.extend([8, 3, 0, 0, 0])  // There are 8 bits a pixel, a palette, and no interlacing.

  var colors = List<u8>()
  for color in palette { colors.extend(color.be_bytes()[1..]) }

  signature: List<u8> = [0x89, 'P', 'N', 'G', '\r', '\n', 0x1a, '\n']
  signature + chunk("IHDR", header) + chunk("PLTE", colors) + chunk("IDAT", deflate.stream_start)
}

fn compress(compressor: Compressor, rows: [u8]) -> Strip {
  var bytes = open_chunk("IDAT")
  bytes.reserve(strip_rows * 384)  // Most rows take fewer bytes than this.
  checksum = compressor.compress(rows, edit bytes)
  Strip { chunk: close_chunk(bytes), checksum }
}

fn chunk(kind: [u8], contents: [u8]) -> List<u8> {
  var bytes = open_chunk(kind)
  bytes.extend(contents)
  close_chunk(bytes)
}

// Leaves room for the chunk's size.
fn open_chunk(kind: [u8]) -> List<u8> { concat([[0, 0, 0, 0], kind]) }

fn close_chunk(take bytes: List<u8>) -> List<u8> {
  bytes.store_be32(0, u32(bytes.size - 8))
  bytes.put_be32(crc.crc32(0, bytes[4..]))
  bytes
}
