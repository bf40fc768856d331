import random
import ./inflate { adler32, expand }

fn stream_of(pieces: [List<u8>], distance: Distance) -> List<u8> {
  compressor = Compressor(distance)
  var stream = stream_start.list(), checksum = Adler {}
  for piece in pieces { checksum.append(compressor.compress(piece, edit stream)) }
  stream + stream_end(checksum)
}

type Byte = u8 where it < byte_values

test "runs of any bytes read back" (runs: List<(Byte, u8)>, cut: u16, distance: Distance) {
  bytes: List<u8> = runs.flat_map(((byte, count)) => List.filled(count, u8(byte)))
  at = min(Int(cut), bytes.size)
  expect expand(stream_of([bytes[..at].list(), bytes[at..].list()], distance)) == bytes
}

test "bytes that mostly repeat at the distance read back" (seed: u32, step: u8, noise: u8) {
  distance = Int(step) + 2
  var rng = random.new(seed), bytes = List<u8>()
  for at in 0..rng.below(3 * chunk_size) {
    is_new = at < distance or rng.below(Int(noise) + 2) == 0
    bytes.push(if is_new { u8(rng.below(3)) } else { bytes[at - distance] })
  }

  expect expand(stream_of([bytes], distance)) == bytes
}

test "a run of every length reads back" {
  pieces = List.filled_by(521, length => List.filled(length, u8(31)) + List.filled(64, u8(0)))
  expect expand(stream_of(pieces, 1000)) == pieces.flatten()
}

test "the largest sums and the longest codes fit" {
  period = each(1, 10)
  bytes = List.filled_by(2 * chunk_size, i => u8(31 - i % period))
  expect expand(stream_of([bytes], 32_768)) == bytes
}

test "a repeated row takes little room, at any distance" {
  row_size = each(2, 4, 5, 257, 2001, 32_768)
  row = List.filled_by(row_size, i => u8(i % 31))
  rows = row.repeat(256 / row_size + 2)
  stream = stream_of([rows], row_size)
  expect expand(stream) == rows

  // The bytes before the first whole word of matches, and after the last, aren't copied.
  expect stream.size <= stream_of([row], row_size).size + rows.size / 50 + 160
}

expect adler32("Wikipedia") == 0x11e6_0398
