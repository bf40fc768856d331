// A small compressor for flat-colored pictures, in the zlib format (RFC 1950 and 1951).
//
// Nearly every byte of a map repeats the one to its left or the one above it. So this only looks
// for matches at those two distances, and uses DEFLATE's fixed codes.
import cursor/low_bits { Writer }

pub type Distance = Int where 1 <= it <= 32_768

const shortest_match = 3
const longest_match = 258
const end_of_block = 256

pub fn compress(bytes: [u8], row_size: Distance) -> List<u8> {
  var out = Writer.append_to([0x78, 0x01]), at: Size = 0
  out.put(0b011, 3)  // This is the last block, and it has the fixed codes.
  while at < bytes.size {
    (left, above) = (match_length(bytes, at, 1), match_length(bytes, at, row_size))
    (length, distance) = if left >= above { (left, 1) } else { (above, row_size) }
    if length >= shortest_match {
      put_length(edit out, length)
      put_distance(edit out, distance)
      at += length
    } else {
      put_symbol(edit out, bytes[at])
      at += 1
    }
  }

  put_symbol(edit out, end_of_block)
  var stream = out.finish()
  stream.put_be32(adler32(bytes))
  stream
}

fn match_length(bytes: [u8], at: Size, distance: Distance) -> Size {
  if at < distance { return 0 }
  ahead = bytes[at..].first_items(longest_match)
  behind = bytes[at - distance..][..ahead.size]
  for i, byte in ahead {
    if byte != behind[i] { return i }
  }

  ahead.size
}

// Each doubling of the length has four symbols, and extra bits choose within one.
fn put_length(edit out: Writer, length: Int) {
  if length == longest_match { return put_symbol(edit out, 285) }
  rest = length - shortest_match
  extra_bits = max(u32(rest).bit_width() - 3, 0)
  put_symbol(edit out, 257 + 4 * extra_bits + (rest >> extra_bits))
  out.put(rest, extra_bits)
}

// Each doubling of the distance has two codes.
fn put_distance(edit out: Writer, distance: Distance) {
  rest = distance - 1
  extra_bits = max(u32(rest).bit_width() - 2, 0)
  put_code(edit out, 2 * extra_bits + (rest >> extra_bits), 5)
  out.put(rest, extra_bits)
}

fn put_symbol(edit out: Writer, symbol: Int) {
  match symbol {
    0..=143 => put_code(edit out, 0x30 + symbol, 8)
    144..=255 => put_code(edit out, 0x190 + symbol - 144, 9)
    256..=279 => put_code(edit out, symbol - 256, 7)
    else => put_code(edit out, 0xc0 + symbol - 280, 8)
  }
}

// Unlike every other field, a Huffman code is written from its highest bit.
fn put_code(edit out: Writer, code: Int, bits: Int) {
  out.put(u16(code).reverse_bits() >> (16 - bits), bits)
}

fn adler32(bytes: [u8]) -> u32 {
  var low = 1, high = 0
  for block in bytes.chunks(1 << 16) {
    for byte in block {
      low += byte
      high += low
    }

    (low, high) = (low % 65_521, high % 65_521)
  }

  u32(high * 65_536 + low)
}
