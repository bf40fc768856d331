// These are the tables in RFC 1951, section 3.2.5.
const length_bases = [
  3, 4, 5, 6, 7, 8, 9, 10, 11, 13, 15, 17, 19, 23, 27, 31, 35, 43, 51, 59, 67, 83, 99, 115, 131,
  163, 195, 227, 258,
]

const distance_bases = [
  1, 2, 3, 4, 5, 7, 9, 13, 17, 25, 33, 49, 65, 97, 129, 193, 257, 385, 513, 769, 1025, 1537, 2049,
  3073, 4097, 6145, 8193, 12_289, 16_385, 24_577,
]

// Adds more bits to the low end of a Huffman code.
fn extended(edit input: low_bits.Reader, start: Int, bits: Int) -> Int {
  var code = start
  for _ in 0..bits { code = 2 * code + input.unsigned(1) }
  code
}

fn read_symbol(edit input: low_bits.Reader) -> Int {
  seven = extended(edit input, 0, 7)
  if seven < 24 { return 256 + seven }
  eight = extended(edit input, seven, 1)
  if eight < 192 { return eight - 48 }
  if eight < 200 { return 280 + eight - 192 }
  144 + extended(edit input, eight, 1) - 400
}

// Reads back a stream that has one block with the fixed codes.
fn expand(stream: [u8]) -> List<u8> {
  var input = low_bits.reader(stream[2..stream.size - 4]), out = List<u8>()
  input.skip(3)
  loop {
    symbol = read_symbol(edit input)
    if symbol == 256 { return out }
    if symbol < 256 {
      out.push(u8(symbol))
      continue
    }

    length_bits = if 265 <= symbol < 285 { (symbol - 261) / 4 } else { 0 }
    length = length_bases[symbol - 257] + input.unsigned(length_bits)
    code = extended(edit input, 0, 5)
    distance = distance_bases[code] + input.unsigned(max(code / 2 - 1, 0))
    for _ in 0..length { out.push(out[out.size - distance]) }
  }
}

test "runs of any bytes read back" (runs: List<(u8, u8)>, row_size: Distance) {
  bytes = runs.flat_map(((byte, count)) => List.filled(count, byte))
  expect expand(compress(bytes, row_size)) == bytes
}

test "a run of every length reads back" {
  for length in 0..=520 {
    bytes = List.filled(length, u8(200))
    expect expand(compress(bytes, 1000)) == bytes
  }
}

test "a repeated row takes little room, at any distance" {
  row_size = each(2, 4, 5, 257, 2001, 32_768)
  row = List.filled_by(row_size, i => u8(i % 251))
  stream = compress(row + row, row_size)
  expect expand(stream) == row + row
  expect stream.size <= compress(row, row_size).size + row_size / 50 + 4
}

expect adler32("Wikipedia") == 0x11e6_0398
