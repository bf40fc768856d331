// Reads back a zlib stream a bit at a time. It shares no code with the compressor.
import cursor/low_bits { Reader }

// These are the tables in RFC 1951, section 3.2.5.
const length_bases = [
  3, 4, 5, 6, 7, 8, 9, 10, 11, 13, 15, 17, 19, 23, 27, 31, 35, 43, 51, 59, 67, 83, 99, 115, 131,
  163, 195, 227, 258,
]

const distance_bases = [
  1, 2, 3, 4, 5, 7, 9, 13, 17, 25, 33, 49, 65, 97, 129, 193, 257, 385, 513, 769, 1025, 1537, 2049,
  3073, 4097, 6145, 8193, 12_289, 16_385, 24_577,
]

// The symbols that have a code of each size.
type Code = List<List<Int>>

fn code_of(sizes: [Int]) -> Code {
  var code = List.filled(16, List<Int>())
  for symbol, size in sizes { code[size].push(symbol) }
  code
}

fn read_symbol(edit input: Reader, code: Code) -> Int {
  var place = 0
  for symbols in code[1..] {
    place = 2 * place + input.unsigned(1)
    if place < symbols.size { return symbols[place] }
    place -= symbols.size
  }

  panic("the bits match no code")
}

fn read_block(edit input: Reader, edit out: List<u8>) {
  (symbol_count, distance_count) = (input.unsigned(5) + 257, input.unsigned(5) + 1)
  order = [16, 17, 18, 0, 8, 7, 9, 6, 10, 5, 11, 4, 12, 3, 13, 2, 14, 1, 15]
  var size_sizes = [0; 19]
  for i in 0..input.unsigned(4) + 4 { size_sizes[order[i]] = input.unsigned(3) }
  size_code = code_of(size_sizes)
  sizes = List.filled_by(symbol_count + distance_count, _ => read_symbol(edit input, size_code))
  (symbols, distances) = (code_of(sizes[..symbol_count]), code_of(sizes[symbol_count..]))
  loop {
    symbol = read_symbol(edit input, symbols)
    if symbol == 256 { return }
    if symbol < 256 {
      out.push(u8(symbol))
      continue
    }

    length_bits = if 265 <= symbol < 285 { (symbol - 261) / 4 } else { 0 }
    length = length_bases[symbol - 257] + input.unsigned(length_bits)
    code = read_symbol(edit input, distances)
    distance = distance_bases[code] + input.unsigned(max(code / 2 - 1, 0))
    for _ in 0..length { out.push(out[out.size - distance]) }
  }
}

pub fn adler32(bytes: [u8]) -> u32 {
  var low = 1, high = 0
  for byte in bytes {
    low = (low + byte) % 65_521
    high = (high + low) % 65_521
  }

  u32(high * 65_536 + low)
}

// Only the blocks that have their own codes may hold any bytes.
pub fn expand(stream: [u8]) -> List<u8> {
  var input = low_bits.reader(stream[2..stream.size - 4]), out = List<u8>()
  loop {
    match input.unsigned(3) {
      0b100 => read_block(edit input, edit out)
      0b000 => if input.align() != 0 or input.unsigned(32) != 0xffff_0000 { panic("bad padding") }
      0b011 => break
      else => panic("unexpected kind of block")
    }
  }

  if input.unsigned(7) != 0 or input.remaining() >= 8 { panic("the last block isn't empty") }
  if stream.load_be32(stream.size - 4) != adler32(out) { panic("wrong checksum") }
  out
}
