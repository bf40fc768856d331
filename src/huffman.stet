// The Huffman codes that maps are compressed with, in DEFLATE's format (RFC 1951).
//
// All maps have much the same mix of colors and lengths, so the codes are fixed here and not
// counted for each one. Any codes would give the same picture, in a file of another size.
import cursor/low_bits { Writer }

// Only the bytes below this have codes.
pub const byte_values = 32

pub const shortest_match = 3
pub const longest_match = 258
pub const end_of_block = 256

// A stream's matches are at a distance of 1, and at one other.
pub type Distance = Int where 2 <= it <= 32_768

// The first bit is the lowest.
pub data Bits { value: u32, size: u32 }

pub fn Bits.then(self, next: Bits) -> Bits {
  Bits { value: @value | (next.value << @size), size: @size + next.size }
}

// These sizes were measured on invented sites, and are at most 10, so that three codes fit in Bits.
// The second list begins with `end_of_block`.
const byte_code_sizes: [u32; byte_values] = [
  4, 3, 3, 5, 8, 10, 10, 10, 6, 6, 6, 8, 10, 10, 10, 10, 7, 4, 7, 4, 4, 5, 10, 10, 10, 10, 10, 10,
  10, 10, 10, 10,
]

const length_code_sizes: [u32; 30] = [
  10, 5, 5, 5, 6, 6, 6, 6, 7, 6, 6, 6, 7, 6, 6, 6, 7, 6, 7, 7, 7, 7, 7, 8, 9, 9, 9, 9, 9, 7,
]

const symbols: List<Bits> = canonical(
  byte_code_sizes.list()
    + List.filled(end_of_block - byte_values, u32(0))
    + length_code_sizes.list()
)

// Shorter codes come first, and each is written from its highest bit.
fn canonical(sizes: [u32]) -> List<Bits> {
  var codes = List.filled(sizes.size, Bits { value: 0, size: 0 }), next: u32 = 0
  for size in u32(1)..16 {
    next *= 2
    for i, wanted in sizes {
      if wanted != size { continue }
      codes[i] = Bits { value: next.reverse_bits() >> (32 - size), size }
      next += 1
    }
  }

  codes
}

pub fn symbol(number: Int) -> Bits { symbols[number] }

// Each doubling of the length has four symbols, and extra bits choose within one.
pub fn length(bytes: Int) -> Bits {
  require shortest_match <= bytes <= longest_match

  if bytes == longest_match { return symbols[285] }
  rest = u32(bytes - shortest_match)
  extra = max(rest.bit_width() - 3, 0)
  symbols[257 + 4 * extra + (rest >> extra)].then(low_bits_of(rest, extra))
}

pub const near = Bits { value: 0, size: 1 }

pub fn far(distance: Distance) -> Bits {
  Bits { value: 1, size: 1 }.then(low_bits_of(u32(distance - 1), extra_bits(distance)))
}

fn extra_bits(distance: Distance) -> Int { max(u32(distance - 1).bit_width() - 2, 0) }

fn low_bits_of(number: u32, count: Int) -> Bits {
  Bits { value: number & ((u32(1) << count) - 1), size: u32(count) }
}

// Starts a block that isn't the last, and lists the size of every code.
pub fn block_header(distance: Distance) -> Writer {
  far_symbol = 2 * extra_bits(distance) + ((distance - 1) >> extra_bits(distance))
  var out = Writer.new()
  out.put(0b100, 3)
  out.put(symbols.size - 257, 5)
  out.put(far_symbol, 5)

  // The sizes have a code of their own: 1 bit for a size of 0, and 5 bits for 1 to 16.
  out.put(19 - 4, 4)
  for size in [16, 17, 18, 0, 8, 7, 9, 6, 10, 5, 11, 4, 12, 3, 13, 2, 14, 1, 15] {
    out.put(if size == 0 { 1 } else if size <= 16 { 5 } else { 0 }, 3)
  }

  for code in symbols { put_size(edit out, code.size) }
  for i in 0..=far_symbol { put_size(edit out, u32(i == 0 or i == far_symbol)) }
  out
}

fn put_size(edit out: Writer, size: u32) {
  if size == 0 { out.put(0, 1) } else { out.put((15 + size).reverse_bits() >> 27, 5) }
}

// A decoder refuses a code that has gaps.
expect symbols.sum(code => if code.size == 0 { 0 } else { (1 << 15) >> code.size }) == 1 << 15
