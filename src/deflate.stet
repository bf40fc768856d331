// A small compressor for flat-colored pictures, in the zlib format (RFC 1950 and 1951).
//
// It cuts the bytes into stretches of two kinds. A *run* repeats one byte, and a *copy* repeats the
// bytes at a fixed distance, which follows a pattern such as hatching from the row above. Pieces of
// a stream are compressed separately, so that cores can share the work.
import masks
import cursor/low_bits { Writer }
import ./huffman { Bits, Distance, byte_values, longest_match, shortest_match }

// Bytes are compared 64 at a time, giving a word with a bit for each. No stretch leaves its chunk.
const chunk_words = 64
const chunk_size = 64 * chunk_words

type Words = [u64; chunk_words]

// A stretch's kind is the byte that it runs, or this for a copy.
const copy_kind = byte_values
const kinds = byte_values + 1
const table_size = (longest_match + 1) * kinds

type CodeSize = u8 where it <= 32

pub type Compressor {
  distance: Distance,
  header: List<u8>,
  header_rest: Pending,
  codes: List<u32>,  // The bits of a whole stretch, at `length * kinds + kind`.
  code_sizes: List<CodeSize>,
}

pub fn Compressor.new(distance: Distance) -> Compressor {
  var codes = List.filled(table_size, u32(0))
  var code_sizes = List.filled(table_size, CodeSize(0))
  far = huffman.far(distance)
  for length in 1..=longest_match {
    is_short = length <= shortest_match
    repeat = if is_short { huffman.near } else { huffman.length(length - 1).then(huffman.near) }
    for kind in 0..kinds {
      if kind == copy_kind and length < shortest_match { continue }
      bits = if kind == copy_kind {
        huffman.length(length).then(far)
      } else if is_short {
        literals(kind, length)
      } else {
        huffman.symbol(kind).then(repeat)
      }

      (codes[length * kinds + kind], code_sizes[length * kinds + kind]) =
        (bits.value, u8(bits.size))
    }
  }

  writer = huffman.block_header(distance)
  count = writer.pending % 8
  var header = writer.finish()
  bits = if count > 0 { header.remove(header.size - 1) } else { 0 }
  Compressor {
    distance,
    header,
    header_rest: Pending { bits, count: u64(count) },
    codes,
    code_sizes,
  }
}

fn literals(byte: Int, count: Int) -> Bits {
  var bits = Bits { value: 0, size: 0 }
  for _ in 0..count { bits = bits.then(huffman.symbol(byte)) }
  bits
}

pub const stream_start: [u8; 2] = [0x78, 0x01]

// An empty last block, and then the checksum of all the pieces.
pub fn stream_end(checksum: Adler) -> List<u8> {
  var end: List<u8> = [0x03, 0x00]
  end.put_be16(u16((checksum.weighted + checksum.size) % adler_base))
  end.put_be16(u16((checksum.sum + 1) % adler_base))
  end
}

// Adds a piece of a stream to `out`, and returns its checksum. Every byte has to be below
// `byte_values`.
pub fn Compressor.compress(self, bytes: [u8], edit out: List<u8>) -> Adler {
  out.extend(@header)
  var checksum = Adler {}, pending = @header_rest
  whole_words = bytes.size / 64 * 64
  var scratch = Scratch {}
  for start in 0..whole_words by chunk_size {
    words = min(whole_words - start, chunk_size) / 64
    checksum.append(find_stretches(bytes, start, words, @distance, edit scratch))
    size = @put_stretches(edit scratch, edit pending)
    out.extend(scratch.output[..size])
  }

  var writer = Writer.append_to(out.take())
  writer.put(Int(pending.bits), Int(pending.count))
  for byte in bytes[whole_words..] {
    put(edit writer, huffman.symbol(byte))
    checksum.append(Adler { size: 1, sum: byte, weighted: byte })
  }

  // An empty stored block pads the piece to a whole number of bytes.
  put(edit writer, huffman.symbol(huffman.end_of_block))
  writer.put(0, 3)
  out = writer.finish()
  out.extend([0, 0, 0xff, 0xff])
  checksum
}

fn put(edit writer: Writer, bits: Bits) {
  require bits.size > 0

  writer.put(bits.value, bits.size)
}

// A place in a chunk, or a little beyond it.
type Place = u16 where it <= chunk_size + 64

// No byte takes more than 10 bits.
type Output = [u8; chunk_size * 10 / 8 + 16]

const starts_at_once = 8

type Scratch {
  kinds: [u8; chunk_size + 65] = [0; chunk_size + 65],  // The kind of each byte's stretch.
  // Ends with the chunk's size.
  starts: [Place; chunk_size + starts_at_once] = [0; chunk_size + starts_at_once],
  stretches: Size = 0,
  output: Output = [0; chunk_size * 10 / 8 + 16],
}

// Cuts a chunk into stretches, and returns its checksum.
simd fn find_stretches(
  bytes: [u8],
  start: Size,
  words: Size,
  distance: Distance,
  edit scratch: Scratch,
) -> Adler {
  require words <= chunk_words, start + 64 * words <= bytes.size

  var changes: Words = [0; chunk_words], matches: Words = [0; chunk_words]
  var sums = [u16(0); 64], running_sums = [u16(0); 64], highest = [u8(0); 64]
  for w in 0..words {
    at = start + 64 * w
    own = bytes[at..at + 64]
    if at > 0 {
      left = bytes[at - 1..at + 63]
      changes[w] = masks.bitmask_x64(k => own[k] != left[k])
    } else {
      changes[w] = masks.bitmask_x64(k => k < 63 and own[k] != own[k + 1]) <<% 1
    }

    if at >= distance {
      behind = bytes[at - distance..at - distance + 64]
      matches[w] = masks.bitmask_x64(k => own[k] == behind[k])
    }

    for k in 0..64 { highest[k] = max(highest[k], own[k]) }

    // The most that a running sum reaches is 31 * (1 + 2 + ... + 64), so nothing wraps.
    for k in 0..64 { sums[k] = sums[k] +% u16(own[k]) }
    for k in 0..64 { running_sums[k] = running_sums[k] +% sums[k] }
  }

  if masks.bitmask_x64(k => highest[k] >= byte_values) != 0 { panic("every byte has a code") }

  var all_heads: Words = [0; chunk_words]
  for w in 0..chunk_words { all_heads[w] = copy_heads(matches[w], changes[w]) }

  var count: Size = 0, carry: u64 = 0
  changes[0] |= 1
  for w in 0..words {
    // A copy goes on for as long as the bytes match, which is as far as this sum's carry goes.
    heads = all_heads[w] | (carry & matches[w])
    is_copy = heads | (matches[w] & ~(matches[w] +% heads))
    var starts = (changes[w] & ~is_copy) | (is_copy ^ ((is_copy <<% 1) | carry))
    carry = is_copy >> 63
    own = bytes[start + 64 * w..][..64]
    var row = [u8(0); 64]
    for k in 0..64 {
      row[k] = if (is_copy >> k) & 1 != 0 { copy_kind } else { own[k] }
    }

    scratch.kinds[64 * w..64 * w + 64].copy_from(row)

    // Storing a few too many is quicker than a branch for each.
    var at = count
    count += starts.count_ones()
    loop {
      edit slots = scratch.starts[at..at + starts_at_once]
      for k in 0..starts_at_once {
        slots[k] = u16(64 * w + masks.first_set_bit(starts))
        starts = masks.clear_first_set_bit(starts)
      }

      if starts == 0 { break }
      at += starts_at_once
    }
  }

  scratch.starts[count] = u16(64 * words)
  scratch.stretches = count

  var sum: u32 = 0, weighted: u32 = 0
  for k in 0..64 { sum = sum +% u32(sums[k]) }
  for k in 0..64 {
    weighted = weighted +% (u32(running_sums[k]) * 64 -% u32(sums[k]) * u32(k))
  }

  Adler { size: 64 * words, sum, weighted }
}

// A copy costs more bits than a run, so matching bytes only become one if it saves a change of
// byte. Returns each such change, and the matching bytes that lead up to it.
inline fn copy_heads(matches: u64, changes: u64) -> u64 {
  seeds = changes & matches & (matches <<% 1) & (matches >> 1)
  var heads = seeds, open = matches
  for doubling in 0..6 {
    heads |= open & (heads >> (1 << doubling))
    open &= open >> (1 << doubling)
  }

  heads | (seeds <<% 1)
}

// The bits that are waiting to fill a byte.
type Pending { bits: u64, count: u64 where it < 8 }

// Writes a chunk's stretches to `scratch.output`, and returns how many bytes they filled.
simd fn Compressor.put_stretches(self, edit scratch: Scratch, edit pending: Pending) -> Int {
  (codes, sizes) = (@codes[..table_size], @code_sizes[..table_size])
  var size: u64 = 0, start: Place = 0, waiting = pending
  for end in scratch.starts[1..scratch.stretches + 1] {
    var entry = u64(end - start) * kinds + scratch.kinds[start]
    while entry >= table_size {
      // What's left after this part is still long enough to be a match.
      part: u64 = (longest_match - shortest_match) * kinds
      put_code(
        edit scratch.output,
        edit size,
        edit waiting,
        codes[part + entry % kinds],
        sizes[part + entry % kinds],
      )
      entry -= part
    }

    put_code(edit scratch.output, edit size, edit waiting, codes[entry], sizes[entry])
    start = end
  }

  pending = waiting
  Int(size)
}

inline fn put_code(
  edit out: Output,
  edit at: u64,
  edit pending: Pending,
  code: u32,
  size: CodeSize,
) {
  if at > out.size - 8 { panic("a chunk's codes fit") }
  (bits, count) = (pending.bits | (u64(code) << pending.count), pending.count + size)
  out.store_le64(Int(at), bits)
  at += count / 8
  pending = Pending { bits: bits >> (count & 56), count: count % 8 }
}

const adler_base = 65_521

// The parts of an Adler-32 checksum. `weighted` counts each byte once for every byte from it to the
// end.
pub data Adler { size: Int = 0, sum: Int = 0, weighted: Int = 0 }

pub fn Adler.append(edit self, next: Adler) {
  @weighted = (@weighted + @sum * next.size + next.weighted) % adler_base
  @sum = (@sum + next.sum) % adler_base
  @size += next.size
}
