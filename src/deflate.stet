// A small compressor for flat-colored pictures, in the zlib format (RFC 1950 and 1951).
//
// It cuts the bytes into stretches of two kinds. A *run* repeats one byte, and a *copy* repeats the
// bytes at a fixed distance, which follows a pattern such as hatching from the row above. Pieces of
// a stream are compressed separately, so that cores can share the work.
import masks
import cursor/low_bits { Writer }
import ./huffman { Bits, Distance, byte_values, longest_match, shortest_match }

// Bytes are compared 64 at a time, giving a word with a bit for each. No stretch leaves its chunk.
const chunk_words = 64
const chunk_size = 64 * chunk_words

type Words = [u64; chunk_words]

// A stretch's kind is the byte that it runs, or this for a copy.
const copy_kind = byte_values
const kinds = byte_values + 1

pub type Compressor {
  distance: Distance,
  header: Writer,
  codes: List<u32>,  // The bits of a whole stretch, at `length * kinds + kind`.
  code_sizes: List<u8>,
}

pub fn Compressor.new(distance: Distance) -> Compressor {
  var codes = List.filled((longest_match + 1) * kinds, u32(0))
  var code_sizes = List.filled(codes.size, u8(0))
  far = huffman.far(distance)
  for length in 1..=longest_match {
    is_short = length <= shortest_match
    repeat = if is_short { huffman.near } else { huffman.length(length - 1).then(huffman.near) }
    for kind in 0..kinds {
      if kind == copy_kind and length < shortest_match { continue }
      bits = if kind == copy_kind {
        huffman.length(length).then(far)
      } else if is_short {
        literals(kind, length)
      } else {
        huffman.symbol(kind).then(repeat)
      }

      (codes[length * kinds + kind], code_sizes[length * kinds + kind]) =
        (bits.value, u8(bits.size))
    }
  }

  Compressor { distance, header: huffman.block_header(distance), codes, code_sizes }
}

fn literals(byte: Int, count: Int) -> Bits {
  var bits = Bits { value: 0, size: 0 }
  for _ in 0..count { bits = bits.then(huffman.symbol(byte)) }
  bits
}

pub const stream_start: [u8; 2] = [0x78, 0x01]

// An empty last block, and then the checksum of all the pieces.
pub fn stream_end(checksum: Adler) -> List<u8> {
  var end: List<u8> = [0x03, 0x00]
  end.put_be16(u16((checksum.weighted + checksum.size) % adler_base))
  end.put_be16(u16((checksum.sum + 1) % adler_base))
  end
}

// Adds a piece of a stream to `out`, and returns its checksum. Every byte has to be below
// `byte_values`.
pub fn Compressor.compress(self, bytes: [u8], edit out: List<u8>) -> Adler {
  out.extend(@header.out)
  var checksum = Adler {}, word = @header.buffer, count = @header.pending
  whole_words = bytes.size / 64 * 64
  var scratch = Scratch {}
  for start in 0..whole_words by chunk_size {
    chunk = bytes[start..min(start + chunk_size, whole_words)]
    checksum.append(find_stretches(bytes, start, chunk.size / 64, @distance, edit scratch))
    size = @put_stretches(chunk, edit scratch, edit word, edit count)
    out.extend(scratch.output[..size])
  }

  var writer = Writer.append_to(out.take())
  writer.put(Int(word), count)
  for byte in bytes[whole_words..] {
    put(edit writer, huffman.symbol(byte))
    checksum.append(Adler { size: 1, sum: byte, weighted: byte })
  }

  // An empty stored block pads the piece to a whole number of bytes.
  put(edit writer, huffman.symbol(huffman.end_of_block))
  writer.put(0, 3)
  out = writer.finish()
  out.extend([0, 0, 0xff, 0xff])
  checksum
}

fn put(edit writer: Writer, bits: Bits) {
  require bits.size > 0

  writer.put(bits.value, bits.size)
}

type Scratch {
  is_copy: Words = [0; chunk_words],
  starts: [u16; chunk_size + 8] = [0; chunk_size + 8],  // Ends with the chunk's size.
  stretches: Size = 0,
  output: [u8; 2 * chunk_size] = [0; 2 * chunk_size],
}

// Cuts a chunk into stretches, and returns its checksum.
simd fn find_stretches(
  bytes: [u8],
  start: Size,
  words: Size,
  distance: Distance,
  edit scratch: Scratch,
) -> Adler {
  require words <= chunk_words, start + 64 * words <= bytes.size

  var changes: Words = [0; chunk_words], matches: Words = [0; chunk_words]
  var sums = [u16(0); 64], running_sums = [u16(0); 64]
  for w in 0..words {
    at = start + 64 * w
    own = bytes[at..at + 64]
    if at > 0 {
      left = bytes[at - 1..at + 63]
      changes[w] = masks.bitmask_x64(k => own[k] != left[k])
    } else {
      changes[w] = masks.bitmask_x64(k => k < 63 and own[k] != own[k + 1]) <<% 1
    }

    if at >= distance {
      behind = bytes[at - distance..at - distance + 64]
      matches[w] = masks.bitmask_x64(k => own[k] == behind[k])
    }

    // The most that a running sum reaches is 31 * (1 + 2 + ... + 64), so nothing wraps.
    for k in 0..64 { sums[k] = sums[k] +% u16(own[k]) }
    for k in 0..64 { running_sums[k] = running_sums[k] +% sums[k] }
  }

  for w in 0..chunk_words { scratch.is_copy[w] = copy_heads(matches[w], changes[w]) }

  var count: Size = 0, carry: u64 = 0
  changes[0] |= 1
  for w in 0..words {
    // A copy goes on for as long as the bytes match, which is as far as this sum's carry goes.
    heads = scratch.is_copy[w] | (carry & matches[w])
    is_copy = heads | (matches[w] & ~(matches[w] +% heads))
    var starts = (changes[w] & ~is_copy) | (is_copy ^ ((is_copy <<% 1) | carry))
    (scratch.is_copy[w], carry) = (is_copy, is_copy >> 63)

    // Storing a few too many is quicker than a branch for each.
    var at = count
    count += starts.count_ones()
    loop {
      edit slots = scratch.starts[at..at + 6]
      for k in 0..6 {
        slots[k] = u16(64 * w + masks.first_set_bit(starts))
        starts = masks.clear_first_set_bit(starts)
      }

      if starts == 0 { break }
      at += 6
    }
  }

  scratch.starts[count] = u16(64 * words)
  scratch.stretches = count

  var sum: u32 = 0, weighted: u32 = 0
  for k in 0..64 { sum = sum +% u32(sums[k]) }
  for k in 0..64 {
    weighted = weighted +% (u32(running_sums[k]) * 64 -% u32(sums[k]) * u32(k))
  }

  Adler { size: 64 * words, sum, weighted }
}

// A copy costs more bits than a run, so matching bytes only become one if it saves a change of
// byte. Returns each such change, and the matching bytes that lead up to it.
inline fn copy_heads(matches: u64, changes: u64) -> u64 {
  seeds = changes & matches & (matches <<% 1) & (matches >> 1)
  var heads = seeds, open = matches
  for doubling in 0..6 {
    heads |= open & (heads >> (1 << doubling))
    open &= open >> (1 << doubling)
  }

  heads | (seeds <<% 1)
}

// Writes a chunk's stretches to `scratch.output`, after the bits in `word`, and returns its size.
simd fn Compressor.put_stretches(
  self,
  chunk: [u8],
  edit scratch: Scratch,
  edit pending: u64,
  edit pending_count: Int,
) -> Int {
  (codes, code_sizes) =
    (@codes[..(longest_match + 1) * kinds], @code_sizes[..(longest_match + 1) * kinds])
  var size = 0, start: u16 = 0, word = pending, count = pending_count
  for end in scratch.starts[1..scratch.stretches + 1] {
    byte = chunk[start]
    if byte >= byte_values { panic("every byte has a code") }
    is_copy = (scratch.is_copy[start / 64] >> (start % 64)) & 1 == 1
    kind = if is_copy { copy_kind } else { Int(byte) }
    var length = Int(end) - start
    while length > longest_match {
      part = longest_match - shortest_match
      low_bits.add_bits(
        edit word,
        edit count,
        codes[part * kinds + kind],
        code_sizes[part * kinds + kind],
      )
      low_bits.flush_bytes(edit scratch.output, edit size, edit word, edit count)
      length -= part
    }

    low_bits.add_bits(
      edit word,
      edit count,
      codes[length * kinds + kind],
      code_sizes[length * kinds + kind],
    )
    low_bits.flush_bytes(edit scratch.output, edit size, edit word, edit count)
    start = end
  }

  (pending, pending_count) = (word, count)
  size
}

const adler_base = 65_521

// The parts of an Adler-32 checksum. `weighted` counts each byte once for every byte from it to the
// end.
pub data Adler { size: Int = 0, sum: Int = 0, weighted: Int = 0 }

pub fn Adler.append(edit self, next: Adler) {
  @weighted = (@weighted + @sum * next.size + next.weighted) % adler_base
  @sum = (@sum + next.sum) % adler_base
  @size += next.size
}
