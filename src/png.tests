import codec
import ./inflate

fn file_of(width: Size, pixels: [u8]) -> List<u8> {
  var file = List<u8>()
  write(
    width,
    pixels.size / width,
    [0xff8000, 0x0000ff],
    bytes => file.extend(bytes),
    (top, count) => pixels[top * width..][..count * width].chunks(width)
      .map(row => concat([[9], row]))
      .flatten(),
  )

  file
}

// Joins the contents of the IDAT chunks, and checks every chunk's CRC.
fn image_data(file: [u8]) -> List<u8> {
  var joined = List<u8>(), at = 8
  while at < file.size {
    end = at + 8 + file.load_be32(at)
    if file.load_be32(end) != crc.crc32(0, file[at + 4..end]) { panic("wrong CRC") }
    if file[at + 4..].starts_with("IDAT") { joined.extend(file[at + 8..end]) }
    at = end + 4
  }

  joined
}

test "matches a file that was put together with zlib, apart from how its rows are compressed" {
  file = file_of(2, [0, 1])
  expect codec.hex(file).starts_with(
    [
      "89504e470d0a1a0a",
      "0000000d4948445200000002000000010803000000c3fc8fb8",
      "00000006504c5445ff80000000ffdd474d1c",
    ].join("")
  )
  expect inflate.expand(image_data(file)) == [0, 0, 1]
  expect codec.hex(file).ends_with("0000000049454e44ae426082")
}

test "the rows of many strips and batches come out in order" {
  height = each(strip_rows, strip_rows * strips_per_batch + 1)
  pixels = List.filled_by(3 * height, i => u8(i.count_ones() % 2))
  expect inflate.expand(image_data(file_of(3, pixels)))
    == pixels.chunks(3).map(row => concat([[0], row])).flatten()
}
