fn Canvas.rows(self) -> List<Text> {
  @into_pixels()
    .chunks(@width)
    .map(row => row.map(ink => if ink == 0 { "." } else { "#" }).join(""))
}

test "a rectangle is cut off at the edges" (left: i8, top: i8, width: u8, height: u8) {
  var canvas = Canvas(6, 4, 0)
  canvas.rectangle(left, top, width, height, 1)
  for index, ink in canvas.into_pixels() {
    expect (ink == 1) == (0 <= index % 6 - left < width and 0 <= index / 6 - top < height)
  }
}

test "a disc is round" {
  var canvas = Canvas(6, 4, 0)
  canvas.disc(2, 1, 2, 1)
  expect canvas.rows() == ["#####.", "#####.", "#####.", ".###.."]
}

test "text reads from left to right" {
  var canvas = Canvas(text_width("7T", 1), 3, 0)
  canvas.text(0, 0, "7T", 1, 1)
  expect canvas.rows() == ["#####.#####", "....#...#..", "...#....#.."]
}

type Left = Int where 0 <= it <= 10

test "a strip has the same pixels as those rows of the whole canvas" (left: Left, top: i8) {
  var stamp = Canvas(70, font.height, clear)
  stamp.text(0, 0, "METERS 1234.", 1, 2)
  var whole = Canvas(80, 12, 0), strip = Canvas(80, 4, 0, top: 5)
  whole.disc(left, top % 16, 5, 1)
  whole.text(left, top % 16, "METERS 1234.", 1, 2)
  strip.disc(left, top % 16, 5, 1)
  strip.stamp(left, top % 16, stamp)
  expect strip.into_pixels() == whole.pixels[5 * 80..9 * 80]
}
