fn Canvas.rows(self) -> List<Text> {
  @pixels.chunks(@width).map(row => row.map(ink => if ink == 0 { "." } else { "#" }).join(""))
}

test "a rectangle is cut off at the edges" (left: i8, top: i8, width: u8, height: u8) {
  var canvas = Canvas(6, 4, 0)
  canvas.rectangle(left, top, width, height, 1)
  for index, ink in canvas.pixels {
    expect (ink == 1) == (0 <= index % 6 - left < width and 0 <= index / 6 - top < height)
  }
}

test "a disc is round" {
  var canvas = Canvas(6, 4, 0)
  canvas.disc(2, 1, 2, 1)
  expect canvas.rows() == ["#####.", "#####.", "#####.", ".###.."]
}

test "text reads from left to right" {
  var canvas = Canvas(text_width("7T", 1), 3, 0)
  canvas.text(0, 0, "7T", 1, 1)
  expect canvas.rows() == ["#####.#####", "....#...#..", "...#....#.."]
}
