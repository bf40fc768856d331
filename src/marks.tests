import ./catchments { assign }
import ./fixtures { plan_of, rectangle }
import ./plain_picture { Layout }
import ./plan { Point }
import ./sample

type Pen = Int where 1 <= it <= 3
type Place = Int where 0 <= it <= 9
type Spacing = Int where 2 <= it <= 11
type Margin = Int where 12 <= it <= 30

test "stamps match marks that are drawn a dot at a time" (
  places: List<(Place, Place)>,
  pen: Pen,
  spacing: Spacing,
  margin: Margin,
) {
  // The taps are close to each other and to the edges, so that their numbers have to move.
  sign = each(1, -1)  // They're in the southwest corner, or the northeast.
  taps: List<Point> = (places.first_items(12).list() + [(0, 0)]).map(
    ((x, y)) => (F64(sign * spacing * x), F64(sign * spacing * y))
  )
  catchments = assign(plan_of(rectangle(0.0, 0.0, F64(sign * 200), F64(sign * 200)), taps), 200)
  size = 200 + 2 * margin
  var stamped = Canvas(size, size, 0), drawn = Canvas(size, size, 0)
  Marks(catchments, pen, Rect(-margin, -margin, size, size))
    .draw(edit stamped, margin, margin, catchments)
  plain_picture.mark_taps(edit drawn, Layout { left: margin, top: margin, pen }, catchments)
  expect stamped == drawn and drawn.pixels.has(Color.tap.ink())
}

// Marks a square of 100 pixels with taps on these. Dots are 9 pixels wide, and digits 5 by 7.
fn marked(pixels: [(Int, Int)]) -> Canvas {
  taps: List<Point> = pixels.map(((x, y)) => (F64(x), -F64(y)))
  catchments = assign(plan_of(rectangle(0.0, -100.0, 100.0, 0.0), taps), 100)
  var canvas = Canvas(100, 100, 0)
  Marks(catchments, 1, Rect(0, 0, 100, 100)).draw(edit canvas, 0, 0, catchments)
  canvas
}

// Whether the digit is there whole, with nothing else among its strokes.
fn Canvas.shows(self, digit: u8, left: Int, top: Int) -> Bool {
  for y in 0..font.height {
    for x in 0..font.width {
      is_inked = @pixels[(top + y) * @width + left + x] == Color.tap.ink()
      if is_inked != font.has_dot(digit, x, y) { return false }
    }
  }

  true
}

test "the numbers of taps that are side by side don't read as one" {
  canvas = marked([(50, 50), (56, 50)])
  expect canvas.shows('1', 48, 56)
  expect not canvas.shows('2', 54, 56)
  expect canvas.shows('2', 54, 38)
}

test "every tap of the sample is numbered, and 273 has moved away from 272" {
  catchments = assign(sample.invent(1), 2000)
  frame = Rect(0, 0, catchments.grid.width, catchments.grid.height).grown(48)
  placed = Marks(catchments, 2, frame).labels
  expect placed.size == catchments.taps.size
  expect placed[272].digits.left - placed[271].digits.right >= 2 * font.width
}
