import ./catchments { assign }
import ./fixtures { plan_of, rectangle }
import ./plain_picture { Layout }
import ./plan { Point }

type Pen = Int where 1 <= it <= 3
type Place = Int where 0 <= it <= 9

test "stamps match marks that are drawn a dot at a time" (places: List<(Place, Place)>, pen: Pen) {
  // The taps are close together, so that their numbers overlap.
  taps: List<Point> =
    (places.first_items(12).list() + [(0, 0)]).map(((x, y)) => (F64(2 * x), F64(2 * y)))
  catchments = assign(plan_of(rectangle(0.0, 0.0, 200.0, 200.0), taps), 200)
  var stamped = Canvas(100, 100, 0, top: 180), drawn = Canvas(100, 100, 0, top: 180)
  Marks(catchments, pen, Rect(-30, -30, 100, 280)).draw(edit stamped, 30, 30, catchments)
  plain_picture.mark_taps(edit drawn, Layout { left: 30, top: 30, pen }, catchments)
  expect stamped == drawn and drawn.pixels.has(Color.tap.ink())
}

// Marks a square of 100 pixels with taps on these. Dots are 9 pixels wide, and digits 5 by 7.
fn marked(pixels: [(Int, Int)]) -> Canvas {
  taps: List<Point> = pixels.map(((x, y)) => (F64(x), -F64(y)))
  catchments = assign(plan_of(rectangle(0.0, -100.0, 100.0, 0.0), taps), 100)
  var canvas = Canvas(100, 100, 0)
  Marks(catchments, 1, Rect(0, 0, 100, 100)).draw(edit canvas, 0, 0, catchments)
  canvas
}

// Whether the digit is there whole, with nothing else among its strokes.
fn Canvas.shows(self, digit: u8, left: Int, top: Int) -> Bool {
  for y in 0..font.height {
    for x in 0..font.width {
      is_inked = @pixels[(top + y) * @width + left + x] == Color.tap.ink()
      if is_inked != font.has_dot(digit, x, y) { return false }
    }
  }

  true
}

test "the numbers of taps that are side by side don't read as one" {
  canvas = marked([(50, 50), (56, 50)])
  expect canvas.shows('1', 48, 56)
  expect not canvas.shows('2', 54, 56)
  expect canvas.shows('2', 54, 38)
}
