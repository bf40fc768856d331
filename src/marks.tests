import ./catchments { assign }
import ./fixtures { plan_of, rectangle }
import ./plain_picture { Layout }
import ./plan { Point }

type Pen = Int where 1 <= it <= 3
type Place = Int where 0 <= it <= 9

test "stamps match marks that are drawn a dot at a time" (places: List<(Place, Place)>, pen: Pen) {
  // The taps are close together, so that their numbers overlap.
  taps: List<Point> =
    (places.first_items(12).list() + [(0, 0)]).map(((x, y)) => (F64(2 * x), F64(2 * y)))
  catchments = assign(plan_of(rectangle(0.0, 0.0, 200.0, 200.0), taps), 200)
  var stamped = Canvas(100, 100, 0, top: 180), drawn = Canvas(100, 100, 0, top: 180)
  Marks(catchments, pen).draw(edit stamped, 30, 30, catchments)
  plain_picture.mark_taps(edit drawn, Layout { left: 30, top: 30, pen }, catchments)
  expect stamped == drawn and drawn.pixels.has(Color.tap.ink())
}
