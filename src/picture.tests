import ./catchments { assign }
import ./fixtures { plan_of, rectangle }

type Spot = Int where 0 <= it < 12
type SmallLimit = Int where 1 <= it <= 30

test "a pixel's band is its distance in quarters of the limit, so far ground is never blue" (
  x: Spot,
  y: Spot,
  limit: SmallLimit,
) {
  // A pixel is 2 m.
  plan = plan_of(rectangle(0.0, -24.0, 24.0, 0.0), [(F64(2 * x + 1), -F64(2 * y + 1))])
  var canvas = Canvas(12, 12, Color.paper.ink())
  shade(edit canvas, Layout { left: 0, top: 0, pen: 1 }, assign(plan, 12), [false; 144], limit)
  for index, ink in canvas.into_pixels() {
    meters = 2.0 * F64((index % 12 - x).pow(2) + (index / 12 - y).pow(2)).sqrt()
    expect F64(ink) == ((4.0 * meters / F64(limit)).ceil() - 1.0).clamp(0.0, 7.0)
    expect (ink >= near_bands) == (meters > F64(limit))
  }
}

test "draws the boundary, catchments, camping areas and taps where they are" {
  camp = Camp { name: "Oak", campers: 1, outline: rectangle(110.0, -40.0, 150.0, -10.0) }
  plan = plan_of(
    [(0.0, 0.0), (200.0, 0.0), (200.0, -100.0), (20.0, -100.0)],
    [(50.5, -50.5), (150.5, -50.5)],
    [camp],
  )
  catchments = assign(plan, 200)
  (canvas, layout) = (draw(catchments, [camp], 40), layout_for(catchments.grid, 40))
  expect canvas.ink_at(layout, 50, 50) == Color.tap.ink()
    and canvas.ink_at(layout, 150, 50) == Color.tap.ink()
  expect canvas.ink_at(layout, 101, 70) == Color.catchment.ink()
  expect canvas.ink_at(layout, 100, 70) == band_ink(5, false)
    and canvas.ink_at(layout, 102, 70) == band_ink(5, false)
  expect canvas.ink_at(layout, 60, 0) == Color.black.ink()
    and canvas.ink_at(layout, 200, 50) == Color.black.ink()
  expect canvas.ink_at(layout, 2, 95) == Color.paper.ink()
  expect canvas.ink_at(layout, 130, 10) == Color.camp_edge.ink()
  expect canvas.ink_at(layout, 132, 30) == band_ink(2, true)
    and canvas.ink_at(layout, 132, 72) == band_ink(2, false)
}

fn Canvas.ink_at(self, layout: Layout, x: Int, y: Int) -> u8 {
  @pixels[(layout.top + y) * @width + layout.left + x]
}
