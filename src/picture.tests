import ./catchments { assign }
import ./fixtures { plan_of, rectangle, tangled_plan }
import ./palette { band_ink, near_bands }
import ./plain_picture
import ./plan { Camp, Plan, Point }

type Spot = Int where 0 <= it < 12
type SmallLimit = Int where 1 <= it <= 30

test "a pixel's band is its distance in quarters of the limit, so far ground is never blue" (
  x: Spot,
  y: Spot,
  limit: SmallLimit,
) {
  // A pixel is 2 m.
  plan = plan_of(rectangle(0.0, -24.0, 24.0, 0.0), [(F64(2 * x + 1), -F64(2 * y + 1))])
  var canvas = Canvas(12, 12, Color.paper.ink())
  catchments = assign(plan, 12)
  shading = Shading(catchments.grid, limit, 1)
  for row in 0..12 {
    shading.shade(edit canvas.pixels[12 * row..], row, catchments.row(row), catchments.taps)
  }

  for index, ink in canvas.into_pixels() {
    meters = 2.0 * F64((index % 12 - x).pow(2) + (index / 12 - y).pow(2)).sqrt()
    expect F64(ink) == ((4.0 * meters / F64(limit)).ceil() - 1.0).clamp(0.0, 7.0)
    expect (ink >= near_bands) == (meters > F64(limit))
  }
}

test "draws the boundary, catchments, camping areas and taps where they are" {
  camp = Camp { name: "Oak", campers: 1, outline: rectangle(110.0, -40.0, 150.0, -10.0) }
  plan = plan_of(
    [(0.0, 0.0), (200.0, 0.0), (200.0, -100.0), (20.0, -100.0)],
    [(50.5, -50.5), (150.5, -50.5)],
    [camp],
  )
  catchments = assign(plan, 200)
  (canvas, layout) = (Picture(catchments, 40).whole(32), layout_for(catchments.grid, 40))
  expect canvas.ink_at(layout, 50, 50) == Color.tap.ink()
    and canvas.ink_at(layout, 150, 50) == Color.tap.ink()
  expect canvas.ink_at(layout, 101, 70) == Color.catchment.ink()
  expect canvas.ink_at(layout, 100, 70) == band_ink(5, false)
    and canvas.ink_at(layout, 102, 70) == band_ink(5, false)
  expect canvas.ink_at(layout, 60, 0) == Color.black.ink()
    and canvas.ink_at(layout, 200, 50) == Color.black.ink()
  expect canvas.ink_at(layout, 2, 95) == Color.paper.ink()
  expect canvas.ink_at(layout, 130, 10) == Color.camp_edge.ink()
  expect canvas.ink_at(layout, 132, 30) == band_ink(2, true)
    and canvas.ink_at(layout, 132, 72) == band_ink(2, false)
}

fn Canvas.ink_at(self, layout: Layout, x: Int, y: Int) -> u8 {
  @pixels[(layout.top + y) * @width + layout.left + x]
}

// Paints every strip, and leaves out the spare bytes.
fn Picture.whole(self, strip_rows: Size) -> Canvas {
  var canvas = Canvas(@width, @height, Color.paper.ink())
  for top in 0..@height by strip_rows {
    strip = @paint(top, min(strip_rows, @height - top))
    for y in 0..strip.size / (@width + 1) {
      canvas.pixels.chunk(top + y, @width).copy_from(strip.chunk(y, @width + 1)[1..])
    }
  }

  canvas
}

fn matches_plain(plan: Plan, size: Int, limit: Limit, strip_rows: Size) -> Bool {
  catchments = assign(plan, size)
  Layout { left, top, pen } = layout_for(catchments.grid, limit)
  Picture(catchments, limit).whole(strip_rows)
    == plain_picture.draw(plan, catchments, plain_picture.Layout { left, top, pen }, limit)
}

type SmallSide = Int where 20 <= it <= 100

test "strips match a map that's drawn a pixel at a time" (
  seed: u32,
  size: SmallSide,
  limit: SmallLimit,
  strip_rows: SmallLimit,
) {
  expect matches_plain(tangled_plan(seed), size, limit, strip_rows)
}

test "so do those of a map that's long enough for a wider pen" {
  length = each(1500, 2500)
  camp = Camp { name: "Oak", campers: 1, outline: [(5.0, 1.0), (900.0, 9.0), (300.0, 30.0)] }
  plan = plan_of(
    [(0.0, 0.0), (F64(length), 4.0), (1400.0, 20.0), (700.0, 8.0), (10.0, 20.0)],
    [(30.0, 3.0), (50.0, 19.0), (200.0, 5.0), (F64(length), 9.0)],
    [camp],
  )
  expect matches_plain(plan, length, 60, 7)
}

type NewTaps = Int where 1 <= it <= 3

test "new taps change only the color of their own dots, and a free part of the legend" (
  new_taps: NewTaps,
  limit: Limit,
) {
  taps: List<Point> = [(20.5, -20.5), (60.5, -20.5), (100.5, -20.5)]
  catchments = assign(plan_of(rectangle(0.0, -40.0, 120.0, 0.0), taps), 120)
  layout = layout_for(catchments.grid, limit)

  var expected = Picture(catchments, limit).whole(32)
  for tap in catchments.taps.last_items(new_taps) {
    expected.disc(layout.left + tap.x, layout.top + tap.y, 3, Color.new_tap.ink())
  }

  // The entry is between "TAP" and the scale bar, with a letter's width of paper on each side.
  middle = 40 + 2 * margin + 48
  for y in middle - 4..=middle + 4 {
    expect expected.pixels.chunk(y, expected.width)[margin + 156..margin + 221]
      .all(ink => ink == Color.paper.ink())
  }

  legend.mark_tap(edit expected, margin + 166, middle, 3, :new_tap)
  expected.text(margin + 174, middle - 3, "NEW TAP", 1, Color.black.ink())
  expect Picture(catchments, limit, new_taps).whole(32) == expected
}
