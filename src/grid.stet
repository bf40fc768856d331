// Lays square pixels over a plan, and finds those that a polygon covers. The geometry is exact, in
// whole millimeters, so two polygons that share an edge never share a pixel or leave a gap.
import ./pixel { Coordinate, Pixel, Side }
import ./plan { Meters, Outline, Plan, Point }

pub data Grid { width: Side, height: Side, pixel_mm: Int, west_mm: Int, north_mm: Int }
  where pixel_mm >= 1

// The pixels `from..to` of row `y`.
pub data Span { y: Coordinate, from: Size, to: Size } where from < to

pub fn millimeters(meters: Meters) -> Int {
  (meters * 1000.0).round().to_int() else panic("Meters is a narrow range")
}

// Returns the finest grid of at most `size` pixels a side that holds the boundary and every tap.
pub fn fit(plan: Plan, size: Side) -> Grid {
  points = plan.boundary + plan.taps.map(tap => tap.at)
  (west_mm, east_mm) = extremes(points.map(point => millimeters(point.0)))
  (south_mm, north_mm) = extremes(points.map(point => millimeters(point.1)))
  (across, down) = (max(east_mm - west_mm, 1), max(north_mm - south_mm, 1))
  pixel_mm = max(across, down).ceil_div(size)
  Grid {
    width: across.ceil_div(pixel_mm),
    height: down.ceil_div(pixel_mm),
    pixel_mm,
    west_mm,
    north_mm,
  }
}

fn extremes(numbers: [Int]) -> (Int, Int) {
  (numbers.min() else panic("a plan has points"), numbers.max() else panic("a plan has points"))
}

// Returns how many millimeters a point is to the east and the south of the grid's corner.
fn Grid.offset(self, point: Point) -> (Int, Int) {
  (millimeters(point.0) - @west_mm, @north_mm - millimeters(point.1))
}

// Returns the pixel of a point that the grid was fitted to. The grid's east and south edges belong
// to its last pixels.
pub fn Grid.pixel_at(self, point: Point) -> Pixel {
  (x, y) = @offset(point)
  Pixel { x: min(x / @pixel_mm, @width - 1), y: min(y / @pixel_mm, @height - 1) }
}

// Returns the pixels whose centers are inside the polygon by the even-odd rule, in reading order.
// A center that's on a west or north edge is inside, and one on an east or south edge isn't.
pub fn Grid.spans(self, outline: Outline) -> List<Span> {
  var crossings = List<(Int, Int)>()
  for i, corner in outline {
    @add_crossings(@offset(corner), @offset(outline[(i + 1) % outline.size]), edit crossings)
  }

  // A closed outline crosses each row an even number of times.
  crossings.sort()
  var spans = List<Span>()
  for i in 0..crossings.size by 2 {
    ((y, from), (_, to)) = (crossings[i], crossings[i + 1])
    if from < to { spans.push(Span { y, from, to }) }
  }

  spans
}

// For each row whose center line an edge crosses, adds the row and the first column past the edge.
fn Grid.add_crossings(self, a: (Int, Int), b: (Int, Int), edit crossings: List<(Int, Int)>) {
  ((top_x, top_y), (bottom_x, bottom_y)) = if a.1 < b.1 { (a, b) } else { (b, a) }
  (dx, dy) = (i128(bottom_x - top_x), i128(bottom_y - top_y))
  for y in @centers_before(top_y, 1, @height)..@centers_before(bottom_y, 1, @height) {
    // These are doubled, since a center may be at half a millimeter.
    below_top = (2 * y + 1) * @pixel_mm - 2 * top_y
    crossings.push((y, @centers_before(2 * top_x * dy + below_top * dx, 2 * dy, @width)))
  }
}

// Counts how many of a line of `count` pixels have their centers before `top / bottom` millimeters.
fn Grid.centers_before(self, top: i128, bottom: i128, count: Side) -> Int {
  require bottom > 0

  if top <= 0 { return 0 }
  pixel = bottom * @pixel_mm
  Int(min((2 * top + pixel - 1) / (2 * pixel), i128(count)))
}

// Returns the largest squared distance, in pixels, that's no more than `mm` on the ground.
pub fn Grid.reach(self, mm: Size) -> i128 {
  claim every squared: Size {
    (squared <= result) == (squared * @pixel_mm * @pixel_mm <= mm * mm)
  }

  (i128(mm) * mm) / (i128(@pixel_mm) * @pixel_mm)
}
