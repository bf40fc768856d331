// Lays square pixels over a plan, and finds those that a polygon covers. The geometry is exact, in
// whole millimeters, so two polygons that share an edge never share a pixel or leave a gap.
import ./geometry { bounds_of, extremes, position_of }
import ./pixel { Pixel, Side }
import ./plan { Outline, Plan, Point }
import ./runs { Rows, covers }

pub data Grid { width: Side, height: Side, pixel_mm: Int, west_mm: Int, north_mm: Int }
  where pixel_mm >= 1

// Returns the finest grid of at most `size` pixels a side that holds the boundary and every tap.
pub fn fit(plan: Plan, size: Side) -> Grid {
  bounds = bounds_of(plan.boundary + plan.taps.map(tap => tap.at))
  (across, down) = (max(bounds.east - bounds.west, 1), max(bounds.north - bounds.south, 1))
  pixel_mm = max(across, down).ceil_div(size)
  Grid {
    width: across.ceil_div(pixel_mm),
    height: down.ceil_div(pixel_mm),
    pixel_mm,
    west_mm: bounds.west,
    north_mm: bounds.north,
  }
}

pub fn Grid.pixel_meters(self) -> F64 { F64(@pixel_mm) / 1000.0 }

// Returns how many millimeters a point is to the east and the south of the grid's corner.
fn Grid.offset(self, point: Point) -> (Int, Int) {
  position = position_of(point)
  (position.east - @west_mm, @north_mm - position.north)
}

// Whether a point is on the grid or its edge, so that a tap there would leave the grid as it is.
pub fn Grid.contains(self, point: Point) -> Bool {
  (x, y) = @offset(point)
  0 <= x <= @width * @pixel_mm and 0 <= y <= @height * @pixel_mm
}

// Returns the pixel of a point that the grid contains. The grid's east and south edges belong to
// its last pixels.
pub fn Grid.pixel_at(self, point: Point) -> Pixel {
  (x, y) = @offset(point)
  Pixel { x: min(x / @pixel_mm, @width - 1), y: min(y / @pixel_mm, @height - 1) }
}

// Half a millimeter is rounded west and north, which keeps the point on its pixel.
pub fn Grid.center(self, pixel: Pixel) -> Point {
  east_mm = @west_mm + pixel.x * @pixel_mm + @pixel_mm / 2
  north_mm = @north_mm - pixel.y * @pixel_mm - @pixel_mm / 2
  (F64(east_mm) / 1000.0, F64(north_mm) / 1000.0)
}

// Rounds to the nearest, halves up.
pub fn Grid.square_meters(self, pixels: Int) -> i128 {
  (i128(pixels) * @pixel_mm * @pixel_mm + 500_000) / 1_000_000
}

// Returns the pixels whose centers are inside the polygon by the even-odd rule. A center that's on
// a west or north edge is inside, and one on an east or south edge isn't.
pub fn Grid.cover(self, outline: Outline) -> Rows {
  claim result.fits(@width, @height)

  corners = outline.map(point => @corner(point))
  (top, bottom) = extremes(corners.map(corner => corner.row))

  // Count each row's crossings, to give the row its place in one list of them all.
  var places = List.filled(bottom - top + 1, 0)
  each_edge(corners, (upper, lower) => {
    places[upper.row - top] += 1
    places[lower.row - top] -= 1
  })

  var edges = 0, total = 0
  for edit place in places {
    edges += place
    (place, total) = (total, total + edges)
  }

  var crossings = List.filled(total, u16(0))
  each_edge(corners, (upper, lower) => {
    invariant crossings.all(x => x <= @width)

    @add_crossings(upper, lower, edit places[upper.row - top..lower.row - top], edit crossings)
  })

  // A closed outline crosses each row an even number of times.
  var rows = Rows(top, bottom - top, total / 2), start = 0
  for done, end in places[..bottom - top] {
    invariant crossings.all(x => x <= @width)
    invariant rows.fits(@width, @height)
      and rows.top == top
      and rows.bottom() == top + done
      and rows.unfinished().is_empty()

    if end - start > 2 { crossings[start..end].sort() }
    for i in start..end by 2 {
      invariant rows.fits(@width, @height) and rows.top == top and rows.bottom() == top + done
      invariant every x: Int {
        if covers(rows.unfinished(), x) { x < @width }
      }

      (a, b) = (crossings[i], crossings[i + 1])
      rows.add_span(min(a, b), max(a, b))
    }

    rows.end_row()
    start = end
  }

  rows
}

// A corner's offset, and the first row whose center isn't above it.
type Corner { x: Int, y: Int, row: Int }

fn Grid.corner(self, point: Point) -> Corner {
  (x, y) = @offset(point)
  Corner { x, y, row: (2 * y + @pixel_mm - 1).floor_div(2 * @pixel_mm).clamp(0, @height) }
}

// Visits the upper and lower ends of each edge that crosses a row's center line.
fn each_edge(corners: [Corner], visit: fn(Corner, Corner)) {
  for i, a in corners {
    b = corners[if i == 0 { corners.size - 1 } else { i - 1 }]
    if a.row < b.row { visit(a, b) } else if b.row < a.row { visit(b, a) }
  }
}

// For each row that an edge crosses, stores the first column past the edge at the row's next place.
// That column is a quotient, which grows by the same fraction from each row to the next.
fn Grid.add_crossings(
  self,
  upper: Corner,
  lower: Corner,
  edit places: [Int],
  edit crossings: [u16],
) {
  claim if (old crossings).all(x => x <= @width) { crossings.all(x => x <= @width) }

  (dx, dy) = (i128(lower.x - upper.x), i128(lower.y - upper.y))
  below_upper = (2 * upper.row + 1) * @pixel_mm - 2 * upper.y  // Doubled, to keep half millimeters.
  divisor = 2 * dy * @pixel_mm
  first = 2 * upper.x * dy + below_upper * dx + dy * @pixel_mm - 1
  (start, start_rest) = divide(first, divisor)
  (stride, stride_rest) = divide(2 * dx * @pixel_mm, divisor)
  var column = start, rest = start_rest
  for edit place in places {
    crossings[place] = u16(column.clamp(0, @width))
    place += 1
    rest += stride_rest
    carries = rest >= divisor
    column += stride + Int(carries)
    rest -= if carries { divisor } else { 0 }
  }
}

// Returns the quotient, rounded down, and the remainder.
fn divide(number: i128, divisor: i128) -> (Int, i128) {
  require divisor > 0

  quotient = number.floor_div(divisor)
  (Int(quotient), number - quotient * divisor)
}

// Returns the largest squared distance, in pixels, that's no more than `mm` on the ground.
pub fn Grid.reach(self, mm: Size) -> i128 {
  claim every squared: Size {
    (squared <= result) == (squared * @pixel_mm * @pixel_mm <= mm * mm)
  }

  (i128(mm) * mm) / (i128(@pixel_mm) * @pixel_mm)
}
