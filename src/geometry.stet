// A plan's points and outlines, exactly, in whole millimeters. None of this needs a grid.
import ./plan { Meters, Outline, Point }

const max_mm = 100_000_000_000

pub type Millimeters = Int where -max_mm <= it <= max_mm

pub fn millimeters(meters: Meters) -> Millimeters {
  (meters * 1000.0).round().to_int(-max_mm, max_mm) else panic("Meters is a narrow range")
}

// A point, rounded to millimeters.
pub data Position { east: Millimeters, north: Millimeters }

pub fn position_of(point: Point) -> Position {
  Position { east: millimeters(point.0), north: millimeters(point.1) }
}

// Returns the nearest point at whole meters, and then those around it, nearer ones first. A tie
// goes north and then west.
pub fn whole_meters_near(point: Point) -> List<Point> {
  Position { east: x, north: y } = position_of(point)
  (east, north) = ((x - 500).ceil_div(1000), (y + 500).floor_div(1000))
  List
    .filled_by(9, i => (east + i % 3 - 1, north + i / 3 - 1))
    .sorted_by(((e, n)) => ((1000 * e - x).pow(2) + (1000 * n - y).pow(2), -n, e))
    .filter_map(((e, n)) => (try Meters.of(F64(e)), try Meters.of(F64(n))))
}

// The smallest rectangle that holds some points, in millimeters.
pub data Bounds { west: Int, east: Int, south: Int, north: Int }

pub fn bounds_of(points: [Point]) -> Bounds {
  (west, east) = extremes(points.map(point => millimeters(point.0)))
  (south, north) = extremes(points.map(point => millimeters(point.1)))
  Bounds { west, east, south, north }
}

// This is 0 for a point that's in the rectangle or on its edge.
pub fn Bounds.squared_distance(self, point: Point) -> i128 {
  Position { east: x, north: y } = position_of(point)
  (dx, dy) = (i128(x - x.clamp(@west, @east)), i128(y - y.clamp(@south, @north)))
  dx * dx + dy * dy
}

// Returns the least and the greatest of some coordinates.
pub fn extremes(numbers: [Int]) -> (Int, Int) {
  (numbers.min() else panic("a plan has points"), numbers.max() else panic("a plan has points"))
}

// Returns twice an outline's area in square millimeters, which is whole, by the shoelace formula.
pub fn doubled_area(outline: Outline) -> i128 {
  var sum: i128 = 0, from = position_of(outline[outline.size - 1])
  for corner in outline {
    to = position_of(corner)
    sum += i128(from.east) * to.north - i128(to.east) * from.north
    from = to
  }

  sum.abs()
}

// This is more than any two positions are apart.
pub const tilt = 1 << 38

// Orders positions from south to north, and then from west to east. It's as if the plan were tilted
// very slightly, so that no edge is level.
pub fn Position.height(self) -> i128 { i128(@north) * tilt + @east }

// `index` is that of the edge's first corner in its outline, which may be either end.
pub data Edge { index: Size, low: Position, high: Position } where low.height() < high.height()

pub fn Edge.bottom(self) -> i128 { @low.height() }
pub fn Edge.top(self) -> i128 { @high.height() }

// This is above 0 for a point to the east of the edge's line, and 0 for one that's on it.
pub fn Edge.side(self, point: Position) -> i128 {
  i128(point.east - @low.east) * (@high.north - @low.north)
    - i128(point.north - @low.north) * (@high.east - @low.east)
}

pub fn corners_of(outline: Outline) -> List<Position> { outline.map(position_of) }

// The index of the corner that follows this one.
pub spec fn next_corner(corners: [Position], index: Int) -> Int {
  if index + 1 == corners.size { 0 } else { index + 1 }
}

pub spec fn Edge.is_one_of(self, corners: [Position]) -> Bool {
  if @index >= corners.size { return false }
  (from, to) = (corners[@index], corners[next_corner(corners, @index)])
  (@low == from and @high == to) or (@low == to and @high == from)
}

// Leaves out the edges that have no length, where a corner is repeated.
pub fn edges_of(corners: [Position]) -> List<Edge> {
  claim every edge in result { edge.is_one_of(corners) }
  claim every i in 0..corners.size {
    corners[i] == corners[next_corner(corners, i)] or any edge in result { edge.index == i }
  }

  var edges = List<Edge>()
  for index, from in corners {
    to = corners[if index + 1 == corners.size { 0 } else { index + 1 }]
    if from.height() < to.height() { edges.push(Edge { index, low: from, high: to }) }
    if to.height() < from.height() { edges.push(Edge { index, low: to, high: from }) }
  }

  edges
}

// An outline in stretches, so that most of a long one can be skipped for any one point.
pub type Fence { stretches: List<Stretch> }

type Stretch { edges: List<Edge>, bottom: i128, top: i128 }

const stretch_edges = 256

pub fn Fence.new(outline: Outline) -> Fence {
  var stretches = List<Stretch>()
  for edges in edges_of(corners_of(outline)).chunks(stretch_edges) {
    bottom = edges.map(edge => edge.bottom()).min() else panic("a chunk isn't empty")
    top = edges.map(edge => edge.top()).max() else panic("a chunk isn't empty")
    stretches.push(Stretch { edges, bottom, top })
  }

  Fence { stretches }
}

// Whether a point is on the outline, or inside it by the even-odd rule.
pub fn Fence.encloses(self, point: Point) -> Bool {
  position = position_of(point)
  var is_inside = false
  for stretch in @stretches {
    if not (stretch.bottom <= position.height() <= stretch.top) { continue }
    for edge in stretch.edges {
      // Only the end itself has an end's height, so no end is counted twice.
      if not (edge.bottom() <= position.height() <= edge.top()) { continue }
      side = edge.side(position)
      if side == 0 { return true }
      if side > 0 { is_inside = not is_inside }
    }
  }

  is_inside
}
