// An outline's edges, exactly, in whole millimeters.
import ./grid { millimeters }
import ./plan { Outline, Point }

type Millimeters = Int where -100_000_000_000 <= it <= 100_000_000_000

pub data Corner { east: Millimeters, north: Millimeters }

pub fn corner_at(point: Point) -> Corner {
  Corner { east: millimeters(point.0), north: millimeters(point.1) }
}

// This is more than any two corners are apart.
pub const tilt = 1 << 38

// Orders corners from south to north, and then from west to east. It's as if the plan were tilted
// very slightly, so that no edge is level.
pub fn Corner.height(self) -> i128 { i128(@north) * tilt + @east }

// `index` is that of the edge's first corner in its outline, which may be either end.
pub data Edge { index: Size, low: Corner, high: Corner } where low.height() < high.height()

pub fn Edge.bottom(self) -> i128 { @low.height() }
pub fn Edge.top(self) -> i128 { @high.height() }

// This is above 0 for a point to the east of the edge's line, and 0 for one that's on it.
pub fn Edge.side(self, point: Corner) -> i128 {
  i128(point.east - @low.east) * (@high.north - @low.north)
    - i128(point.north - @low.north) * (@high.east - @low.east)
}

pub fn corners_of(outline: Outline) -> List<Corner> { outline.map(corner_at) }

// The index of the corner that follows this one.
pub spec fn next_corner(corners: [Corner], index: Int) -> Int {
  if index + 1 == corners.size { 0 } else { index + 1 }
}

pub spec fn Edge.is_one_of(self, corners: [Corner]) -> Bool {
  if @index >= corners.size { return false }
  (from, to) = (corners[@index], corners[next_corner(corners, @index)])
  (@low == from and @high == to) or (@low == to and @high == from)
}

// Leaves out the edges that have no length, where a corner is repeated.
pub fn edges_of(corners: [Corner]) -> List<Edge> {
  claim every edge in result { edge.is_one_of(corners) }
  claim every i in 0..corners.size {
    corners[i] == corners[next_corner(corners, i)] or any edge in result { edge.index == i }
  }

  var edges = List<Edge>()
  for index, from in corners {
    to = corners[if index + 1 == corners.size { 0 } else { index + 1 }]
    if from.height() < to.height() { edges.push(Edge { index, low: from, high: to }) }
    if to.height() < from.height() { edges.push(Edge { index, low: to, high: from }) }
  }

  edges
}

// An outline in stretches, so that most of a long one can be skipped for any one point.
pub type Fence { stretches: List<Stretch> }

type Stretch { edges: List<Edge>, bottom: i128, top: i128 }

const stretch_edges = 256

pub fn Fence.new(outline: Outline) -> Fence {
  var stretches = List<Stretch>()
  for edges in edges_of(corners_of(outline)).chunks(stretch_edges) {
    bottom = edges.map(edge => edge.bottom()).min() else panic("a chunk isn't empty")
    top = edges.map(edge => edge.top()).max() else panic("a chunk isn't empty")
    stretches.push(Stretch { edges, bottom, top })
  }

  Fence { stretches }
}

// Whether a point is on the outline, or inside it by the even-odd rule.
pub fn Fence.encloses(self, point: Point) -> Bool {
  corner = corner_at(point)
  var is_inside = false
  for stretch in @stretches {
    if not (stretch.bottom <= corner.height() <= stretch.top) { continue }
    for edge in stretch.edges {
      // Only the end itself has an end's height, so no end is counted twice.
      if not (edge.bottom() <= corner.height() <= edge.top()) { continue }
      side = edge.side(corner)
      if side == 0 { return true }
      if side > 0 { is_inside = not is_inside }
    }
  }

  is_inside
}
