// Finds two edges of an outline that cross, by Shamos and Hoey's sweep.
//
// A line moves up the plan, and keeps the edges that it meets in order from west to east. Two edges
// can only change places by crossing, and the first to do so are neighbors until then. So only
// neighbors have to be compared.
import ./edges { Edge, edges_of }
import ./plan { Outline }

// Two edges, each by the index of its first corner.
pub data Crossing { earlier: Size, later: Size }

pub fn find(outline: Outline) -> Crossing? {
  var edges = edges_of(outline)
  edges.sort_by(edge => edge.bottom())
  (a, b) = try sweep(edges)
  Crossing { earlier: min(a.index, b.index), later: max(a.index, b.index) }
}

// The edges are in the order of their bottoms.
fn sweep(edges: [Edge]) -> (Edge, Edge)? {
  var by_top = List.filled_by(edges.size, i => u32(i))
  by_top.sort_by(i => edges[i].top())

  var met = List<u32>(), next = 0
  for ending in by_top {
    while next < edges.size and edges[next].bottom() < edges[ending].top() {
      at = place_of(next, met, edges)
      met.insert(at, u32(next))
      next += 1
      if (crossing_at(at, met, edges) else crossing_at(at + 1, met, edges)) is some(pair) {
        return pair
      }
    }

    at = place_of(ending, met, edges)
    if met.remove(at) != ending { panic("the edges that the line meets are in order") }
    if crossing_at(at, met, edges) is some(pair) { return pair }
  }

  none
}

// Returns how many of the edges that the line meets come before this one. Those that start from one
// point go by where they lead, and those that overlap by their indexes.
fn place_of(index: Int, met: [u32], edges: [Edge]) -> Int {
  edge = edges[index]
  met.partition_point(i => {
    (side_at_bottom(edges[i], edge), side_at_top(edges[i], edge), index - i) > (0, 0, 0)
  })
}

// Returns the neighbors on each side of a gap in `met`, if they go on to change places.
fn crossing_at(gap: Int, met: [u32], edges: [Edge]) -> (Edge, Edge)? {
  if not (0 < gap < met.size) { return none }
  (west, east) = (edges[met[gap - 1]], edges[met[gap]])
  if side_at_top(west, east) < 0 { (west, east) } else { none }
}

// These are above 0 if `b` is to the east of `a`, at that end of the heights that they share.
fn side_at_bottom(a: Edge, b: Edge) -> i128 {
  if a.bottom() <= b.bottom() { a.side(b.low) } else { -b.side(a.low) }
}

fn side_at_top(a: Edge, b: Edge) -> i128 {
  if b.top() <= a.top() { a.side(b.high) } else { -b.side(a.high) }
}
