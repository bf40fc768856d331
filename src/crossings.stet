// Finds two edges of an outline that cross, by Shamos and Hoey's sweep.
//
// A line moves up the plan, and keeps the edges that it meets in order from west to east. Two edges
// can only change places by crossing, and the first to do so are neighbors until then. So only
// neighbors have to be compared.
part proofs/crossings

import ./geometry { Edge, Position, corners_of, edges_of, next_corner, tilt }
import ./plan { Outline }

// Two edges, each by the index of its first corner.
pub data Crossing { earlier: Size, later: Size }

// The lines from `a` to `b` and from `c` to `d` share exactly one point, which is an end of
// neither.
pub spec fn cross(a: Position, b: Position, c: Position, d: Position) -> Bool {
  opaque

  // If they went on forever, they'd meet these fractions of `whole` along. It's 0 for parallels.
  whole = (b.east - a.east) * (d.north - c.north) - (b.north - a.north) * (d.east - c.east)
  first = (c.east - a.east) * (d.north - c.north) - (c.north - a.north) * (d.east - c.east)
  second = (c.east - a.east) * (b.north - a.north) - (c.north - a.north) * (b.east - a.east)
  (0 < first < whole and 0 < second < whole) or (whole < first < 0 and whole < second < 0)
}

pub spec fn edges_cross(corners: [Position], i: Int, j: Int) -> Bool {
  0 <= i < j < corners.size
    and cross(
      corners[i],
      corners[next_corner(corners, i)],
      corners[j],
      corners[next_corner(corners, j)],
    )
}

pub spec fn crosses_itself(corners: [Position]) -> Bool {
  any i in 0..corners.size {
    any j in 0..corners.size { edges_cross(corners, i, j) }
  }
}

pub fn find(outline: Outline) -> Crossing? {
  // It finds two edges that cross, unless there are none.
  claim match result {
    some(found) => edges_cross(corners_of(outline), found.earlier, found.later)
    none => not crosses_itself(corners_of(outline))
  }

  corners = corners_of(outline)
  var edges = edges_of(corners)
  edges.sort_by(edge => edge.bottom())

  (a, b) = sweep(edges) else {
    prove every i in 0..corners.size {
      every j in 0..corners.size { not edges_cross(corners, i, j) }
    } by {
      none_is_missed(corners, edges, i, j)
    }

    return none
  }

  proof crossing_by_index(corners, a, b)
  Crossing { earlier: min(a.index, b.index), later: max(a.index, b.index) }
}

fn sweep(edges: [Edge]) -> (Edge, Edge)? {
  proved require are_by_bottom(edges)
  claim match result {
    some((a, b)) => edges.has(a) and edges.has(b) and crosses(a, b)
    none => every i in 0..edges.size { is_clear(i, edges) }
  }

  var by_top = List.filled_by(edges.size, i => u32(i))
  by_top.sort_by(i => edges[i].top())

  prove every i in 0..edges.size { by_top.has(u32(i)) }

  var met = List<u32>(), next = 0
  for done, ending in by_top {
    // Each edge that has begun is either still met, in order, or has ended without crossing any.
    invariant 0 <= next <= edges.size and is_in_order(met, edges)
    invariant every i in met { i < next and by_top[done..].has(i) }
    invariant every i in 0..next { met.has(u32(i)) or is_clear(i, edges) }

    while next < edges.size and edges[next].bottom() < edges[ending].top() {
      invariant every i in met { i < next and by_top[done..].has(i) }
      invariant every i in 0..next { met.has(u32(i)) or is_clear(i, edges) }
      invariant every i in by_top[..done] {
        i < next and (next == edges.size or edges[i].top() <= edges[next].bottom())
      }

      invariant every i in met { edges[i].bottom() < edges[ending].top() }

      prove by_top[done..].has(u32(next))
      if begin(u32(next), edit met, edges) is some(pair) { return pair }
      next += 1
    }

    if end(ending, edit met, edges) is some(pair) { return pair }
    prove every i in 0..edges.size { not crosses(edges[ending], edges[i]) } by {
      crossing_is_swapping(edges[ending], edges[i])
      crossing_is_mutual(edges[ending], edges[i])
    }
  }

  prove every i in 0..edges.size { i < next }
  none
}

// Adds an edge that begins where the line is, and returns any neighbors that then cross.
fn begin(index: u32, edit met: List<u32>, edges: [Edge]) -> (Edge, Edge)? {
  proved require index < edges.size, is_in_order(met, edges)
  proved require every i in met {
    i < index and edges[i].bottom() <= edges[index].bottom() < edges[i].top()
  }

  claim every i: u32 { met.has(i) == ((old met).has(i) or i == index) }
  claim match result {
    some((a, b)) => edges.has(a) and edges.has(b) and crosses(a, b)
    none => is_in_order(met, edges)
  }

  at = place_of(index, met, edges)
  proof beginning_in_order(index, at, met, edges)
  met.insert(at, index)
  crossing_at(at, met, edges) else crossing_at(at + 1, met, edges)
}

// Removes an edge that ends where the line is, and returns its neighbors if they cross.
fn end(index: u32, edit met: List<u32>, edges: [Edge]) -> (Edge, Edge)? {
  proved require index < edges.size, is_in_order(met, edges)
  proved require every i in met { edges[i].bottom() < edges[index].top() <= edges[i].top() }
  claim every i: u32 { met.has(i) == ((old met).has(i) and i != index) }
  claim every i in old met { not crosses(edges[index], edges[i]) }
  claim match result {
    some((a, b)) => edges.has(a) and edges.has(b) and crosses(a, b)
    none => is_in_order(met, edges)
  }

  at = place_of(index, met, edges)
  if met[at] != index { panic("the edges that the line meets are in order") }
  proof ending_in_order(at, met, edges)
  met.remove(at)
  crossing_at(at, met, edges)
}

// Returns how many of the edges that the line meets come before this one. Those that start from one
// point go by where they lead, and those that overlap by their indexes.
fn place_of(index: Int, met: [u32], edges: [Edge]) -> Int {
  claim 0 <= index < edges.size and 0 <= result <= met.size
  claim result == 0
    or (met[result - 1] < edges.size and sets_off_west(edges[met[result - 1]], edges[index]))
  claim result == met.size
    or (met[result] < edges.size and sets_off_west(edges[index], edges[met[result]]))

  edge = edges[index]
  met.partition_point(i => {
    (side_at_bottom(edges[i], edge), side_at_top(edges[i], edge), index - i) > (0, 0, 0)
  })
}

// Returns the neighbors on each side of a gap in `met`, if they go on to change places.
fn crossing_at(gap: Int, met: [u32], edges: [Edge]) -> (Edge, Edge)? {
  proved require every i in met { i < edges.size }
  proved require if 0 < gap < met.size { may_be_neighbors(edges[met[gap - 1]], edges[met[gap]]) }
  claim match result {
    some((a, b)) => edges.has(a) and edges.has(b) and crosses(a, b)
    none => if 0 < gap < met.size { lead_at_top(edges[met[gap - 1]], edges[met[gap]]) >= 0 }
  }

  if not (0 < gap < met.size) { return none }
  (west, east) = (edges[met[gap - 1]], edges[met[gap]])
  proof crossing_is_swapping(west, east)
  if side_at_top(west, east) < 0 { (west, east) } else { none }
}

// These are above 0 if `b` is to the east of `a`, at that end of the heights that they share.
fn side_at_bottom(a: Edge, b: Edge) -> i128 {
  claim have_one_sign(result, lead_at_bottom(a, b))
    and lead_at_bottom(b, a) == -lead_at_bottom(a, b)

  proof leads_at_ends(a, b)
  if a.bottom() <= b.bottom() { a.side(b.low) } else { -b.side(a.low) }
}

fn side_at_top(a: Edge, b: Edge) -> i128 {
  claim have_one_sign(result, lead_at_top(a, b)) and lead_at_top(b, a) == -lead_at_top(a, b)

  proof leads_at_ends(a, b)
  if b.top() <= a.top() { a.side(b.high) } else { -b.side(a.high) }
}
