// Why the sweep misses no crossing.
part of crossings

spec fn crosses(a: Edge, b: Edge) -> Bool { cross(a.low, a.high, b.low, b.high) }

// This edge crosses none of them.
spec fn is_clear(index: Int, edges: [Edge]) -> Bool {
  0 <= index < edges.size and every other in edges { not crosses(edges[index], other) }
}

spec fn are_by_bottom(edges: [Edge]) -> Bool {
  every j in 0..edges.size {
    every i in 0..j { edges[i].bottom() <= edges[j].bottom() }
  }
}

spec fn rise(edge: Edge) -> Int { edge.top() - edge.bottom() }

// How far east the edge's line is at a height, times its rise.
spec fn east_at(edge: Edge, height: Int) -> Int {
  edge.low.east * rise(edge) + (edge.high.east - edge.low.east) * (height - edge.bottom())
}

// How far `b`'s line is to the east of `a`'s at a height, times both their rises.
spec fn lead(a: Edge, b: Edge, height: Int) -> Int {
  opaque

  east_at(b, height) * rise(a) - east_at(a, height) * rise(b)
}

// How much that grows with each step up.
spec fn spread(a: Edge, b: Edge) -> Int {
  opaque

  (b.high.east - b.low.east) * rise(a) - (a.high.east - a.low.east) * rise(b)
}

spec fn shared_bottom(a: Edge, b: Edge) -> Int { max(a.bottom(), b.bottom()) }
spec fn shared_top(a: Edge, b: Edge) -> Int { min(a.top(), b.top()) }
spec fn lead_at_bottom(a: Edge, b: Edge) -> Int { lead(a, b, shared_bottom(a, b)) }
spec fn lead_at_top(a: Edge, b: Edge) -> Int { lead(a, b, shared_top(a, b)) }

spec fn have_one_sign(x: Int, y: Int) -> Bool { (x > 0) == (y > 0) and (x < 0) == (y < 0) }
spec fn are_opposite(x: Int, y: Int) -> Bool { x < 0 < y or y < 0 < x }

// `a` is to the west of `b`, or on it, just above where they're both met.
spec fn sets_off_west(a: Edge, b: Edge) -> Bool {
  lead_at_bottom(a, b) > 0 or (lead_at_bottom(a, b) == 0 and lead_at_top(a, b) >= 0)
}

spec fn may_be_neighbors(a: Edge, b: Edge) -> Bool {
  shared_bottom(a, b) < shared_top(a, b) and sets_off_west(a, b)
}

// No edge is there twice, and any two began in this order.
spec fn began_in_order(met: [u32], edges: [Edge]) -> Bool {
  (every i in met { i < edges.size }) and every j in 0..met.size {
    every i in 0..j {
      met[i] != met[j] and lead_at_bottom(edges[met[i]], edges[met[j]]) >= 0
    }
  }
}

// Neighbors end in this order too.
spec fn is_in_order(met: [u32], edges: [Edge]) -> Bool {
  began_in_order(met, edges)
    and every i in 1..met.size { lead_at_top(edges[met[i - 1]], edges[met[i]]) >= 0 }
}

proof fn lead_is_straight(a: Edge, b: Edge, from: Int, to: Int) {
  claim if from < to {
    have_one_sign(lead(a, b, to) - lead(a, b, from), spread(a, b))
  }

  claim if to < from {
    have_one_sign(lead(a, b, from) - lead(a, b, to), spread(a, b))
  }

  prove lead(a, b, to) - lead(a, b, from) == spread(a, b) * (to - from)
}

proof fn lead_carries_over(a: Edge, b: Edge, c: Edge, height: Int) {
  require lead(a, b, height) >= 0, lead(b, c, height) >= 0
  claim lead(a, c, height) >= 0

  prove lead(a, c, height) * rise(b) == lead(a, b, height) * rise(c) + lead(b, c, height) * rise(a)
}

proof fn lead_at_corner(a: Edge, b: Edge, corner: Position) {
  require corner == b.low or corner == b.high
  claim have_one_sign(a.side(corner), lead(a, b, corner.height()))

  prove corner.east * rise(a) - east_at(a, corner.height()) == tilt * a.side(corner)
  prove lead(a, b, corner.height())
    == (corner.east * rise(a) - east_at(a, corner.height())) * rise(b)
}

proof fn leads_at_ends(a: Edge, b: Edge) {
  claim every height in [a.bottom(), a.top(), b.bottom(), b.top()] {
    lead(b, a, height) == -lead(a, b, height)
  }

  claim have_one_sign(a.side(b.low), lead(a, b, b.bottom()))
    and have_one_sign(a.side(b.high), lead(a, b, b.top()))
  claim have_one_sign(-b.side(a.low), lead(a, b, a.bottom()))
    and have_one_sign(-b.side(a.high), lead(a, b, a.top()))

  lead_at_corner(a, b, b.low)
  lead_at_corner(a, b, b.high)
  lead_at_corner(b, a, a.low)
  lead_at_corner(b, a, a.high)
}

// Two edges cross just if they change places within the heights that they share.
proof fn crossing_is_swapping(a: Edge, b: Edge) {
  claim crosses(a, b)
    == (shared_bottom(a, b) < shared_top(a, b)
      and are_opposite(lead_at_bottom(a, b), lead_at_top(a, b)))

  leads_at_ends(a, b)
  lead_is_straight(a, b, a.bottom(), b.bottom())
  lead_is_straight(a, b, a.top(), b.top())
  lead_is_straight(a, b, a.bottom(), b.top())
  lead_is_straight(a, b, b.bottom(), a.top())
}

proof fn crossing_is_mutual(a: Edge, b: Edge) { claim crosses(a, b) == crosses(b, a) }

// Since neighbors don't change places, nor do any two edges, at a height that they all reach.
proof fn in_order_at(height: Int, met: [u32], edges: [Edge], i: Int, j: Int) {
  require is_in_order(met, edges), 0 <= i < j < met.size
  require every k in met { edges[k].bottom() <= height <= edges[k].top() }
  claim lead(edges[met[i]], edges[met[j]], height) >= 0

  (a, b) = (edges[met[j - 1]], edges[met[j]])
  lead_is_straight(a, b, shared_bottom(a, b), height)
  lead_is_straight(a, b, height, shared_top(a, b))
  prove lead(a, b, height) >= 0
  if i < j - 1 {
    in_order_at(height, met, edges, i, j - 1)
    lead_carries_over(edges[met[i]], a, b, height)
  }
}

proof fn beginning_in_order(index: u32, at: Int, met: [u32], edges: [Edge]) {
  require index < edges.size, is_in_order(met, edges), 0 <= at <= met.size
  require every i in met {
    i < index and edges[i].bottom() <= edges[index].bottom() < edges[i].top()
  }

  require at == 0 or sets_off_west(edges[met[at - 1]], edges[index])
  require at == met.size or sets_off_west(edges[index], edges[met[at]])
  claim began_in_order(met[..at] + [index] + met[at..], edges)

  (edge, height) = (edges[index], edges[index].bottom())
  prove every i in 0..at { lead_at_bottom(edges[met[i]], edge) >= 0 } by {
    if i < at - 1 {
      in_order_at(height, met, edges, i, at - 1)
      lead_carries_over(edges[met[i]], edges[met[at - 1]], edge, height)
    }
  }

  prove every i in at..met.size { lead_at_bottom(edge, edges[met[i]]) >= 0 } by {
    // Likewise, it's west of its new neighbor to the east, which is west of the rest.
    if i > at {
      in_order_at(height, met, edges, at, i)
      lead_carries_over(edge, edges[met[at]], edges[met[i]], height)
    }
  }
}

proof fn ending_in_order(at: Int, met: [u32], edges: [Edge]) {
  require is_in_order(met, edges), 0 <= at < met.size
  require every i in met { edges[i].bottom() < edges[met[at]].top() <= edges[i].top() }
  claim every i in 0..met.size { not crosses(edges[met[at]], edges[met[i]]) }
  claim if 0 < at < met.size - 1 { may_be_neighbors(edges[met[at - 1]], edges[met[at + 1]]) }
  claim began_in_order(met[..at] + met[at + 1..], edges)

  (edge, height) = (edges[met[at]], edges[met[at]].top())
  prove every i in 0..met.size { not crosses(edge, edges[met[i]]) } by {
    if i != at { in_order_at(height, met, edges, min(i, at), max(i, at)) }
    crossing_is_swapping(edges[met[min(i, at)]], edges[met[max(i, at)]])
    crossing_is_mutual(edge, edges[met[i]])
  }

  if 0 < at < met.size - 1 {
    (a, b) = (edges[met[at - 1]], edges[met[at + 1]])

    // The new neighbors are in order here, so they can't have set off the other way.
    in_order_at(height, met, edges, at - 1, at + 1)
    lead_is_straight(a, b, shared_bottom(a, b), height)
    lead_is_straight(a, b, height, shared_top(a, b))
  }
}

proof fn direction_is_ignored(a: Position, b: Position, c: Position, d: Position) {
  claim cross(a, b, c, d) == cross(b, a, c, d) and cross(a, b, c, d) == cross(a, b, d, c)
  claim cross(a, b, c, d) == cross(b, a, d, c) and cross(a, b, c, d) == cross(c, d, a, b)
  claim if cross(a, b, c, d) { a != b and c != d and (a, b) != (c, d) }
}

proof fn crossing_by_index(corners: [Position], a: Edge, b: Edge) {
  require a.is_one_of(corners), b.is_one_of(corners)
  claim crosses(a, b) == edges_cross(corners, min(a.index, b.index), max(a.index, b.index))

  direction_is_ignored(a.low, a.high, b.low, b.high)
}

proof fn none_is_missed(corners: [Position], edges: [Edge], i: Int, j: Int) {
  require every edge in edges { edge.is_one_of(corners) }
  require every k in 0..corners.size {
    corners[k] == corners[next_corner(corners, k)] or any edge in edges { edge.index == k }
  }

  require every k in 0..edges.size { is_clear(k, edges) }
  claim not edges_cross(corners, i, j)

  if 0 <= i < j < corners.size {
    direction_is_ignored(
      corners[i],
      corners[next_corner(corners, i)],
      corners[j],
      corners[next_corner(corners, j)],
    )
  }
}
