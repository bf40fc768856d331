import random
import ./plain_geometry

test "a point on the line is enclosed, and one that's a millimeter past it isn't" {
  far = 100_000_000.0
  fence = Fence([(-far, -far), (far, -far), (far, far)])
  expect fence.encloses((7.0, 7.0)) and fence.encloses((far, far))
  expect not fence.encloses((7.0, 7.001))
}

type Place = Int where 0 <= it <= 5
type Corners = List<(Place, Place)> where it.size >= 3

test "an outline encloses the points that a ray finds inside it or on it" (corners: Corners) {
  outline: Outline = corners.map(((x, y)) => (F64(x), F64(y)))
  if corners.all(corner => corner == corners[0]) { return }  // It has no edge, and holds no site.
  fence = Fence(outline)
  for x in -1..=11 {
    for y in -1..=11 {
      point: Point = (F64(x) / 2.0, F64(y) / 2.0)
      expect fence.encloses(point) == plain_geometry.is_inside_or_on(outline, point)
    }
  }
}

test "so does one of several stretches" (seed: u32) {
  var rng = random.new(seed)
  outline: Outline =
    List.filled_by(3 * stretch_edges, i => (F64(rng.below(9)), F64(i / 50 + rng.below(3))))
  fence = Fence(outline)
  for y in -1..20 {
    point: Point = (F64(rng.below(90)) / 10.0, F64(y))
    expect fence.encloses(point) == plain_geometry.is_inside_or_on(outline, point)
  }
}
