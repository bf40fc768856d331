import random
import ./plain_geometry

test "exactly half a meter is rounded west and north" {
  (point, nearest) = each(
    ((92.5, 77.5), (92.0, 78.0)),
    ((-92.5, -77.5), (-93.0, -77.0)),
    ((92.501, 77.499), (93.0, 77.0)),
    ((-92.499, -77.501), (-92.0, -78.0)),
    ((244.972, 45.238), (245.0, 45.0)),
  )
  expect whole_meters_near(point)[0] == nearest
}

test "the whole meters around a point come nearest first, then north, then west" {
  expect whole_meters_near((0.0, 0.25)) == [
    (0.0, 0.0),
    (0.0, 1.0),
    (-1.0, 0.0),
    (1.0, 0.0),
    (-1.0, 1.0),
    (1.0, 1.0),
    (0.0, -1.0),
    (-1.0, -1.0),
    (1.0, -1.0),
  ]
}

test "no whole meter is beyond a plan's range, or is -0" {
  expect whole_meters_near((100_000_000.0, -100_000_000.0)).size == 4
  (east, north) = whole_meters_near((-0.2, -0.2))[0]
  expect east.bits() == 0 and north.bits() == 0
}

test "a point on the line is enclosed, and one that's a millimeter past it isn't" {
  far = 100_000_000.0
  fence = Fence([(-far, -far), (far, -far), (far, far)])
  expect fence.encloses((7.0, 7.0)) and fence.encloses((far, far))
  expect not fence.encloses((7.0, 7.001))
}

type Place = Int where 0 <= it <= 5
type Corners = List<(Place, Place)> where it.size >= 3

test "an outline encloses the points that a ray finds inside it or on it" (corners: Corners) {
  outline: Outline = corners.map(((x, y)) => (F64(x), F64(y)))
  if corners.all(corner => corner == corners[0]) { return }  // It has no edge, and holds no site.
  fence = Fence(outline)
  for x in -1..=11 {
    for y in -1..=11 {
      point: Point = (F64(x) / 2.0, F64(y) / 2.0)
      expect fence.encloses(point) == plain_geometry.is_inside_or_on(outline, point)
    }
  }
}

test "so does one of several stretches" (seed: u32) {
  var rng = random.new(seed)
  outline: Outline =
    List.filled_by(3 * stretch_edges, i => (F64(rng.below(9)), F64(i / 50 + rng.below(3))))
  fence = Fence(outline)
  for y in -1..20 {
    point: Point = (F64(rng.below(90)) / 10.0, F64(y))
    expect fence.encloses(point) == plain_geometry.is_inside_or_on(outline, point)
  }
}
