import ./fixtures { plan_of, rectangle }
import ./runs { Run }

const field: Outline = [(0.0, 0.0), (100.0, 0.0), (100.0, 40.0), (0.0, 40.0)]

test "the longer side gets the pixels, and north is up" {
  grid = fit(plan_of(field, [(1.0, 1.0)]), 200)
  expect grid == Grid { width: 200, height: 80, pixel_mm: 500, west_mm: 0, north_mm: 40_000 }
  expect grid.pixel_at((0.0, 40.0)) == Pixel { x: 0, y: 0 }
  expect grid.pixel_at((10.2, 38.9)) == Pixel { x: 20, y: 2 }
  expect grid.pixel_at((100.0, 0.0)) == Pixel { x: 199, y: 79 }
}

test "the grid grows to hold a tap beyond the boundary" {
  grid = fit(plan_of(field, [(-100.0, 50.0)]), 200)
  expect grid
    == Grid { width: 200, height: 50, pixel_mm: 1000, west_mm: -100_000, north_mm: 50_000 }
}

test "any plan fits its grid" (a: Point, b: Point, c: Point, tap: Point, size: Side) {
  grid = fit(plan_of([a, b, c], [tap]), size)
  expect grid.width <= size and grid.height <= size
  for point in [a, b, c, tap] {
    (x, y) = grid.offset(point)
    expect 0 <= x <= grid.width * grid.pixel_mm and 0 <= y <= grid.height * grid.pixel_mm
  }

  cover = grid.cover([a, b, c])
  expect 0 <= cover.top and cover.bottom() <= grid.height
  for y in 0..grid.height { expect cover.row(y).all(span => span.to <= grid.width) }
}

test "half a millimeter of a center is rounded west and north" {
  grid = Grid { width: 9, height: 9, pixel_mm: 3, west_mm: -6, north_mm: 6 }
  expect grid.center(Pixel { x: 0, y: 0 }) == (-0.005, 0.005)
  expect grid.center(Pixel { x: 3, y: 3 }) == (0.004, -0.004)
}

type Shrink = Int where 0 <= it <= 10

test "a tap at the center of a pixel of the site is on that pixel, and leaves the grid as it was" (
  corners: Outline,
  tap: Point,
  shrink: Shrink,
) {
  scale = F64(10.pow(shrink))  // The smallest plans have pixels of a millimeter.
  boundary: Outline = corners.map(((x, y)) => (x / scale, y / scale))
  first: Point = (tap.0 / scale, tap.1 / scale)
  grid = fit(plan_of(boundary, [first]), 9)
  site = grid.cover(boundary)
  for y in 0..grid.height {
    for run in site.row(y) {
      for x in run.from..run.to {
        center = grid.center(Pixel { x, y })
        expect grid.pixel_at(center) == Pixel { x, y }
        expect fit(plan_of(boundary, [first, center]), 9) == grid
      }
    }
  }
}

type Span = Int where 1 <= it <= 40

test "a tap leaves the grid as it was just if the grid contains it" (across: Span, down: Span) {
  boundary = rectangle(0.0, F64(-down) / 1000.0, F64(across) / 1000.0, 0.0)
  grid = fit(plan_of(boundary, [boundary[0]]), 9)
  for x in -1..50 {
    for y in -1..50 {
      tap: Point = (F64(x) / 1000.0, F64(-y) / 1000.0)
      expect grid.contains(tap) == (fit(plan_of(boundary, [tap]), 9) == grid)
    }
  }
}

test "the largest plan doesn't overflow" {
  far = 100_000_000.0
  square: Outline = [(-far, -far), (far, -far), (far, far), (-far, far)]
  size = each(1, 16_384)
  cover = fit(plan_of(square, [(0.0, 0.0)]), size).cover(square)
  expect cover.top == 0 and cover.bottom() == size
  for y in 0..size { expect cover.row(y) == [Run { from: 0, to: u16(size) }] }
}

// Corners on a lattice of half pixels, in and around the grid, often meet pixel centers exactly.
type Half = Int where -4 <= it <= 20
type Corners = List<(Half, Half)> where it.size >= 3

// Casts a ray to the west from one point, and counts the edges that it meets.
fn is_inside(corners: Corners, x: Int, y: Int) -> Bool {
  var edges = 0
  for i, (ax, ay) in corners {
    (bx, by_) = corners[(i + 1) % corners.size]
    side = (x - ax) * (by_ - ay) - (y - ay) * (bx - ax)
    if (ay <= y < by_ and side >= 0) or (by_ <= y < ay and side <= 0) { edges += 1 }
  }

  edges % 2 == 1
}

test "a cover holds each pixel that a ray finds inside, once" (corners: Corners) {
  grid = Grid { width: 8, height: 7, pixel_mm: 2000, west_mm: 0, north_mm: 0 }
  cover = grid.cover(corners.map(((x, y)) => (F64(x), -F64(y))))
  for y in 0..7 {
    for x in -1..=8 {
      expected = 0 <= x < 8 and is_inside(corners, 2 * x + 1, 2 * y + 1)
      expect cover.row(y).count(span => span.from <= x < span.to) == Int(expected)
    }
  }
}

// Counts the edges that cross a pixel's row at its center or to the west, in exact half
// millimeters.
fn Grid.holds(self, outline: Outline, x: Int, y: Int) -> Bool {
  (center_x, center_y) = (i128(2 * x + 1) * @pixel_mm, i128(2 * y + 1) * @pixel_mm)
  var edges = 0
  for i, point in outline {
    ((ax, ay), (bx, by_)) = (@offset(point), @offset(outline[(i + 1) % outline.size]))
    side = (center_x - 2 * ax) * (by_ - ay) - (center_y - 2 * ay) * (bx - ax)
    if (2 * ay <= center_y < 2 * by_ and side >= 0)
        or (2 * by_ <= center_y < 2 * ay and side <= 0) {
      edges += 1
    }
  }

  edges % 2 == 1
}

test "an outline of any size covers the right pixels of any grid" (
  boundary: Outline,
  camp: Outline,
) {
  grid = fit(plan_of(boundary, [boundary[0]]), 9)
  for outline in [boundary, camp] {
    cover = grid.cover(outline)
    for y in 0..grid.height {
      for x in 0..grid.width {
        expect cover.row(y).any(span => span.from <= x < span.to) == grid.holds(outline, x, y)
      }
    }
  }
}
