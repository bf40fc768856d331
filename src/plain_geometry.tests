// The plain way to judge an outline, in whole millimeters, for tests to compare with.
import ./plan { Outline, Point }

fn in_millimeters(point: Point) -> (i128, i128) {
  (east, north) = ((1000.0 * point.0).round().to_int(), (1000.0 * point.1).round().to_int())
  (i128(east else panic("it's in range")), i128(north else panic("it's in range")))
}

// An edge starts at (x, y), and ends at (x + dx, y + dy).
type Edge { x: i128, y: i128, dx: i128, dy: i128 }

fn edges_of(outline: Outline) -> List<Edge> {
  List.filled_by(outline.size, i => {
    (x, y) = in_millimeters(outline[i])
    (end_x, end_y) = in_millimeters(outline[(i + 1) % outline.size])
    Edge { x, y, dx: end_x - x, dy: end_y - y }
  })
}

// Returns each pair of edges that share exactly one point, which is an end of neither. An edge has
// the index of its first corner, and the earlier comes first.
pub fn crossings(outline: Outline) -> List<(Int, Int)> {
  edges = edges_of(outline)
  var pairs = List<(Int, Int)>()
  for i, a in edges {
    for j in i + 1..edges.size {
      // Their lines meet these fractions of `whole` along them. It's 0 if they're parallel.
      b = edges[j]
      whole = a.dx * b.dy - a.dy * b.dx
      along_a = (b.x - a.x) * b.dy - (b.y - a.y) * b.dx
      along_b = (b.x - a.x) * a.dy - (b.y - a.y) * a.dx
      if [along_a, along_b].all(part => 0 < part < whole or whole < part < 0) { pairs.push((i, j)) }
    }
  }

  pairs
}

// Whether a point is on an outline, or inside it by the even-odd rule for a ray to the north.
pub fn is_inside_or_on(outline: Outline, point: Point) -> Bool {
  (x, y) = in_millimeters(point)
  edges = edges_of(outline)
  above = edges.count(edge => {
    offset = (edge.y - y) * edge.dx + (x - edge.x) * edge.dy
    (edge.x <= x < edge.x + edge.dx and offset > 0)
      or (edge.x + edge.dx <= x < edge.x and offset < 0)
  })

  above % 2 == 1 or edges.any(edge => edge.distance_to(x, y) == 0.0)
}

// How many millimeters a point is outside an outline.
pub fn distance_outside(outline: Outline, point: Point) -> F64 {
  if is_inside_or_on(outline, point) { return 0.0 }
  (x, y) = in_millimeters(point)
  edges_of(outline).map(edge => edge.distance_to(x, y)).min() else panic("an outline has edges")
}

// This is exact when it's 0.
fn Edge.distance_to(self, x: i128, y: i128) -> F64 {
  (east, north) = (x - @x, y - @y)
  along = east * @dx + north * @dy
  if along <= 0 { return length(east, north) }
  if along >= @dx * @dx + @dy * @dy { return length(east - @dx, north - @dy) }
  F64((east * @dy - north * @dx).abs()) / length(@dx, @dy)
}

fn length(east: i128, north: i128) -> F64 { F64(east * east + north * north).sqrt() }
