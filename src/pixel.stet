// Positions on the map's grid. x grows to the east, and y to the south.

// The jump flood keeps a position in two 16-bit halves, and needs room beyond the grid for "no
// tap".
pub const max_side = 16_384

// This is more than the squared distance between any two pixels.
pub const beyond_any_grid = 1 << 29

pub type Side = Int where 1 <= it <= max_side
pub type Coordinate = Int where 0 <= it < max_side
pub data Pixel { x: Coordinate, y: Coordinate }

pub fn Pixel.squared_distance(self, other: Pixel) -> Size {
  dx = @x - other.x
  dy = @y - other.y
  dx * dx + dy * dy
}

pub spec fn Pixel.squared_distance_to(self, x: Int, y: Int) -> Int {
  claim if 0 <= x < max_side and 0 <= y < max_side { result < beyond_any_grid }

  (x - @x) * (x - @x) + (y - @y) * (y - @y)
}

// The position as one number, as the floods keep it.
pub spec fn Pixel.cell(self) -> Int { @y * 65_536 + @x }

pub proof fn squares_keep_order(a: Int, b: Int) {
  claim if max(a, -a) <= max(b, -b) { a * a <= b * b }
}

expect Pixel { x: 1, y: 6 }.squared_distance(Pixel { x: 4, y: 2 }) == 25
