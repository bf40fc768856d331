// Divides the ground inside a plan's boundary among its taps.
import ./flood
import ./grid { Grid, fit }
import ./pixel { Pixel, Side }
import ./plan { Plan }

// `nearest` and `is_inside` have an item for each pixel, row by row.
pub data Catchments {
  grid: Grid,
  taps: List<Pixel>,
  nearest: List<u32>,  // An index into `taps`.
  is_inside: List<Bool>,
}

pub data EmptySite {}

// What one tap serves, in pixels. `farthest` is a squared distance.
pub data Ground { pixels: Size = 0, far_pixels: Size = 0, farthest: Size = 0 }

// The flood covers the whole grid, since a straight line to a tap may leave the site.
pub fn assign(plan: Plan, size: Side) -> Catchments {
  grid = fit(plan, size)
  site = grid.cover(plan.boundary)
  if site.is_empty() { fail EmptySite {} }

  var is_inside = List.filled(grid.width * grid.height, false)
  for y in 0..grid.height {
    for span in site.row(y) { is_inside[y * grid.width..][span.from..span.to].fill(true) }
  }

  taps = plan.taps.map(tap => grid.pixel_at(tap.at))
  Catchments { grid, taps, nearest: flood.nearest_taps(grid.width, grid.height, taps), is_inside }
}

pub fn Catchments.pixel(self, index: Size) -> Pixel {
  Pixel { x: index % @grid.width, y: index / @grid.width }
}

pub fn Catchments.tap_at(self, pixel: Pixel) -> u32 { @nearest[pixel.y * @grid.width + pixel.x] }

// Returns the squared distance from a pixel to the tap that it was given.
pub fn Catchments.squared_distance(self, pixel: Pixel) -> Size {
  pixel.squared_distance(@taps[@tap_at(pixel)])
}

// Returns each tap's ground. A pixel is too far if its squared distance is above `reach`.
pub fn Catchments.measure(self, reach: i128) -> List<Ground> {
  // The catchments add up to the whole site, and each has just the pixels that its tap was given.
  claim result.size == @taps.size
  claim result.sum(ground => ground.pixels) == @is_inside.count(is_inside => is_inside)
  claim every tap in 0..@taps.size { result[tap].pixels == @served(tap, @is_inside.size) }
  claim every tap in 0..@taps.size {
    result[tap].far_pixels == @too_far(tap, reach, @is_inside.size)
  }

  var grounds = List.filled(@taps.size, Ground {})
  for index, is_inside in @is_inside {
    invariant every tap in 0..@taps.size { grounds[tap].pixels == @served(tap, index) }
    invariant every tap in 0..@taps.size { grounds[tap].far_pixels == @too_far(tap, reach, index) }

    if not is_inside { continue }
    tap = @nearest[index]
    distance = @pixel(index).squared_distance(@taps[tap])
    edit ground = grounds[tap]
    ground.pixels += 1
    ground.far_pixels += Int(distance > reach)
    ground.farthest = max(ground.farthest, distance)
  }

  grounds
}

spec fn Catchments.serves(self, tap: Int, index: Int) -> Bool {
  @is_inside.get(index) == true and @nearest.get(index) is some(given) and given == tap
}

// How many of the first `count` pixels are in a tap's catchment.
spec fn Catchments.served(self, tap: Int, count: Int) -> Int {
  if count <= 0 { 0 } else { @served(tap, count - 1) + Int(@serves(tap, count - 1)) }
}

// How many of those are beyond `reach`.
spec fn Catchments.too_far(self, tap: Int, reach: Int, count: Int) -> Int {
  if count <= 0 { return 0 }
  at = @taps.get(tap) else return 0
  (dx, dy) = ((count - 1) % @grid.width - at.x, (count - 1) / @grid.width - at.y)
  @too_far(tap, reach, count - 1) + Int(@serves(tap, count - 1) and dx * dx + dy * dy > reach)
}
