// The plain way to choose new taps, a pixel at a time, for tests to compare with.
import ./catchments { Catchments }
import ./choosing { Choice }
import ./gains { Gain }
import ./pixel { Pixel }
import ./plain
import ./plain_geometry
import ./plan { Camp, Limit, Plan, Point }
import ./runs { Rows }

// From north to south, and then from west to east.
pub fn pixels_of(catchments: Catchments, area: Rows) -> List<Pixel> {
  (width, height) = (catchments.grid.width, catchments.grid.height)
  List
    .filled_by(width * height, i => Pixel { x: i % width, y: i / width })
    .filter(pixel => plain.holds(area, pixel.x, pixel.y))
}

fn is_within(catchments: Catchments, limit: Limit, a: Pixel, b: Pixel) -> Bool {
  (pixel_mm, limit_mm) = (i128(catchments.grid.pixel_mm), i128(1000 * limit))
  a.squared_distance(b) * pixel_mm * pixel_mm <= limit_mm * limit_mm
}

pub fn dry_pixels(catchments: Catchments, limit: Limit, taps: [Pixel]) -> List<Pixel> {
  pixels_of(catchments, catchments.site)
    .filter(pixel => not taps.any(tap => is_within(catchments, limit, pixel, tap)))
}

pub fn gain_at(
  spot: Pixel,
  dry: [Pixel],
  catchments: Catchments,
  camps: [Camp],
  limit: Limit,
) -> Gain {
  gained = dry.filter(pixel => is_within(catchments, limit, pixel, spot))
  var campers: i128 = 0, parts: i128 = 1  // The sum so far is `campers / parts`.
  for i, camp in camps {
    area = catchments.camps[i]
    part = gained.count(pixel => plain.holds(area, pixel.x, pixel.y))
    if part == 0 { continue }
    campers = campers * area.pixels() + parts * camp.campers * part
    parts *= area.pixels()
  }

  Gain { campers: Int(campers / parts) + Int(2 * (campers % parts) >= parts), pixels: gained.size }
}

type Spot { pixel: Pixel, gain: Gain }

pub fn choose(catchments: Catchments, plan: Plan, limit: Limit, most: Int) -> List<Choice> {
  camps = plan.camps
  spacing = 100 * limit / catchments.grid.pixel_mm
  spots = pixels_of(catchments, catchments.site)
    .filter(pixel => pixel.x % spacing == 0 and pixel.y % spacing == 0)
  var taps = copy catchments.taps, choices = List<Choice>()
  while choices.size < most {
    dry = dry_pixels(catchments, limit, taps)
    loneliest = dry.max_by(pixel => remoteness(pixel, taps)) else break
    useful = spots
      .map(pixel => Spot { pixel, gain: gain_at(pixel, dry, catchments, camps, limit) })
      .filter(spot => spot.gain.pixels > 0)
    best_spot =
      useful.max_by(spot => (spot.gain.campers, spot.gain.pixels, remoteness(spot.pixel, taps)))
    choice = positions(catchments, plan, best_spot?.pixel else loneliest)
      .filter_map(((east_mm, north_mm)) => {
        pixel = try site_pixel_at(catchments, east_mm, north_mm)
        at: Point = (F64(east_mm) / 1000.0, F64(north_mm) / 1000.0)
        Choice { at, pixel, gain: gain_at(pixel, dry, catchments, camps, limit) }
      })
      .filter(tap => tap.gain.pixels > 0)[0]
    choices.push(choice)
    taps.push(choice.pixel)
  }

  choices
}

// Where a tap that was chosen for this pixel may stand, in millimeters, in order of preference.
fn positions(catchments: Catchments, plan: Plan, pixel: Pixel) -> List<(Int, Int)> {
  grid = catchments.grid
  x = grid.west_mm + (2 * pixel.x + 1) * grid.pixel_mm / 2
  y = grid.north_mm - (2 * pixel.y + 1) * grid.pixel_mm / 2
  east = x - x.floor_mod(1000) + if x.floor_mod(1000) > 500 { 1000 } else { 0 }
  north = y - y.floor_mod(1000) + if y.floor_mod(1000) >= 500 { 1000 } else { 0 }
  var around = List<(Int, Int)>()
  for n in [north + 1000, north, north - 1000] {
    for e in [east - 1000, east, east + 1000] {
      if (e, n) != (east, north) { around.push((e, n)) }
    }
  }

  around.sort_by(((e, n)) => (e - x) * (e - x) + (n - y) * (n - y))
  around.insert(0, (east, north))
  around.retain(((e, n)) => {
    plain_geometry.is_inside_or_on(plan.boundary, (F64(e / 1000), F64(n / 1000)))
  })

  around.push((x, y))
  around
}

fn site_pixel_at(catchments: Catchments, east_mm: Int, north_mm: Int) -> Pixel? {
  grid = catchments.grid
  x = try cell(east_mm - grid.west_mm, grid.pixel_mm, grid.width)
  y = try cell(grid.north_mm - north_mm, grid.pixel_mm, grid.height)
  if plain.holds(catchments.site, x, y) { Pixel { x, y } } else { none }
}

// A line between two cells belongs to the later, and the last line to the last cell.
fn cell(mm: Int, side: Int, count: Int) -> Int? {
  for i in reverse 0..count {
    if i * side <= mm <= (i + 1) * side { return i }
  }

  none
}

// The greatest is the farthest from its nearest tap, then to the north, then to the west.
fn remoteness(pixel: Pixel, taps: [Pixel]) -> (Int, Int, Int) {
  distance = taps.map(tap => tap.squared_distance(pixel)).min() else panic("a plan has a tap")
  (distance, -pixel.y, -pixel.x)
}
