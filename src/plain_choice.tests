// The plain way to choose new taps, a pixel at a time, for tests to compare with.
import ./catchments { Catchments }
import ./choosing { Choice }
import ./gains { Gain }
import ./pixel { Pixel }
import ./plain
import ./plan { Camp, Limit }
import ./runs { Rows }

// From north to south, and then from west to east.
pub fn pixels_of(catchments: Catchments, area: Rows) -> List<Pixel> {
  (width, height) = (catchments.grid.width, catchments.grid.height)
  List
    .filled_by(width * height, i => Pixel { x: i % width, y: i / width })
    .filter(pixel => plain.holds(area, pixel.x, pixel.y))
}

fn is_within(catchments: Catchments, limit: Limit, a: Pixel, b: Pixel) -> Bool {
  (pixel_mm, limit_mm) = (i128(catchments.grid.pixel_mm), i128(1000 * limit))
  a.squared_distance(b) * pixel_mm * pixel_mm <= limit_mm * limit_mm
}

pub fn dry_pixels(catchments: Catchments, limit: Limit, taps: [Pixel]) -> List<Pixel> {
  pixels_of(catchments, catchments.site)
    .filter(pixel => not taps.any(tap => is_within(catchments, limit, pixel, tap)))
}

pub fn gain_at(
  spot: Pixel,
  dry: [Pixel],
  catchments: Catchments,
  camps: [Camp],
  limit: Limit,
) -> Gain {
  gained = dry.filter(pixel => is_within(catchments, limit, pixel, spot))
  var campers = 0
  for i, camp in camps {
    area = catchments.camps[i]
    part = gained.count(pixel => plain.holds(area, pixel.x, pixel.y))
    if part == 0 { continue }
    (exact, whole) = (Int(camp.campers) * part, area.pixels())
    campers += exact / whole + Int(2 * (exact % whole) >= whole)
  }

  Gain { campers, pixels: gained.size }
}

pub fn choose(catchments: Catchments, camps: [Camp], limit: Limit, most: Int) -> List<Choice> {
  spacing = 100 * limit / catchments.grid.pixel_mm
  spots = pixels_of(catchments, catchments.site)
    .filter(pixel => pixel.x % spacing == 0 and pixel.y % spacing == 0)
  var taps = copy catchments.taps, choices = List<Choice>()
  while choices.size < most {
    dry = dry_pixels(catchments, limit, taps)
    loneliest = dry.max_by(pixel => remoteness(pixel, taps)) else break
    useful = spots
      .map(pixel => Choice { pixel, gain: gain_at(pixel, dry, catchments, camps, limit) })
      .filter(spot => spot.gain.pixels > 0)
    best_spot =
      useful.max_by(spot => (spot.gain.campers, spot.gain.pixels, remoteness(spot.pixel, taps)))
    choice = best_spot
      else Choice { pixel: loneliest, gain: gain_at(loneliest, dry, catchments, camps, limit) }
    choices.push(choice)
    taps.push(choice.pixel)
  }

  choices
}

// The greatest is the farthest from its nearest tap, then to the north, then to the west.
fn remoteness(pixel: Pixel, taps: [Pixel]) -> (Int, Int, Int) {
  distance = taps.map(tap => tap.squared_distance(pixel)).min() else panic("a plan has a tap")
  (distance, -pixel.y, -pixel.x)
}
