// Compares a sample of the flood's pixels with an exhaustive search.
import random
import ./catchments { Catchments }
import ./pixel { Pixel }

// A miss is a pixel that has a nearer tap than the one it was given. `worst_excess` is the most
// that a miss adds to a distance, in pixels.
pub data Audit { checked: Size, misses: Size, worst_excess: F64 }

// Picks `count` different pixels of the site, or all of them if it has fewer. One is drawn from
// each of `count` equal stretches, so no part of the site is left out. Every run draws the same
// ones.
pub fn sample(is_inside: [Bool], count: Size) -> List<Size> {
  total = is_inside.count(each => each)
  stretches = min(count, total)
  var rng = random.new(0), picked = List<Size>(), index: Size = 0, passed = 0
  for stretch in 0..stretches {
    rank = rng.between(stretch * total / stretches, (stretch + 1) * total / stretches - 1)
    while passed <= rank {
      passed += Int(is_inside[index])
      index += 1
    }

    picked.push(index - 1)
  }

  picked
}

pub fn check(catchments: Catchments, indexes: [Size]) -> Audit {
  // Every miss in the sample is counted, and nothing else is.
  claim result.checked == indexes.size
  claim result.misses == indexes.count(index => is_miss(catchments, index))

  var misses: Size = 0, worst_excess = 0.0
  for at, index in indexes {
    invariant misses == indexes[..at].count(each => is_miss(catchments, each))

    pixel = catchments.pixel(index)
    given = pixel.squared_distance(catchments.taps[catchments.nearest[index]])
    least = least_squared_distance(pixel, catchments.taps)
    if least < given {
      misses += 1
      worst_excess = max(worst_excess, F64(given).sqrt() - F64(least).sqrt())
    }
  }

  Audit { checked: indexes.size, misses, worst_excess }
}

simd fn least_squared_distance(pixel: Pixel, taps: [Pixel]) -> Size {
  require not taps.is_empty()
  claim every tap in taps { result <= pixel.squared_distance(tap) }
  claim any tap in taps { result == pixel.squared_distance(tap) }

  var least = pixel.squared_distance(taps[0])
  for tap in taps { least = min(least, pixel.squared_distance(tap)) }
  least
}

spec fn is_miss(catchments: Catchments, index: Int) -> Bool {
  number = catchments.nearest.get(index) else return false
  given = catchments.taps.get(number) else return false
  (x, y) = (index % catchments.grid.width, index / catchments.grid.width)
  any tap in catchments.taps { squared(tap, x, y) < squared(given, x, y) }
}

spec fn squared(tap: Pixel, x: Int, y: Int) -> Int {
  (x - tap.x) * (x - tap.x) + (y - tap.y) * (y - tap.y)
}
