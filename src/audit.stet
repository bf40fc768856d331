// Compares a sample of the flood's pixels with an exhaustive search.
import parallel
import random { Rng }
import ./catchments { Catchments }
import ./pixel { Pixel }

// A miss is a pixel that has a nearer tap than the one it was given. `worst_excess` is the most
// that a miss adds to a distance, in pixels.
pub data Audit { checked: Size = 0, misses: Size = 0, worst_excess: F64 = 0.0 }

// A sampled pixel, and the index of the tap that it was given.
type Spot { x: u16, y: u16, tap: u32 }

const spots_per_batch = 2048

// Checks `count` different pixels of the site, or all of them if it has fewer.
pub fn check(catchments: Catchments, count: Size) -> Audit {
  var total = Audit {}
  terms = catchments.taps.map(tap => terms_of(tap))
  row_ranks = catchments.site.pixels_before_rows()
  batches = batches_of(row_ranks[row_ranks.size - 1], count, spots_per_batch)
  for found in parallel.map(
    batches,
    batch => compare(draw(catchments, row_ranks, batch), catchments.taps, terms),
  ) {
    total.checked += found.checked
    total.misses += found.misses
    total.worst_excess = max(total.worst_excess, found.worst_excess)
  }

  total
}

// A pixel's rank is its place among the site's pixels, in reading order. One is drawn from each of
// `stretches` equal stretches, so no part of the site is left out. Every run draws the same ones.
type Sampler {
  rng: Rng,
  stretches: Size,
  stride: Size,  // A stretch has this many pixels, and `stride_rest / stretches` of another.
  stride_rest: Size,
  start: Size = 0,  // The next stretch begins here, in the same way.
  start_rest: Size = 0,
}

inline fn Sampler.next_rank(edit self) -> Int {
  (first, rest) = (@start, @start_rest + @stride_rest)
  carries = rest >= @stretches
  @start += @stride + Int(carries)
  @start_rest = if carries { rest - @stretches } else { rest }
  @rng.between(first, @start - 1)
}

// The next `size` pixels that a sampler would draw.
type Batch { sampler: Sampler, size: Size }

// Runs through the sample once, so that each batch can be drawn again on any core.
fn batches_of(pixels: Size, count: Size, batch_size: Size) -> List<Batch> {
  stretches = min(count, pixels)
  if stretches == 0 { return [] }
  var sampler = Sampler {
    rng: random.new(0),
    stretches,
    stride: pixels / stretches,
    stride_rest: pixels % stretches,
  }

  var batches = List<Batch>()
  for first in 0..stretches by batch_size {
    size = min(batch_size, stretches - first)
    batches.push(Batch { sampler, size })
    for _ in 0..size { _ = sampler.next_rank() }
  }

  batches
}

// `row_ranks` has the rank of the first pixel in each of the site's rows.
fn draw(catchments: Catchments, row_ranks: [Int], batch: Batch) -> List<Spot> {
  var sampler = batch.sampler, spots = List.filled(batch.size, Spot { x: 0, y: 0, tap: 0 })
  first_row = row_ranks.partition_point(rank => rank <= sampler.start) - 1
  var rank = sampler.next_rank(), drawn: Size = 0
  for row in first_row..row_ranks.size - 1 {
    if row_ranks[row + 1] <= rank { continue }
    y = catchments.site.top + row
    var first_rank = row_ranks[row]
    for run in catchments.row(y) {
      end_rank = first_rank + run.to - run.from
      while rank < end_rank {
        spots[drawn] = Spot { x: u16(rank - first_rank + run.from), y: u16(y), tap: run.region }
        drawn += 1
        if drawn == spots.size { return spots }
        rank = sampler.next_rank()
      }

      first_rank = end_rank
    }

    if first_rank != row_ranks[row + 1] { panic("the catchments add up to the site") }
  }

  panic("every rank is in the site")
}

// A tap's squared distance from (x, y) is `x * x + y * y`, which is the same for every tap, plus
// `x * factors[0] + y * factors[1] + constant`.
type Terms { factors: [i16; 2], constant: i32 }

fn terms_of(tap: Pixel) -> Terms {
  Terms {
    factors: [i16(-2 * tap.x), i16(-2 * tap.y)],
    constant: i32(tap.x * tap.x + tap.y * tap.y),
  }
}

const lanes = 64

fn compare(spots: [Spot], taps: [Pixel], terms: [Terms]) -> Audit {
  require terms.size == taps.size

  // Every miss in the sample is counted, and nothing else is.
  tested claim result.checked == spots.size
  tested claim if terms == taps.map(tap => terms_of(tap)) {
    result.misses == spots.count(spot => is_miss(spot, taps))
  }

  var misses: Size = 0, worst_excess = 0.0
  for group in spots.chunks(lanes) {
    leasts = least_squared_distances(group, terms)
    for k, spot in group {
      given = Pixel { x: spot.x, y: spot.y }.squared_distance(taps[spot.tap])
      if leasts[k] < given {
        misses += 1
        worst_excess = max(worst_excess, F64(given).sqrt() - F64(leasts[k]).sqrt())
      }
    }
  }

  Audit { checked: spots.size, misses, worst_excess }
}

// The exhaustive search, with a spot in each lane. Coordinates are under 2^14, so nothing wraps.
// The wrapping operators only keep overflow tests out of the vector loops.
simd fn least_squared_distances(spots: [Spot], taps: [Terms]) -> [i32; lanes] {
  require spots.size <= lanes

  var places = [i16(0); 2 * lanes], least = [i32(1 << 30); lanes]
  for k, spot in spots {
    (places[2 * k], places[2 * k + 1]) = (i16.wrap(spot.x), i16.wrap(spot.y))
  }

  for tap in taps {
    for k in 0..lanes {
      (x, y) = (i32(places[2 * k]), i32(places[2 * k + 1]))
      least[k] = min(least[k], tap.constant +% (x * i32(tap.factors[0]) +% y * i32(tap.factors[1])))
    }
  }

  for k in 0..lanes {
    (x, y) = (i32(places[2 * k]), i32(places[2 * k + 1]))
    least[k] = least[k] +% (x * x +% y * y)
  }

  least
}

spec fn is_miss(spot: Spot, taps: [Pixel]) -> Bool {
  given = taps.get(spot.tap) else return false
  any tap in taps {
    squared(tap, spot.x, spot.y) < squared(given, spot.x, spot.y)
  }
}

spec fn squared(tap: Pixel, x: Int, y: Int) -> Int {
  (x - tap.x) * (x - tap.x) + (y - tap.y) * (y - tap.y)
}
