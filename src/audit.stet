// Compares a sample of the flood's pixels with an exhaustive search.
import parallel
import random { Rng }
import ./catchments { Catchments }
import ./flood { Cell, cell_of }
import ./pixel { Pixel, max_side }

// A miss is a pixel that has a nearer tap than the one it was given. `worst_excess` is the most
// that a miss adds to a distance, in pixels.
pub data Audit { checked: Size = 0, misses: Size = 0, worst_excess: F64 = 0.0 }

// The sample is drawn a round at a time, and a round's batches are shared among the cores.
const batch_size = 1024
const round_size = 32 * batch_size

// Checks `count` different pixels of the site, or all of them if it has fewer.
pub fn check(catchments: Catchments, count: Size) -> Audit {
  terms = catchments.taps.map(tap => terms_of(tap))
  row_ranks = catchments.site.pixels_before_rows()
  var sampler = Sampler(row_ranks[row_ranks.size - 1], count), total = Audit {}
  while sampler.left > 0 {
    ranks = sampler.draw(round_size)
    batches = ranks.chunks(batch_size).list()
    for found in parallel.map(
      batches,
      batch => compare(locate(catchments, row_ranks, batch), catchments.taps, terms),
    ) {
      total.checked += found.checked
      total.misses += found.misses
      total.worst_excess = max(total.worst_excess, found.worst_excess)
    }
  }

  total
}

// A pixel's place among the site's pixels, in reading order. A site has at most 2^28.
type Rank = i32

// Draws one rank from each of `stretches` equal stretches, so no part of the site is left out.
// Every run draws the same ones.
type Sampler { rng: Rng, pixels: u32, stretches: u32, left: Size }

fn Sampler.new(pixels: Size, count: Size) -> Sampler {
  stretches = min(count, pixels)
  Sampler { rng: random.new(0), pixels: u32(pixels), stretches: u32(stretches), left: stretches }
}

// Returns the next ranks, up to `most` of them.
simd fn Sampler.draw(edit self, most: Size) -> List<Rank> {
  var ranks = List.filled(min(most, @left), Rank(0))
  if ranks.is_empty() { return ranks }

  // A stretch begins at `start + rest / stretches`.
  (stretches, done) = (Int(@stretches), @stretches - @left)
  (stride, stride_rest) = (Int(@pixels / @stretches), Int(@pixels % @stretches))
  var rng = @rng, start = done * @pixels / stretches, rest = done * @pixels % stretches
  for edit rank in ranks {
    rest += stride_rest
    carries = rest >= stretches
    rest -= if carries { stretches } else { 0 }
    rank = Rank(start + rng.below(stride + Int(carries)))
    start += stride + Int(carries)
  }

  (@rng, @left) = (rng, @left - ranks.size)
  ranks
}

// The positions of some sampled pixels, and of the taps that they were given.
type Spots { pixels: List<Cell>, taps: List<Cell> } where pixels.size == taps.size

// A run's spots are stored this many at a time, and the next run's replace any that are too many.
const spot_lanes = 8

// `row_ranks` has the rank of the first pixel in each of the site's rows.
simd fn locate(catchments: Catchments, row_ranks: [Int], ranks: [Rank]) -> Spots {
  var padded = List.filled(ranks.size + spot_lanes, Rank.max_value())
  padded[..ranks.size].copy_from(ranks)
  var pixels = List.filled(padded.size, Cell(0)), taps = List.filled(padded.size, Cell(0))
  var found: Size = 0
  for row in row_ranks.partition_point(rank => rank <= ranks[0]) - 1..row_ranks.size - 1 {
    if found == ranks.size { break }
    if row_ranks[row + 1] <= padded[found] { continue }
    y = catchments.site.top + row
    var start = Rank(row_ranks[row])
    for run in catchments.row(y) {
      (first, end) = (cell_of(Pixel { x: run.from, y }), start + i32(run.to - run.from))
      tap = cell_of(catchments.taps[run.region])
      while padded[found] < end {
        next = padded[found..found + spot_lanes]
        var cells = [Cell(0); spot_lanes], in_run: u32 = 0
        for k in 0..spot_lanes { cells[k] = first +% u32.wrap(next[k] -% start) }
        for k in 0..spot_lanes {
          in_run |= if next[k] < end { u32(1) << k } else { 0 }
        }

        pixels[found..found + spot_lanes].copy_from(cells)
        taps[found..found + spot_lanes].fill(tap)
        found += in_run.count_ones()
      }

      start = end
    }

    if start != row_ranks[row + 1] { panic("the catchments add up to the site") }
  }

  pixels.truncate(ranks.size)
  taps.truncate(ranks.size)
  Spots { pixels, taps }
}

// A tap's squared distance from (x, y) is `x * x + y * y`, which is the same for every tap, plus
// `x * factors[0] + y * factors[1] + constant`.
type Terms { factors: [i16; 2], constant: i32 }

fn terms_of(tap: Pixel) -> Terms {
  Terms {
    factors: [i16(-2 * tap.x), i16(-2 * tap.y)],
    constant: i32(tap.x * tap.x + tap.y * tap.y),
  }
}

const lanes = 64

fn compare(spots: Spots, taps: [Pixel], terms: [Terms]) -> Audit {
  // Every miss in the sample is counted, and nothing else is.
  tested claim if terms == taps.map(tap => terms_of(tap))
      and spots.pixels.all(pixel => is_on_grid(pixel))
      and spots.taps.all(tap => is_on_grid(tap)) {
    result.misses
      == range_list(0, spots.pixels.size).count(i => is_miss(spots.pixels[i], spots.taps[i], taps))
  }

  count_misses(spots, least_squared_distances(spots.pixels, terms))
}

// Coordinates are under 2^14, so nothing here or below wraps. The wrapping operators only keep
// overflow tests out of the vector loops.
inline fn squared_distance(a: Cell, b: Cell) -> i32 {
  (dx, dy) = (i32(a & 0xffff) -% i32(b & 0xffff), i32(a >> 16) -% i32(b >> 16))
  dx *% dx +% dy *% dy
}

// The exhaustive search, with a pixel in each lane.
simd fn least_squared_distances(pixels: [Cell], taps: [Terms]) -> List<i32> {
  var leasts = List<i32>()
  leasts.reserve(pixels.size)
  for group in pixels.chunks(lanes) {
    var cells = [Cell(0); lanes], least = [i32(1 << 30); lanes]
    cells[..group.size].copy_from(group)
    for tap in taps {
      for k in 0..lanes {
        (x, y) = (i32(i16.wrap(cells[k])), i32(i16.wrap(cells[k] >> 16)))
        least[k] =
          min(least[k], tap.constant +% (x * i32(tap.factors[0]) +% y * i32(tap.factors[1])))
      }
    }

    var whole = [i32(0); lanes]
    for k in 0..lanes { whole[k] = least[k] +% squared_distance(cells[k], 0) }
    leasts.extend(whole[..group.size])
  }

  leasts
}

simd fn count_misses(spots: Spots, leasts: [i32]) -> Audit {
  require leasts.size == spots.pixels.size

  var misses: Size = 0, worst_excess = 0.0
  for i, least in leasts {
    misses += Int(least < squared_distance(spots.pixels[i], spots.taps[i]))
  }

  if misses > 0 {
    for i, least in leasts {
      given = squared_distance(spots.pixels[i], spots.taps[i])
      worst_excess = max(worst_excess, F64(given).sqrt() - F64(least).sqrt())
    }
  }

  Audit { checked: leasts.size, misses, worst_excess }
}

spec fn is_on_grid(cell: Cell) -> Bool { cell % 65_536 < max_side and cell / 65_536 < max_side }

spec fn is_miss(pixel: Cell, given: Cell, taps: [Pixel]) -> Bool {
  any tap in taps {
    squared(pixel, tap.x, tap.y) < squared(pixel, given % 65_536, given / 65_536)
  }
}

spec fn squared(pixel: Cell, x: Int, y: Int) -> Int {
  (dx, dy) = (x - pixel % 65_536, y - pixel / 65_536)
  dx * dx + dy * dy
}
