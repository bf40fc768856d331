// Compares a sample of the flood's pixels with an exhaustive search.
import parallel
import random { Rng }
import ./catchments { Catchments, pixels_in }
import ./flood { Cell, cell_of }
import ./pixel { Coordinate, Pixel, beyond_any_grid, max_side }
import ./runs { count_by_runs, covers, regions_are_the_runs }

// A miss is a pixel that has a nearer tap than the one it was given. `worst_excess` is the most
// that a miss adds to a distance, in pixels.
pub data Audit {
  checked: Size = 0,
  misses: Size = 0,
  worst_excess: F64 = 0.0,
  sample: ProofOnly<List<Cell>> = proof_only([]),
}

// The sample has `checked` different pixels of the site, just `misses` of them are misses, and
// `worst_excess` is the worst of those.
pub spec fn Audit.is_true_of(self, catchments: Catchments) -> Bool {
  @sample.size == @checked
    and (every pixel in @sample { catchments.tap_at(pixel % 65_536, pixel / 65_536) >= 0 })
    and (every j in 0..@sample.size {
      every i in 0..j { @sample[i] != @sample[j] }
    })
    and @misses == @sample.count(pixel => is_missed(catchments, pixel))
    and is_worst_of(@worst_excess, catchments, @sample)
}

spec fn is_missed(catchments: Catchments, pixel: Cell) -> Bool {
  catchments.taps.get(catchments.tap_at(pixel % 65_536, pixel / 65_536)) is some(given)
    and any tap in catchments.taps {
      squared(pixel, tap.x, tap.y) < squared(pixel, given.x, given.y)
    }
}

// No miss adds more than this to a distance, and unless it's 0, some pixel adds just that.
spec fn is_worst_of(worst: F64, catchments: Catchments, sample: [Cell]) -> Bool {
  worst >= 0.0
    and (every pixel in sample {
      not is_missed(catchments, pixel) or excess_at(catchments, pixel) <= worst
    })
    and (worst == 0.0 or any pixel in sample { excess_at(catchments, pixel) == worst })
}

spec fn excess_at(catchments: Catchments, pixel: Cell) -> F64 {
  opaque

  given = catchments.taps.get(catchments.tap_at(pixel % 65_536, pixel / 65_536)) else return 0.0
  excess(squared(pixel, given.x, given.y), least_squared(pixel, catchments.taps))
}

// How much longer one distance is than another, given their squares.
spec fn excess(given: Int, least: Int) -> F64 {
  opaque

  F64(i32.of(given) else 0).sqrt() - F64(i32.of(least) else 0).sqrt()
}

// The sample is drawn a round at a time, and a round's batches are shared among the cores.
const batch_size = 1024
const round_size = 32 * batch_size

// Checks `count` different pixels of the site, or all of them if it has fewer.
pub fn check(catchments: Catchments, count: Size) -> Audit {
  claim result.checked == min(count, catchments.site_pixels())
  claim result.is_true_of(catchments)

  terms = catchments.taps.map(tap => terms_of(tap))
  row_ranks = catchments.pixels_before_rows()
  var sampler = Sampler(row_ranks[row_ranks.size - 1], count), total = Audit {}
  while sampler.left > 0 {
    invariant total.checked == sampler.stretches - sampler.left and total.is_true_of(catchments)
    invariant every pixel in total.sample { rank_of(catchments, pixel) < sampler.next_rank() }

    total.add(check_ranks(catchments, row_ranks, terms, sampler.draw(round_size)))
  }

  total
}

fn Audit.add(edit self, other: Audit) {
  claim @checked == old @checked + other.checked and @misses == old @misses + other.misses
  claim @sample == old @sample + other.sample
  claim identical(@worst_excess, max(old @worst_excess, other.worst_excess))

  @checked += other.checked
  @misses += other.misses
  @worst_excess = max(@worst_excess, other.worst_excess)
  @sample = proof_only(@sample + other.sample)
}

// Shares a round's batches among the cores.
fn check_ranks(catchments: Catchments, row_ranks: [Int], terms: [Terms], ranks: [Rank]) -> Audit {
  proved require are_ranks_of(catchments, row_ranks, ranks), are_terms_of(terms, catchments.taps)
  claim result.is_of(catchments, ranks)

  batches = parallel.filled_by(ranks.size.ceil_div(batch_size), i => {
    check_batch(
      catchments,
      row_ranks,
      terms,
      ranks[i * batch_size..min((i + 1) * batch_size, ranks.size)],
    )
  })

  var total = Audit {}
  for i, batch in batches {
    invariant total.is_of(catchments, ranks[..min(i * batch_size, ranks.size)])

    prove batch.is_of(catchments, ranks[i * batch_size..min((i + 1) * batch_size, ranks.size)])
    total.add(batch)
  }

  total
}

fn check_batch(catchments: Catchments, row_ranks: [Int], terms: [Terms], ranks: [Rank]) -> Audit {
  proved require are_ranks_of(catchments, row_ranks, ranks), are_terms_of(terms, catchments.taps)
  claim result.is_of(catchments, ranks)

  spots = locate(catchments, row_ranks, ranks)
  prove every i in 0..ranks.size {
    is_miss(spots.pixels[i], spots.taps[i], catchments.taps)
      == is_missed(catchments, spots.pixels[i])
  }

  prove every i in 0..ranks.size {
    identical(
      spots.excess(i, least_squared(spots.pixels[i], catchments.taps)),
      excess_at(catchments, spots.pixels[i]),
    )
  } by {
    unfold excess_at(catchments, spots.pixels[i])
  }

  Audit { ..compare(spots, catchments.taps, terms), sample: proof_only(spots.pixels) }
}

// A pixel's place among the site's pixels, in reading order. A site has at most 2^28.
type Rank = i32

// Draws one rank from each of `stretches` equal stretches, so no part of the site is left out.
// Every run draws the same ones.
type Sampler { rng: Rng, pixels: u32, stretches: u32, left: Size }
  claim @left <= @stretches <= @pixels

// Where the next stretch begins.
spec fn Sampler.next_rank(self) -> Int {
  if @left == 0 { @pixels } else { (@stretches - @left) * @pixels / @stretches }
}

fn Sampler.new(pixels: Size, count: Size) -> Sampler {
  claim result.pixels == pixels
    and result.left == result.stretches
    and result.left == min(count, pixels)

  stretches = min(count, pixels)
  Sampler { rng: random.new(0), pixels: u32(pixels), stretches: u32(stretches), left: stretches }
}

// Returns the next ranks, up to `most` of them.
simd fn Sampler.draw(edit self, most: Size) -> List<Rank> {
  claim result.size == min(most, old @left) and @left == old @left - result.size
  claim @pixels == old @pixels and @stretches == old @stretches
  claim is_rising(result) and 0 <= (old self).next_rank() <= @next_rank() <= @pixels
  claim every rank in result { (old self).next_rank() <= rank < @next_rank() }

  var ranks = List.filled(min(most, @left), Rank(0))
  if ranks.is_empty() { return ranks }

  // A stretch begins at `start + rest / stretches`.
  (stretches, done) = (Int(@stretches), @stretches - @left)
  (stride, stride_rest) = (Int(@pixels / @stretches), Int(@pixels % @stretches))
  var rng = @rng, start = done * @pixels / stretches, rest = done * @pixels % stretches
  spec first = start
  for i, edit rank in ranks {
    invariant 0 <= rest < stretches and start * stretches + rest == (done + i) * @pixels
    invariant every j in 0..i { first <= ranks[j] < start }

    rest += stride_rest
    carries = rest >= stretches
    rest -= if carries { stretches } else { 0 }
    rank = Rank(start + rng.below(stride + Int(carries)))
    start += stride + Int(carries)
  }

  (@rng, @left) = (rng, @left - ranks.size)
  ranks
}

// The positions of some sampled pixels, and of the taps that they were given.
type Spots { pixels: List<Cell>, taps: List<Cell> } where pixels.size == taps.size

// A run's spots are stored this many at a time, and the next run's replace any that are too many.
const spot_lanes = 8

// `row_ranks` has the rank of the first pixel in each of the site's rows.
simd fn locate(catchments: Catchments, row_ranks: [Int], ranks: [Rank]) -> Spots {
  proved require are_ranks_of(catchments, row_ranks, ranks)
  claim result.pixels.size == ranks.size
  claim every i in 0..ranks.size {
    is_spot(catchments, ranks[i], result.pixels[i], result.taps[i])
  }

  var padded = List.filled(ranks.size + spot_lanes, Rank.max_value())
  padded[..ranks.size].copy_from(ranks)
  var pixels = List.filled(padded.size, Cell(0)), taps = List.filled(padded.size, Cell(0))
  var found: Size = 0
  for y in row_ranks.partition_point(rank => rank <= ranks[0]) - 1..row_ranks.size - 1 {
    invariant found <= ranks.size and (found == ranks.size or row_ranks[y] <= ranks[found])
    invariant every i in 0..found { is_spot(catchments, ranks[i], pixels[i], taps[i]) }

    if found == ranks.size { break }
    if row_ranks[y + 1] <= padded[found] { continue }
    var start = Rank(row_ranks[y])
    for done, run in catchments.row(y) {
      invariant found <= ranks.size and (found == ranks.size or start <= ranks[found])

      (first, end) = (cell_of(Pixel { x: run.from, y }), start + i32(run.to - run.from))
      tap = cell_of(catchments.taps[run.region])
      while padded[found] < end {
        invariant found <= ranks.size and (found == ranks.size or start <= ranks[found])

        next = padded[found..found + spot_lanes]
        var cells = [Cell(0); spot_lanes]
        for k in 0..spot_lanes { cells[k] = first +% u32.wrap(next[k] -% start) }
        in_run = count_below(next, end)
        prove every k in 0..in_run {
          found + k < ranks.size and is_spot(catchments, next[k], cells[k], tap)
        } by {
          spot_in_run(catchments, y, done, next[k] - start, next[k], cells[k], tap)
        }

        pixels[found..found + spot_lanes].copy_from(cells)
        taps[found..found + spot_lanes].fill(tap)
        found += in_run
      }

      start = end
    }

    if start != row_ranks[y + 1] { panic("the catchments add up to the site") }
  }

  pixels.truncate(ranks.size)
  taps.truncate(ranks.size)
  Spots { pixels, taps }
}

inline fn count_below(ranks: [Rank], end: Rank) -> Int {
  require ranks.size == spot_lanes
  proved require every k in 1..spot_lanes { ranks[k - 1] <= ranks[k] }
  claim 0 <= result <= spot_lanes and every k in 0..spot_lanes { (ranks[k] < end) == (k < result) }

  var below: u32 = 0
  for k in 0..spot_lanes {
    below |= if ranks[k] < end { u32(1) << k } else { 0 }
  }

  below.count_ones()
}

// A tap's squared distance from (x, y) is `x * x + y * y`, which is the same for every tap, plus
// `x * factors[0] + y * factors[1] + constant`.
type Terms { factors: [i16; 2], constant: i32 }

fn terms_of(tap: Pixel) -> Terms {
  Terms {
    factors: [i16(-2 * tap.x), i16(-2 * tap.y)],
    constant: i32(tap.x * tap.x + tap.y * tap.y),
  }
}

inline fn Terms.at(self, cell: Cell) -> i32 {
  (x, y) = (i32(i16.wrap(cell)), i32(i16.wrap(cell >> 16)))
  @constant +% (x * i32(@factors[0]) +% y * i32(@factors[1]))
}

const lanes = 64

fn compare(spots: Spots, taps: [Pixel], terms: [Terms]) -> Audit {
  require not taps.is_empty()
  proved require are_terms_of(terms, taps)
  proved require spots.pixels.all(pixel => is_on_grid(pixel)),
    spots.taps.all(tap => is_on_grid(tap))

  // Every miss in the sample is counted, and nothing else is.
  claim result.checked == spots.pixels.size
  claim result.misses
    == range_list(0, spots.pixels.size).count(i => is_miss(spots.pixels[i], spots.taps[i], taps))
  claim result.worst_excess >= 0.0
  claim every i in 0..spots.pixels.size {
    if is_miss(spots.pixels[i], spots.taps[i], taps) {
      spots.excess(i, least_squared(spots.pixels[i], taps)) <= result.worst_excess
    }
  }

  claim result.worst_excess == 0.0 or any i in 0..spots.pixels.size {
    spots.excess(i, least_squared(spots.pixels[i], taps)) == result.worst_excess
  }

  count_misses(spots, least_squared_distances(spots.pixels, terms, proof_only(taps)))
}

// Coordinates are under 2^14, so nothing here or below wraps. The wrapping operators only keep
// overflow tests out of the vector loops.
inline fn squared_distance(a: Cell, b: Cell) -> i32 {
  claim if is_on_grid(a) and is_on_grid(b) { result == squared(a, b % 65_536, b / 65_536) }

  (dx, dy) = (i32(a & 0xffff) -% i32(b & 0xffff), i32(a >> 16) -% i32(b >> 16))
  dx *% dx +% dy *% dy
}

// The exhaustive search, with a pixel in each lane.
simd fn least_squared_distances(
  pixels: [Cell],
  terms: [Terms],
  taps: ProofOnly<List<Pixel>>,
) -> List<i32> {
  proved require are_terms_of(terms, taps),
    not taps.is_empty(),
    pixels.all(pixel => is_on_grid(pixel))
  claim result.size == pixels.size
  claim every i in 0..pixels.size { result[i] == least_squared(pixels[i], taps) }

  var leasts = List<i32>()
  leasts.reserve(pixels.size)
  for at in 0..pixels.size by lanes {
    invariant leasts.size == min(at, pixels.size)

    group = pixels[at..min(at + lanes, pixels.size)]
    var cells = [Cell(0); lanes], least = [i32(1 << 30); lanes]
    cells[..group.size].copy_from(group)
    for done, tap in terms {
      invariant every k in 0..lanes {
        least[k]
          == if done == 0 {
            1 << 30
          } else {
            least_squared(cells[k], taps[..done]) - squared(cells[k], 0, 0)
          }
      }

      spec before = least
      for k in 0..lanes {
        invariant every j in 0..lanes {
          least[j]
            == if j < k {
              min(
                before[j],
                squared(cells[j], taps[done].x, taps[done].y) - squared(cells[j], 0, 0),
              )
            } else {
              before[j]
            }
        }

        least[k] = min(least[k], tap.at(cells[k]))
        proof terms_give_distance(taps[done], cells[k])
      }
    }

    var whole = [i32(0); lanes]
    for k in 0..lanes { whole[k] = least[k] +% squared_distance(cells[k], 0) }
    leasts.extend(whole[..group.size])
  }

  leasts
}

simd fn count_misses(spots: Spots, leasts: [i32]) -> Audit {
  require leasts.size == spots.pixels.size
  proved require every i in 0..leasts.size {
    leasts[i] >= 0 and is_on_grid(spots.pixels[i]) and is_on_grid(spots.taps[i])
  }

  claim result.checked == leasts.size
  claim result.misses == range_list(0, leasts.size)
    .count(i => leasts[i] < squared_distance(spots.pixels[i], spots.taps[i]))
  claim spots.has_worst(result.worst_excess, leasts, leasts.size)

  var misses: Size = 0, worst_excess = 0.0
  for i, least in leasts {
    misses += Int(least < squared_distance(spots.pixels[i], spots.taps[i]))
  }

  if misses > 0 {
    for i, least in leasts {
      given = squared_distance(spots.pixels[i], spots.taps[i])
      prove identical(spots.excess(i, least), F64(given).sqrt() - F64(least).sqrt()) by {
        unfold excess(given, least)
      }

      prove not (F64(given).sqrt() - F64(least).sqrt()).is_nan()
      worst_excess = max(worst_excess, F64(given).sqrt() - F64(least).sqrt())
    }
  }

  Audit { checked: leasts.size, misses, worst_excess }
}

spec fn is_on_grid(cell: Cell) -> Bool { cell % 65_536 < max_side and cell / 65_536 < max_side }

spec fn is_miss(pixel: Cell, given: Cell, taps: [Pixel]) -> Bool {
  any tap in taps {
    squared(pixel, tap.x, tap.y) < squared(pixel, given % 65_536, given / 65_536)
  }
}

// How much farther a spot is from its tap than the root of `least`.
spec fn Spots.excess(self, i: Int, least: Int) -> F64 {
  require 0 <= i < @pixels.size

  excess(squared(@pixels[i], @taps[i] % 65_536, @taps[i] / 65_536), least)
}

// The same as `is_worst_of`, for the first `count` spots.
spec fn Spots.has_worst(self, worst: F64, leasts: [i32], count: Int) -> Bool {
  count <= min(leasts.size, @pixels.size)
    and worst >= 0.0
    and (every i in 0..count {
      leasts[i] >= squared_distance(@pixels[i], @taps[i]) or @excess(i, leasts[i]) <= worst
    })
    and (worst == 0.0 or any i in 0..count { @excess(i, leasts[i]) == worst })
}

spec fn squared(pixel: Cell, x: Int, y: Int) -> Int {
  opaque

  claim result >= 0
  claim if is_on_grid(pixel) and 0 <= x < max_side and 0 <= y < max_side {
    result < beyond_any_grid
  }

  (dx, dy) = (x - pixel % 65_536, y - pixel / 65_536)
  dx * dx + dy * dy
}

spec fn are_terms_of(terms: [Terms], taps: [Pixel]) -> Bool {
  terms.size == taps.size and every i in 0..taps.size { terms[i] == terms_of(taps[i]) }
}

// The least squared distance from a pixel to any of the taps.
spec fn least_squared(pixel: Cell, taps: [Pixel]) -> Int {
  claim every tap in taps { result <= squared(pixel, tap.x, tap.y) }
  claim taps.is_empty() or any tap in taps { result == squared(pixel, tap.x, tap.y) }

  last = taps.last() else return 0
  own = squared(pixel, last.x, last.y)
  if taps.size == 1 { own } else { min(own, least_squared(pixel, taps[..taps.size - 1])) }
}

proof fn terms_give_distance(tap: Pixel, pixel: Cell) {
  require is_on_grid(pixel)
  claim terms_of(tap).at(pixel) == squared(pixel, tap.x, tap.y) - squared(pixel, 0, 0)
}

spec fn is_rising(ranks: [Rank]) -> Bool {
  every j in 0..ranks.size {
    every i in 0..j { ranks[i] < ranks[j] }
  }
}

spec fn are_ranks_of(catchments: Catchments, row_ranks: [Int], ranks: [Rank]) -> Bool {
  row_ranks.size == catchments.grid.height + 1
    and (every y in 0..row_ranks.size { row_ranks[y] == catchments.site_pixels_above(y) })
    and is_rising(ranks)
    and every rank in ranks { 0 <= rank < catchments.site_pixels() }
}

spec fn rank_of(catchments: Catchments, pixel: Cell) -> Int {
  opaque
  catchments.site_pixels_above(pixel / 65_536)
    + range_list(0, pixel % 65_536).count(x => catchments.tap_at(x, pixel / 65_536) >= 0)
}

// This is the pixel of that rank, and the tap that it was given.
spec fn is_spot(catchments: Catchments, rank: Int, pixel: Cell, tap: Cell) -> Bool {
  is_on_grid(pixel)
    and rank_of(catchments, pixel) == rank
    and catchments.taps.get(catchments.tap_at(pixel % 65_536, pixel / 65_536)) is some(given)
    and tap == given.y * 65_536 + given.x
}

// This is the audit of the pixels that have these ranks.
spec fn Audit.is_of(self, catchments: Catchments, ranks: [Rank]) -> Bool {
  @checked == ranks.size
    and @sample.size == ranks.size
    and (every i in 0..ranks.size { rank_of(catchments, @sample[i]) == ranks[i] })
    and (every pixel in @sample { catchments.tap_at(pixel % 65_536, pixel / 65_536) >= 0 })
    and @misses == @sample.count(pixel => is_missed(catchments, pixel))
    and is_worst_of(@worst_excess, catchments, @sample)
}

proof fn spot_in_run(
  catchments: Catchments,
  y: Coordinate,
  index: Int,
  offset: Int,
  rank: Int,
  pixel: Cell,
  tap: Cell,
) {
  spec runs = catchments.row(y)

  require y < catchments.grid.height,
    0 <= index < runs.size,
    0 <= offset < runs[index].to - runs[index].from
  require rank == catchments.site_pixels_above(y) + pixels_in(runs[..index]) + offset
  require pixel == y * 65_536 + runs[index].from + offset
  require catchments.taps.get(runs[index].region) is some(given)
    and tap == given.y * 65_536 + given.x

  claim is_spot(catchments, rank, pixel, tap)

  spec (run, x) = (runs[index], runs[index].from + offset)
  prove covers(runs, x) and x < catchments.grid.width
  count_by_runs(
    runs[..index],
    run.from,
    at => catchments.tap_at(at, y) >= 0,
    each => each.to - each.from,
  )
  prove range_list(run.from, x).count(at => catchments.tap_at(at, y) >= 0) == offset
}
