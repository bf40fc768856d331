// Shades the ground by its distance from its tap, and hatches the camping areas.
import ./canvas { Ink, block }
import ./grid { Grid }
import ./palette { Color, band_ink, bands, hatch_period, is_hatch, near_bands }
import ./pixel { Pixel, beyond_any_grid, max_side, squares_keep_order }
import ./plan { Limit }
import ./reach { reach_of }
import ./runs { Run, is_ordered }

// The bands look the same around every tap, so most runs are copied from one drawing of them.
pub type Shading {
  ends: List<Int>,  // The largest squared distance in each band.
  radius: Size,
  rings: List<Ink>,  // The southern half of a square, out to `radius` from a tap.
  period: Size,
  hatching: List<Ink>,  // What hatching adds to the ink where `x + y` is the index.
}
  claim are_ends(@ends) and @radius <= max_side
  claim every down in 0..@radius { has_ring(@rings, @radius, down, @ends) }
  claim every ink in @hatching { ink == 0 or ink == bands }

// The drawing reaches about a fifteenth of the way across the map, and so across most catchments.
const radius_in_pens = 64

pub fn Shading.new(grid: Grid, limit: Limit, pen: Size) -> Shading {
  claim result.is_for(grid.reach(limit * 1000))

  ends = List.filled_by(bands, band => {
    if band == bands - 1 { return beyond_any_grid }
    reach_of(grid, (band + 1) * limit * 1000 / near_bands)
  })

  prove every j in 0..bands - 1 {
    every i in 0..j { ends[i] <= ends[j] }
  } by {
    reach_grows(grid, (i + 1) * limit * 1000 / near_bands, (j + 1) * limit * 1000 / near_bands)
  }

  radius = min(radius_in_pens * pen, max(grid.width, grid.height))
  var rings = List.filled(radius * 2 * radius + block, Ink(0))
  for down in 0..radius {
    fill_bands(edit rings.chunk(down, 2 * radius), -radius, down, ends)
  }

  period = hatch_period(pen)
  hatching = List.filled_by(period + block, i => band_ink(0, is_hatch(i, 0, pen)))
  Shading { ends, radius, rings, period, hatching }
}

// Shades pixels that begin `across` to the east of their tap, and are `down` to its north or south.
fn fill_bands(edit out: [Ink], across: Int, down: Size, ends: [Int]) {
  proved require are_ends(ends)
  claim every i in 0..out.size { is_band(out[i], square_sum(across + i, down), ends) }

  tap = -across
  var west = tap.clamp(0, out.size), east = west
  for band, end in ends {
    invariant every i in 0..out.size {
      if west <= i < east {
        is_band(out[i], square_sum(across + i, down), ends)
      } else {
        band == 0 or square_sum(across + i, down) > ends[band - 1]
      }
    }

    if end < down * down { continue }
    half = (end - down * down).isqrt()
    prove every i in 0..out.size {
      (square_sum(across + i, down) <= end) == (tap - half <= i <= tap + half)
    }

    (from, to) = ((tap - half).clamp(0, out.size), (tap + half + 1).clamp(0, out.size))
    out[from..west].fill(band_ink(band, false))
    out[east..to].fill(band_ink(band, false))
    (west, east) = (from, to)
    if to - from == out.size { return }
  }
}

// Shades row `y` of the grid, which begins at `out[0]`. Each run spills over by up to a block,
// which the next run covers, or else paper. So whatever comes after the row has to be paper too.
pub simd fn Shading.shade(self, edit out: [Ink], y: Size, runs: [Run], taps: [Pixel]) {
  proved require is_ordered(runs)
  claim every run in runs { @has_shaded(out, y, run, taps) }

  var end = 0
  for run in runs {
    if run.from != end { out[end..end + block].fill(Color.paper.ink()) }
    @shade_run(edit out, y, run, taps[run.region])
    end = run.to
  }

  out[end..end + block].fill(Color.paper.ink())
}

inline fn Shading.shade_run(self, edit out: [Ink], y: Size, run: Run, tap: Pixel) {
  proved require run.from < run.to
  claim run.to <= out.size and every x in 0..Int(run.from) { out[x] == (old out)[x] }
  claim every x in Int(run.from)..run.to { @is_band_of(out[x], tap.squared_distance_to(x, y)) }

  (across, down, size) = (run.from - tap.x, (y - tap.y).abs(), Int(run.to) - run.from)
  prove every x in Int(run.from)..run.to {
    tap.squared_distance_to(x, y) == square_sum(x - tap.x, down)
  }

  if (down >= @radius) | (across < -@radius) | (across + size > @radius) {
    fill_bands(edit out[run.from..run.to], across, down, @ends)
    return
  }

  source = (2 * down + 1) * @radius + across
  for x in 0..size by block {
    invariant x == 0 or run.from + x <= out.size

    out[run.from + x..][..block].copy_from(@rings[source + x..][..block])
  }
}

// Hatches the `spans` of row `y`, which has been shaded.
pub simd fn Shading.hatch(self, edit out: [Ink], y: Size, spans: [Run]) {
  claim keeps_bands(out, old out)

  step = block % @period
  for span in spans {
    invariant keeps_bands(out, old out)

    var phase = (span.from + y) % @period
    for x in Int(span.from)..span.to by block {
      (count, added) = (u8(min(span.to - x, block)), @hatching[phase..][..block])
      edit inks = out[x..][..block]
      for k in 0..block {
        inks[k] |= if u8(k) < count { added[k] } else { 0 }
      }

      phase += if phase + step >= @period { step - @period } else { step }
    }
  }
}

// The near bands end at a squared distance of `reach`.
pub spec fn Shading.is_for(self, reach: Int) -> Bool {
  @ends[near_bands - 1] == min(reach, beyond_any_grid)
}

// Each of the run's pixels has the band of its distance from the run's tap.
pub spec fn Shading.has_shaded(self, out: [Ink], y: Int, run: Run, taps: [Pixel]) -> Bool {
  run.to <= out.size and run.region < taps.size and every x in Int(run.from)..run.to {
    @is_band_of(out[x], taps[run.region].squared_distance_to(x, y))
  }
}

pub spec fn Shading.is_band_of(self, ink: Ink, squared: Int) -> Bool {
  claim if result and squared <= beyond_any_grid {
    ink < bands and (ink < near_bands) == (squared <= @ends[near_bands - 1])
  }

  is_band(ink, squared, @ends)
}

// Each pixel is as it was, or has the hatched version of the same ink.
pub spec fn keeps_bands(now: [Ink], before: [Ink]) -> Bool {
  now.size == before.size
    and every i in 0..now.size { now[i] == before[i] or now[i] == before[i] | bands }
}

spec fn are_ends(ends: [Int]) -> Bool {
  ends.size == bands and ends[bands - 1] == beyond_any_grid and every j in 0..bands {
    every i in 0..j { ends[i] <= ends[j] }
  }
}

// The ink is that of the first band that reaches so far.
spec fn is_band(ink: Ink, squared: Int, ends: [Int]) -> Bool {
  squared > beyond_any_grid
    or (ink < ends.size and squared <= ends[ink] and (ink == 0 or squared > ends[ink - 1]))
}

spec fn square_sum(across: Int, down: Int) -> Int { across * across + down * down }

spec fn has_ring(rings: [Ink], radius: Int, down: Int, ends: [Int]) -> Bool {
  start = 2 * radius * down
  0 <= start and start + 2 * radius <= rings.size and every i in start..start + 2 * radius {
    is_band(rings[i], square_sum(i - start - radius, down), ends)
  }
}

proof fn reach_grows(grid: Grid, near: Size, far: Size) {
  require near <= far
  claim grid.reach(near) <= grid.reach(far)
}
