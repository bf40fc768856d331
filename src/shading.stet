// Shades the ground by its distance from its tap, and hatches the camping areas.
import ./canvas { Ink, block }
import ./grid { Grid }
import ./palette { Color, band_ink, bands, hatch_period, is_hatch, near_bands }
import ./pixel { Pixel }
import ./plan { Limit }
import ./runs { Run }

// The bands look the same around every tap, so most runs are copied from one drawing of them.
pub type Shading {
  ends: List<Int>,  // The largest squared distance in each band.
  radius: Size,
  rings: List<Ink>,  // The southern half of a square, out to `radius` from a tap.
  period: Size,
  hatching: List<Ink>,  // What hatching adds to the ink where `x + y` is the index.
}

// This is more than any squared distance on a grid.
const endless = 1 << 30

// The drawing reaches about a fifteenth of the way across the map, and so across most catchments.
const radius_in_pens = 64

pub fn Shading.new(grid: Grid, limit: Limit, pen: Size) -> Shading {
  ends = List.filled_by(bands, band => {
    if band == bands - 1 { return endless }
    Int(min(grid.reach((band + 1) * limit * 1000 / near_bands), endless))
  })

  radius = min(radius_in_pens * pen, max(grid.width, grid.height))
  var rings = List.filled(radius * 2 * radius + block, Ink(0))
  for down in 0..radius {
    fill_bands(edit rings.chunk(down, 2 * radius), -radius, down, ends)
  }

  period = hatch_period(pen)
  hatching = List.filled_by(period + block, i => band_ink(0, is_hatch(i, 0, pen)))
  Shading { ends, radius, rings, period, hatching }
}

// Shades pixels that begin `across` to the east of their tap, and are `down` to its north or south.
fn fill_bands(edit out: [Ink], across: Int, down: Size, ends: [Int]) {
  tap = -across
  var west = tap.clamp(0, out.size), east = west
  for band, end in ends {
    if end < down * down { continue }
    half = (end - down * down).isqrt()
    (from, to) = ((tap - half).clamp(0, out.size), (tap + half + 1).clamp(0, out.size))
    out[from..west].fill(band_ink(band, false))
    out[east..to].fill(band_ink(band, false))
    (west, east) = (from, to)
    if to - from == out.size { return }
  }
}

// Shades row `y` of the grid, which begins at `out[0]`. Each run spills over by up to a block,
// which the next run covers, or else paper. So whatever comes after the row has to be paper too.
pub simd fn Shading.shade(self, edit out: [Ink], y: Size, runs: [Run], taps: [Pixel]) {
  var end = 0
  for run in runs {
    if run.from != end { out[end..end + block].fill(Color.paper.ink()) }
    end = run.to
    tap = taps[run.region]
    (across, down, size) = (run.from - tap.x, (y - tap.y).abs(), end - run.from)
    if (down >= @radius) | (across < -@radius) | (across + size > @radius) {
      fill_bands(edit out[run.from..end], across, down, @ends)
      continue
    }

    source = (2 * down + 1) * @radius + across
    for x in 0..size by block {
      out[run.from + x..][..block].copy_from(@rings[source + x..][..block])
    }
  }

  out[end..end + block].fill(Color.paper.ink())
}

// Hatches the `spans` of row `y`, which has been shaded.
pub simd fn Shading.hatch(self, edit out: [Ink], y: Size, spans: [Run]) {
  step = block % @period
  for span in spans {
    var phase = (span.from + y) % @period
    for x in Int(span.from)..span.to by block {
      (count, added) = (u8(min(span.to - x, block)), @hatching[phase..][..block])
      edit inks = out[x..][..block]
      for k in 0..block {
        inks[k] |= if u8(k) < count { added[k] } else { 0 }
      }

      phase += if phase + step >= @period { step - @period } else { step }
    }
  }
}
