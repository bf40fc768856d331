// Divides the ground inside a plan's boundary among its taps.
import parallel
import ./flood
import ./grid { Grid, fit }
import ./layers { Layer, TooTangled }
import ./pixel { Coordinate, Pixel, Side }
import ./plan { Plan }
import ./runs { Rows, Run }

const strip_rows = 64

pub data Catchments {
  grid: Grid,
  taps: List<Pixel>,
  owners: List<u32>,  // For each tap, the first one that's on its pixel.
  site: Rows,
  camps: List<Rows>,   // The part of each camping area that's in the site.
  strips: List<Rows>,  // The site again, cut into runs whose regions are indexes into `taps`.
}

pub data EmptySite {}

// A camping area that covers no pixel of the site, and so has nowhere to put its campers.
pub data StrandedCamp { name: Text }

// The flood covers the whole grid, since a straight line to a tap may leave the site.
pub fn assign(plan: Plan, size: Side) -> Catchments {
  grid = fit(plan, size)
  taps = plan.taps.map(tap => grid.pixel_at(tap.at))
  (layer, (site, camps, owners)) = parallel.both_complete(
    () => some(layers.nearest_taps(grid.width, grid.height, taps, effort)) catch TooTangled {} {
      none
    },
    () => {
      (site, camps) = cover(plan, grid)
      (site, camps, owners_of(taps))
    },
  )

  strips = if layer is some(flooded) {
    strips_of(grid, flooded, taps, site)
  } else {
    flood_pixels(grid, taps, site)
  }

  Catchments { grid, taps, owners, site, camps, strips }
}

// With this much effort, a flood of runs is never far slower than a flood of pixels.
const effort = 2

// Returns the site, and the part of each camping area that's in it.
fn cover(plan: Plan, grid: Grid) -> (Rows, List<Rows>) {
  site = grid.cover(plan.boundary)
  if site.is_empty() { fail EmptySite {} }

  camps = parallel.map(plan.camps, camp => grid.cover(camp.outline).within(site))
  for i, camp in plan.camps {
    if camp.campers > 0 and camps[i].is_empty() { fail StrandedCamp { name: camp.name } }
  }

  (site, camps)
}

fn strips_of(grid: Grid, layer: Layer, taps: [Pixel], site: Rows) -> List<Rows> {
  numbers = layer.numbers(taps)
  strips_by(grid, (top, bottom) => layer.rows(top, bottom, site, numbers))
}

fn flood_pixels(grid: Grid, taps: [Pixel], site: Rows) -> List<Rows> {
  nearest = flood.nearest_taps(grid.width, grid.height, taps)
  strips_by(grid, (top, bottom) => {
    var rows = Rows(top)
    for y in top..bottom {
      for span in site.row(y) { rows.add_pixels(span, nearest.chunk(y, grid.width)) }
      rows.end_row()
    }

    rows
  })
}

fn strips_by(grid: Grid, rows: pure fn(Int, Int) -> Rows) -> List<Rows> {
  parallel.filled_by(grid.height.ceil_div(strip_rows), strip => {
    rows(strip * strip_rows, min((strip + 1) * strip_rows, grid.height))
  })
}

fn owners_of(taps: [Pixel]) -> List<u32> {
  var firsts = Map<Pixel, u32>()
  List.filled_by(taps.size, i => firsts.get_or_insert(taps[i], u32(i)))
}

// A row beyond the grid has no runs.
pub inline fn Catchments.row(self, y: Int) -> [Run] {
  if @strips.get(y / strip_rows) is some(strip) { strip.row(y) } else { [] }
}

// What one tap serves, in pixels. `farthest` is a squared distance.
pub data Ground { pixels: Size = 0, far_pixels: Size = 0, farthest: Size = 0 }

// Adds a run of row `y`. A pixel is too far if its squared distance from `tap` is above `reach`.
pub inline fn Ground.add(edit self, run: Run, y: Coordinate, tap: Pixel, reach: i128) {
  (from, to) = (Int(run.from) - tap.x, Int(run.to) - tap.x)
  (across, down) = (max(-from, to - 1), y - tap.y)
  farthest = across * across + down * down
  @pixels += to - from
  @farthest = max(@farthest, farthest)
  if farthest <= reach { return }

  // The pixels within reach are those that are less than `near` columns from the tap.
  near = if down * down > reach { 0 } else { (Int(reach) - down * down).isqrt() + 1 }
  @far_pixels += to - from - max(min(to, near) - max(from, 1 - near), 0)
}

// Returns each tap's ground.
pub fn Catchments.measure(self, reach: i128) -> List<Ground> {
  // The catchments add up to all the runs, and each has just the pixels that its tap was given.
  claim result.size == @taps.size
  claim result.sum(ground => ground.pixels) == @pixels_above(@grid.height)
  claim every tap in 0..@taps.size { result[tap].pixels == @served_above(tap, @grid.height) }
  tested claim every tap in 0..@taps.size {
    result[tap].far_pixels == range_list(0, @grid.height).sum(y => {
      @row(y).sum(run => if run.region == tap { too_far(run, y, @taps[tap], reach) } else { 0 })
    })
  }

  var grounds = List.filled(@taps.size, Ground {})
  for y in 0..@grid.height { add_row(edit grounds, @row(y), y, @taps, reach) }

  grounds
}

fn add_row(edit grounds: [Ground], runs: [Run], y: Coordinate, taps: [Pixel], reach: i128) {
  claim grounds.sum(ground => ground.pixels)
    == (old grounds).sum(ground => ground.pixels) + pixels_in(runs)
  claim every tap in 0..grounds.size {
    grounds[tap].pixels == (old grounds)[tap].pixels + served_in(runs, tap)
  }

  for i, run in runs {
    invariant every tap in 0..grounds.size {
      grounds[tap].pixels == (old grounds)[tap].pixels + served_in(runs[..i], tap)
    }

    grounds[run.region].add(run, y, taps[run.region], reach)
  }
}

spec fn pixels_in(runs: [Run]) -> Int { runs.sum(run => run.to - run.from) }

spec fn served_in(runs: [Run], tap: Int) -> Int {
  runs.sum(run => if run.region == tap { run.to - run.from } else { 0 })
}

// How many pixels the runs above row `y` have.
spec fn Catchments.pixels_above(self, y: Int) -> Int {
  if y <= 0 { 0 } else { @pixels_above(y - 1) + pixels_in(@row(y - 1)) }
}

// How many of those are in a tap's catchment.
spec fn Catchments.served_above(self, tap: Int, y: Int) -> Int {
  if y <= 0 { 0 } else { @served_above(tap, y - 1) + served_in(@row(y - 1), tap) }
}

// How many of a run's pixels are beyond `reach`.
spec fn too_far(run: Run, y: Int, tap: Pixel, reach: Int) -> Int {
  range_list(run.from, run.to)
    .count(x => (x - tap.x) * (x - tap.x) + (y - tap.y) * (y - tap.y) > reach)
}
