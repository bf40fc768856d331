// Divides the ground inside a plan's boundary among its taps.
import parallel
import ./flood
import ./grid { Grid, fit }
import ./layers { Layer, TooTangled }
import ./pixel { Coordinate, Pixel, Side }
import ./plan { Plan }
import ./runs { Rows, Run }

const strip_rows = 64

pub data Catchments {
  grid: Grid,
  taps: List<Pixel>,
  owners: List<u32>,  // For each tap, the first one that's on its pixel.
  site: Rows,
  camps: List<Rows>,   // The part of each camping area that's in the site.
  strips: List<Rows>,  // The site again, cut into runs whose regions are indexes into `taps`.
}

pub data EmptySite {}

// A camping area that covers no pixel of the site, and so has nowhere to put its campers.
pub data StrandedCamp { name: Text }

// The flood covers the whole grid, since a straight line to a tap may leave the site.
pub fn assign(plan: Plan, size: Side) -> Catchments {
  grid = fit(plan, size)
  taps = plan.taps.map(tap => grid.pixel_at(tap.at))
  (layer, (site, camps, owners)) = parallel.both_complete(
    () => some(layers.nearest_taps(grid.width, grid.height, taps, effort)) catch TooTangled {} {
      none
    },
    () => {
      (site, camps) = cover(plan, grid)
      (site, camps, owners_of(taps))
    },
  )

  strips = if layer is some(flooded) {
    strips_of(grid, flooded, taps, site)
  } else {
    flood_pixels(grid, taps, site)
  }

  Catchments { grid, taps, owners, site, camps, strips }
}

// With this much effort, a flood of runs is never far slower than a flood of pixels.
const effort = 2

// Returns the site, and the part of each camping area that's in it.
fn cover(plan: Plan, grid: Grid) -> (Rows, List<Rows>) {
  site = grid.cover(plan.boundary)
  if site.is_empty() { fail EmptySite {} }

  camps = parallel.map(plan.camps, camp => grid.cover(camp.outline).within(site))
  for i, camp in plan.camps {
    if camp.campers > 0 and camps[i].is_empty() { fail StrandedCamp { name: camp.name } }
  }

  (site, camps)
}

fn strips_of(grid: Grid, layer: Layer, taps: [Pixel], site: Rows) -> List<Rows> {
  numbers = layer.numbers(taps)
  strips_by(grid, (top, bottom) => layer.rows(top, bottom, site, numbers))
}

fn flood_pixels(grid: Grid, taps: [Pixel], site: Rows) -> List<Rows> {
  nearest = flood.nearest_taps(grid.width, grid.height, taps)
  strips_by(grid, (top, bottom) => {
    var rows = Rows(top)
    for y in top..bottom {
      for span in site.row(y) { rows.add_pixels(span, nearest.chunk(y, grid.width)) }
      rows.end_row()
    }

    rows
  })
}

fn strips_by(grid: Grid, rows: pure fn(Int, Int) -> Rows) -> List<Rows> {
  parallel.filled_by(grid.height.ceil_div(strip_rows), strip => {
    rows(strip * strip_rows, min((strip + 1) * strip_rows, grid.height))
  })
}

fn owners_of(taps: [Pixel]) -> List<u32> {
  var firsts = Map<Pixel, u32>()
  List.filled_by(taps.size, i => firsts.get_or_insert(taps[i], u32(i)))
}

// A row beyond the grid has no runs.
pub inline fn Catchments.row(self, y: Int) -> [Run] {
  @strips[(y / strip_rows).clamp(0, @strips.size - 1)].row(y)
}

// What one tap serves, in pixels. `farthest` is a squared distance.
pub data Ground { pixels: Size = 0, far_pixels: Size = 0, farthest: Size = 0 }

// Adds a run of row `y`. A pixel is too far if its squared distance from `tap` is above `reach`.
pub inline fn Ground.add(edit self, run: Run, y: Coordinate, tap: Pixel, reach: i128) {
  (from, to) = (Int(run.from) - tap.x, Int(run.to) - tap.x)
  (across, down) = (max(-from, to - 1), y - tap.y)
  farthest = across * across + down * down
  @pixels += to - from
  @farthest = max(@farthest, farthest)
  if farthest <= reach { return }

  // The pixels within reach are those that are less than `near` columns from the tap.
  near = if down * down > reach { 0 } else { (Int(reach) - down * down).isqrt() + 1 }
  @far_pixels += to - from - max(min(to, near) - max(from, 1 - near), 0)
}

// Returns each tap's ground.
pub fn Catchments.measure(self, reach: i128) -> List<Ground> {
  // The catchments add up to all the runs, and each has just the pixels that its tap was given.
  tested claim result.size == @taps.size
  tested claim result.sum(ground => ground.pixels) == @total((run, _) => Int(run.to) - run.from)
  tested claim every tap in 0..@taps.size {
    result[tap].pixels
      == @total((run, _) => if run.region == tap { Int(run.to) - run.from } else { 0 })
  }

  tested claim every tap in 0..@taps.size {
    result[tap].far_pixels
      == @total((run, y) => if run.region == tap { too_far(run, y, @taps[tap], reach) } else { 0 })
  }

  var grounds = List.filled(@taps.size, Ground {})
  for y in 0..@grid.height {
    for run in @row(y) { grounds[run.region].add(run, y, @taps[run.region], reach) }
  }

  grounds
}

// Adds up a number for every run, which is given with its row.
spec fn Catchments.total(self, of: fn(Run, Int) -> Int) -> Int {
  range_list(0, @grid.height).sum(y => @row(y).sum(run => of(run, y)))
}

// How many of a run's pixels are beyond `reach`.
spec fn too_far(run: Run, y: Int, tap: Pixel, reach: Int) -> Int {
  range_list(run.from, run.to)
    .count(x => (x - tap.x) * (x - tap.x) + (y - tap.y) * (y - tap.y) > reach)
}
