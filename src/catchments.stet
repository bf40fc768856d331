// Divides the ground inside a plan's boundary among its taps.
import parallel
import ./flood
import ./grid { Grid, fit }
import ./jumping { Pass, last_pass }
import ./layers { Layer, TooTangled }
import ./pixel { Coordinate, Pixel, Side, max_side, squares_keep_order }
import ./plan { Plan }
import ./runs { Rows, Run, count_by_runs, covers, is_ordered, region_at, regions_are_the_runs }

const strip_rows = 64

pub type Catchments {
  pub readonly grid: Grid,
  pub readonly taps: List<Pixel>,
  pub readonly owners: List<u32>,  // For each tap, the first one that's on its pixel.
  pub readonly site: Rows,
  pub readonly camps: List<Rows>,  // The part of each camping area that's in the site.
  strips: List<Rows>,  // The site again, cut into runs whose regions are indexes into `taps`.
}
  claim @site.fits(@grid.width, @grid.height)
  // Every pixel of the site is in a catchment, and no other is. Runs never overlap, so it's in one.
  claim fills(@strips, @site)
  // Each pixel has the tap that a plain jump flood gives it, ties included.
  claim are_given(@strips, last_pass(@grid.width, @grid.height, @taps))

spec fn fills(strips: [Rows], site: Rows) -> Bool {
  every y: Int {
    every x: Int { covers(row_of(strips, y), x) == covers(site.row(y), x) }
  }
}

spec fn are_given(strips: [Rows], last: Pass) -> Bool {
  every y in 0..min(last.height, max_side) { last.gives_row(row_of(strips, y), y) }
}

pub data EmptySite {}

// A camping area that covers no pixel of the site, and so has nowhere to put its campers.
pub data StrandedCamp { name: Text }

// The flood covers the whole grid, since a straight line to a tap may leave the site.
pub fn assign(plan: Plan, size: Side) -> Catchments {
  // The grid, the site, the camping areas and the taps are the plan's own.
  claim if succeeds {
    result.grid == fit(plan, size)
      and identical(result.site, result.grid.cover(plan.boundary))
      and result.taps == plan.taps.map(tap => result.grid.pixel_at(tap.at))
      and result.camps.size == plan.camps.size
      and every i, camp in plan.camps { result.camps[i].is_inside(result.grid.cover(camp.outline)) }
  }

  grid = fit(plan, size)
  taps = plan.taps.map(tap => grid.pixel_at(tap.at))
  (layer, (site, camps, owners)) = parallel.both_complete(
    () => some(layers.nearest_taps(grid.width, grid.height, taps, effort)) catch TooTangled {} {
      none
    },
    () => {
      (site, camps) = cover(plan, grid)
      (site, camps, owners_of(taps))
    },
  )

  strips = if layer is some(flooded) {
    strips_of(grid, flooded, taps, site)
  } else {
    flood_pixels(grid, taps, site)
  }

  Catchments { grid, taps, owners, site, camps, strips }
}

// With this much effort, a flood of runs is never far slower than a flood of pixels.
const effort = 2

// Returns the site, and the part of each camping area that's in it.
fn cover(plan: Plan, grid: Grid) -> (Rows, List<Rows>) {
  claim if succeeds {
    identical(result.0, grid.cover(plan.boundary))
      and result.0.fits(grid.width, grid.height)
      and result.1.size == plan.camps.size
      and every i, camp in plan.camps { result.1[i].is_inside(grid.cover(camp.outline)) }
  }

  site = grid.cover(plan.boundary)
  if site.is_empty() { fail EmptySite {} }

  camps = parallel.map(plan.camps, camp => grid.cover(camp.outline).within(site))
  for i, camp in plan.camps {
    if camp.campers > 0 and camps[i].is_empty() { fail StrandedCamp { name: camp.name } }
  }

  (site, camps)
}

fn strips_of(grid: Grid, layer: Layer, taps: [Pixel], site: Rows) -> List<Rows> {
  spec last = last_pass(grid.width, grid.height, taps)
  proved require layer.width == grid.width, layer.height == grid.height, layer.is_flood_of(last)
  proved require site.fits(grid.width, grid.height)
  claim fills(result, site) and are_given(result, last)

  numbers = layer.numbers(taps)
  strips_by(grid, (top, bottom) => layer.rows(top, bottom, site, numbers))
}

fn flood_pixels(grid: Grid, taps: [Pixel], site: Rows) -> List<Rows> {
  proved require site.fits(grid.width, grid.height)
  claim fills(result, site) and are_given(result, last_pass(grid.width, grid.height, taps))

  nearest = flood.nearest_taps(grid.width, grid.height, taps)
  last: ProofOnly<Pass> = proof_only(last_pass(grid.width, grid.height, taps))
  strips_by(grid, (top, bottom) => pixel_rows(top, bottom, site, nearest, grid.width, last))
}

fn pixel_rows(
  top: Int,
  bottom: Int,
  site: Rows,
  nearest: [u32],
  width: Side,
  last: ProofOnly<Pass>,
) -> Rows {
  proved require site.fits(width, last.height), 0 <= top, bottom <= last.height
  proved require every y in 0..last.height {
    every x in 0..width {
      nearest.get(y * width + x) is some(tap) and last.gives(x, y, tap)
    }
  }

  claim result.fills(site, top, bottom) and last.gives_rows(result)

  var rows = Rows(top)
  for y in top..bottom {
    invariant rows.fills(site, top, y) and rows.unfinished().is_empty() and last.gives_rows(rows)

    rows.add_pixel_row(site.row(y), nearest.chunk(y, width))
  }

  rows
}

fn strips_by(grid: Grid, rows: pure fn(Int, Int) -> Rows) -> List<Rows> {
  parallel.filled_by(grid.height.ceil_div(strip_rows), strip => {
    rows(strip * strip_rows, min((strip + 1) * strip_rows, grid.height))
  })
}

fn owners_of(taps: [Pixel]) -> List<u32> {
  var firsts = Map<Pixel, u32>()
  List.filled_by(taps.size, i => firsts.get_or_insert(taps[i], u32(i)))
}

// A row beyond the grid has no runs.
pub inline fn Catchments.row(self, y: Int) -> [Run] { row_of(@strips, y) }

inline fn row_of(strips: [Rows], y: Int) -> [Run] {
  claim is_ordered(result)

  if strips.get(y / strip_rows) is some(strip) { strip.row(y) } else { [] }
}

// The index of the tap that serves a pixel, or -1 if it's outside the site.
pub spec fn Catchments.tap_at(self, x: Int, y: Int) -> Int {
  if 0 <= y < @grid.height { region_at(@row(y), x) } else { -1 }
}

// Returns how many of the site's pixels come before each row, and last of all the total.
pub fn Catchments.pixels_before_rows(self) -> List<Int> {
  claim result.size == @grid.height + 1
  claim every y in 0..result.size { result[y] == @site_pixels_above(y) }

  var totals: List<Int> = [0]
  totals.reserve(@grid.height)
  for y in 0..@grid.height {
    spec spans = @site.row(y)
    prove every span in spans { covers(spans, span.to - 1) and span.to <= @grid.width }
    proof count_by_runs(spans, @grid.width, x => covers(spans, x), span => span.to - span.from)
    totals.push(totals[y] + @site.row(y).sum(span => Int(span.to) - span.from))
  }

  totals
}

// What one tap serves, in pixels. `farthest` is a squared distance.
pub data Ground { pixels: Size = 0, far_pixels: Size = 0, farthest: Size = 0 }

// Adds a run of row `y`. A pixel is too far if its squared distance from `tap` is above `reach`.
pub inline fn Ground.add(edit self, run: Run, y: Coordinate, tap: Pixel, reach: i128) {
  claim @pixels == old @pixels + run.to - run.from
  claim @far_pixels == old @far_pixels + far_pixels_of(run, y, tap, reach)

  (from, to) = (Int(run.from) - tap.x, Int(run.to) - tap.x)
  (across, down) = (max(-from, to - 1), y - tap.y)
  farthest = across * across + down * down
  @pixels += to - from
  @farthest = max(@farthest, farthest)
  if farthest <= reach {
    prove every x in Int(run.from)..run.to { tap.squared_distance_to(x, y) <= reach } by {
      squares_keep_order(x - tap.x, across)
    }

    return
  }

  // The pixels within reach are those that are less than `near` columns from the tap.
  near = if down * down > reach { 0 } else { (Int(reach) - down * down).isqrt() + 1 }
  @far_pixels += to - from - max(min(to, near) - max(from, 1 - near), 0)

  proof count_outside(
    run.from,
    run.to,
    tap.x + 1 - near,
    tap.x + near,
    x => tap.squared_distance_to(x, y) > reach,
  )
}

// Returns each tap's ground.
pub fn Catchments.measure(self, reach: i128) -> List<Ground> {
  // The catchments add up to the site, and each has just the pixels that its tap was given.
  claim result.size == @taps.size
  claim result.sum(ground => ground.pixels) == @site_pixels()
  claim every tap in 0..@taps.size { result[tap].pixels == @served(tap) }

  // A pixel that's too far is counted as too far, and no other is.
  claim every tap in 0..@taps.size { result[tap].far_pixels == @too_far(tap, reach) }

  var grounds = List.filled(@taps.size, Ground {})
  for y in 0..@grid.height {
    invariant every tap in 0..@taps.size { grounds[tap].pixels == @served_above(tap, y) }

    add_row(edit grounds, @row(y), y, @taps, reach)
    proof row_counts(self, y)
    prove every tap in 0..@taps.size {
      grounds[tap].far_pixels == @too_far_above(tap, reach, y + 1)
    } by {
      far_row_counts(self, y, tap, @taps[tap], reach)
    }
  }

  grounds
}

fn add_row(edit grounds: [Ground], runs: [Run], y: Coordinate, taps: [Pixel], reach: i128) {
  claim grounds.sum(ground => ground.pixels)
    == (old grounds).sum(ground => ground.pixels) + pixels_in(runs)
  claim every tap in 0..grounds.size {
    grounds[tap].pixels == (old grounds)[tap].pixels + served_in(runs, tap)
  }

  claim every tap in 0..min(grounds.size, taps.size) {
    grounds[tap].far_pixels
      == (old grounds)[tap].far_pixels + too_far_in(runs, y, tap, taps[tap], reach)
  }

  for i, run in runs {
    invariant every tap in 0..grounds.size {
      grounds[tap].pixels == (old grounds)[tap].pixels + served_in(runs[..i], tap)
    }

    grounds[run.region].add(run, y, taps[run.region], reach)
  }
}

// The number of pixels inside the boundary, counted one by one.
pub spec fn Catchments.site_pixels(self) -> Int { @site_pixels_above(@grid.height) }

pub spec fn Catchments.site_pixels_above(self, y: Int) -> Int {
  if not (0 < y <= @grid.height) { return 0 }
  @site_pixels_above(y - 1) + range_list(0, @grid.width).count(x => covers(@site.row(y - 1), x))
}

// The number of pixels that a tap serves, counted one by one.
pub spec fn Catchments.served(self, tap: Int) -> Int { @served_above(tap, @grid.height) }

spec fn Catchments.served_above(self, tap: Int, y: Int) -> Int {
  if not (0 < y <= @grid.height) { return 0 }
  @served_above(tap, y - 1) + range_list(0, @grid.width).count(x => @tap_at(x, y - 1) == tap)
}

// The number of those whose squared distance from the tap is above `reach`.
pub spec fn Catchments.too_far(self, tap: Int, reach: Int) -> Int {
  @too_far_above(tap, reach, @grid.height)
}

spec fn Catchments.too_far_above(self, tap: Int, reach: Int, y: Int) -> Int {
  if not (0 < y <= @grid.height and 0 <= tap < @taps.size) { return 0 }
  @too_far_above(tap, reach, y - 1) + range_list(0, @grid.width)
    .count(x => @tap_at(x, y - 1) == tap and @taps[tap].squared_distance_to(x, y - 1) > reach)
}

pub spec fn pixels_in(runs: [Run]) -> Int { runs.sum(run => run.to - run.from) }

spec fn served_in(runs: [Run], tap: Int) -> Int {
  runs.sum(run => if run.region == tap { run.to - run.from } else { 0 })
}

proof fn row_counts(catchments: Catchments, y: Coordinate) {
  require y < catchments.grid.height

  spec (runs, width) = (catchments.row(y), catchments.grid.width)
  claim pixels_in(runs) == range_list(0, width).count(x => covers(catchments.site.row(y), x))
  claim every tap in 0..catchments.taps.size {
    served_in(runs, tap) == range_list(0, width).count(x => catchments.tap_at(x, y) == tap)
  }

  regions_are_the_runs(runs)
  prove every run in runs { covers(runs, run.to - 1) and run.to <= width }
  count_by_runs(runs, width, x => covers(catchments.site.row(y), x), run => run.to - run.from)
  prove every tap in 0..catchments.taps.size {
    served_in(runs, tap) == range_list(0, width).count(x => catchments.tap_at(x, y) == tap)
  } by {
    count_by_runs(
      runs,
      width,
      x => catchments.tap_at(x, y) == tap,
      run => if run.region == tap { run.to - run.from } else { 0 },
    )
  }
}

spec fn far_pixels_of(run: Run, y: Int, tap: Pixel, reach: Int) -> Int {
  range_list(run.from, run.to).count(x => tap.squared_distance_to(x, y) > reach)
}

spec fn too_far_in(runs: [Run], y: Int, tap: Int, at: Pixel, reach: Int) -> Int {
  runs.sum(run => if run.region == tap { far_pixels_of(run, y, at, reach) } else { 0 })
}

proof fn far_row_counts(catchments: Catchments, y: Coordinate, tap: Size, at: Pixel, reach: Int) {
  require y < catchments.grid.height

  spec (runs, width) = (catchments.row(y), catchments.grid.width)
  claim too_far_in(runs, y, tap, at, reach) == range_list(0, width)
    .count(x => catchments.tap_at(x, y) == tap and at.squared_distance_to(x, y) > reach)

  regions_are_the_runs(runs)
  prove every run in runs { covers(runs, run.to - 1) and run.to <= width }
  count_by_runs(
    runs,
    width,
    x => catchments.tap_at(x, y) == tap and at.squared_distance_to(x, y) > reach,
    run => if run.region == tap { far_pixels_of(run, y, at, reach) } else { 0 },
  )
}

// How many of the numbers `from..to` are outside `low..high`.
proof fn count_outside(from: Int, to: Int, low: Int, high: Int, test: fn(Int) -> Bool) {
  require from <= to, every x in from..to { test(x) == not (low <= x < high) }
  decreases to - from
  claim range_list(from, to).count(test) == to - from - max(min(to, high) - max(from, low), 0)

  if from < to { count_outside(from, to - 1, low, high, test) }
}
