// The jump flood again, with the same passes and the same answer as flood.stet, but working on runs
// of pixels. Its time grows with the length of the catchments' borders, and not with their area.
//
// Before the pass with a step of 1, every step is even. So until then, the pixels in the even rows
// and even columns only see each other, and likewise the three other quarters of the grid. Each
// quarter is a flood of its own on a grid of half the size, and the pass with a step of 1 joins
// them.
//
// In that pass, each tap's patch spreads by a step, and keeps the pixels where it beats every tap
// that can have come that far. That settles all but a few pixels, mostly where the flood misses the
// nearest tap. Those *strays* are worked out one by one, from their nine candidates.
import masks
import parallel
import ./flood { Cell, cell_of, no_tap }
import ./patch { Bounds, Patch, Territory, padding }
import ./pixel { Pixel, Side }
import ./runs { Rows, Run }

// The state of a grid after a pass. Unless there are no taps, each pixel is in one patch or stray.
pub type Layer {
  width: Size,
  height: Size,
  taps: List<Pixel>,  // From west to east, and then from north to south.
  patches: List<Patch> = [],
  bounds: List<Bounds> = [],  // These hold each tap's strays too.
  strays: List<Stray> = [],   // In reading order.
}

// The run's region is an index into the layer's taps.
type Stray { y: Int, run: Run }

// The taps are so many, or their catchments so thin, that it's quicker to flood each pixel.
pub data TooTangled {}

// `effort` is how many steps a pass may take for each pixel, before it gives up.
pub fn nearest_taps(width: Side, height: Side, taps: [Pixel], effort: Size) -> Layer {
  require not taps.is_empty(), taps.all(tap => tap.x < width and tap.y < height)

  var ordered = taps.sorted_by(tap => tap.x * height + tap.y)
  ordered.dedup()

  // A pass tests every pair of taps to find the rivals, several pairs in a step.
  if ordered.size * ordered.size / 4 > budget(width, height, effort) { fail TooTangled {} }
  var layer = halving_passes(width, height, ordered, effort)

  // A patch's pixels are safe from these passes, since `correction_reach` was allowed for.
  for step in flood.correction_steps {
    var corrected = List<Stray>()
    for stray in layer.strays {
      layer.jump_strays(
        stray,
        step,
        edit corrected,
        (y, from, edit cells) => layer.read_row(y, from, edit cells),
      )
    }

    layer.strays = corrected
    layer.widen_bounds()
  }

  layer
}

// How far the correction passes can carry a tap.
const correction_reach = flood.correction_steps.sum()

fn budget(width: Size, height: Size, effort: Size) -> Int { effort * (width * height + 1024) }

// Below this many taps, a loop isn't worth sharing among cores.
const taps_per_job = 32

fn halving_passes(width: Size, height: Size, take taps: List<Pixel>, effort: Size) -> Layer
    fails TooTangled {
  var layer = Layer { width, height, taps }
  if layer.taps.size == 1 {
    layer.patches.push(Patch.whole(width, height))
    layer.bounds.push(layer.patches[0].bounds)
  } else if layer.taps.size < 4 * taps_per_job {
    if not layer.taps.is_empty() {
      layer.join(List.filled_by(4, i => layer.quarter(i, effort)), effort)
    }
  } else {
    layer.join(parallel.filled_by(4, i => layer.quarter(i, effort)), effort)
  }

  layer
}

fn quarter_of(x: Int, y: Int) -> Size { (x & 1) + 2 * (y & 1) }

fn Layer.quarter(self, number: Int, effort: Size) -> Layer fails TooTangled {
  var taps = List<Pixel>()
  for tap in @taps {
    if quarter_of(tap.x, tap.y) == number { taps.push(Pixel { x: tap.x / 2, y: tap.y / 2 }) }
  }

  halving_passes((@width + 1 - number % 2) / 2, (@height + 1 - number / 2) / 2, taps, effort)
}

// Makes the pass with a step of 1.
fn Layer.join(edit self, quarters: [Layer], effort: Size) {
  allowed = budget(@width, @height, effort)
  reaches = @reaches(quarters)
  jobs = @taps.size.ceil_div(taps_per_job)
  if jobs < 4 {
    @patches = @jump_patches(quarters, reaches, 0, @taps.size, allowed)
  } else {
    parts = parallel.filled_by(jobs, job => {
      @jump_patches(
        quarters,
        reaches,
        job * @taps.size / jobs,
        (job + 1) * @taps.size / jobs,
        allowed,
      )
    })

    for part in take parts { @patches.append(part) }
  }

  @bounds = @patches.map(patch => patch.bounds)
  var strays = List<Stray>()
  for gap in @gaps(allowed) {
    @jump_strays(
      gap,
      1,
      edit strays,
      (y, from, edit cells) => read_quarters(quarters, y, from, edit cells),
    )
  }

  @strays = strays
  @widen_bounds()
}

// For each tap, its index in its quarter, and the bounds of where it can be after the pass. The
// lists of bounds are padded with empty ones to a whole number of masks.
type Reaches {
  indexes: List<Int>,
  wests: List<i16>,
  easts: List<i16>,
  tops: List<i16>,
  bottoms: List<i16>,
}

fn Layer.reaches(self, quarters: [Layer]) -> Reaches {
  nowhere = List.filled(@taps.size.round_up(32), i16(-correction_reach))
  var reaches = Reaches {
    indexes: List.filled(@taps.size, 0),
    wests: nowhere,
    easts: nowhere,
    tops: nowhere,
    bottoms: nowhere,
  }

  var counts = [0; 4]
  for i, tap in @taps {
    quarter = quarter_of(tap.x, tap.y)
    reaches.indexes[i] = counts[quarter]
    before = quarters[quarter].bounds[counts[quarter]]
    counts[quarter] += 1
    reaches.wests[i] = i16(max(2 * before.west + tap.x % 2 - 1, 0))
    reaches.easts[i] = i16(min(2 * before.east + tap.x % 2, @width))
    reaches.tops[i] = i16(max(2 * before.top + tap.y % 2 - 1, 0))
    reaches.bottoms[i] = i16(min(2 * before.bottom + tap.y % 2, @height))
  }

  reaches
}

// Returns the patches of the taps `first..last`. A tap's rivals are those that can come near it.
simd fn Layer.jump_patches(
  self,
  quarters: [Layer],
  reaches: Reaches,
  first: Int,
  last: Int,
  allowed: Int,
) -> List<Patch> {
  var territory = Territory(@height)
  List.filled_by(last - first, number => {
    (i, tap) = (first + number, @taps[first + number])
    before = quarters[quarter_of(tap.x, tap.y)].patches[reaches.indexes[i]]
    top = max(2 * before.bounds.top + tap.y % 2 - 1, 0)
    bottom = min(2 * before.bounds.bottom + tap.y % 2, @height)
    territory.reset(tap, Bounds { west: 0, east: @width, top, bottom })

    margin = i16(correction_reach)
    (west, east) = (reaches.wests[i] - margin, reaches.easts[i] + margin)
    (north, south) = (reaches.tops[i] - margin, reaches.bottoms[i] + margin)
    for at in 0..reaches.wests.size by 32 {
      (wests, easts) = (reaches.wests[at..at + 32], reaches.easts[at..at + 32])
      (tops, bottoms) = (reaches.tops[at..at + 32], reaches.bottoms[at..at + 32])
      var rivals = u64(masks.bitmask_x32(k => {
        (wests[k] < east) & (easts[k] > west) & (tops[k] < south) & (bottoms[k] > north)
      }))

      while rivals != 0 {
        territory.add_rival(@taps[at + masks.first_set_bit(rivals)])
        rivals = masks.clear_first_set_bit(rivals)
      }
    }

    if territory.cost() * @taps.size > allowed { fail TooTangled {} }
    territory.jump(before)
  })
}

// Returns the runs that are in no patch. Patches never overlap, so a row whose count is full has
// none.
fn Layer.gaps(self, allowed: Int) -> List<Stray> {
  var counts = List.filled(@height + padding, i16(0))
  var gaps = List<Stray>()
  var row = List<Run>()
  var cost = 0
  for patch in @patches { patch.count_pixels(edit counts) }
  for y, count in counts[..@height] {
    if count == @width { continue }
    row.clear()
    @each_run(y, 0, @width, run => row.push(run))
    row.sort_by(run => run.from)
    row.push(Run { from: u16(@width), to: u16(@width) })
    var from: u16 = 0
    for run in row {
      if from < run.from {
        gaps.push(Stray { y, run: Run { from, to: run.from } })
        cost += 4 * @taps.size + 8 * (run.from - from)
      }

      from = run.to
    }

    if cost > allowed { fail TooTangled {} }
  }

  gaps
}

// Makes a pass over one run's pixels, and adds them to `out`. `read_row` is given a row and a
// column, and fills in the cells from there as they were before the pass.
fn Layer.jump_strays(
  self,
  gap: Stray,
  step: Side,
  edit out: List<Stray>,
  read_row: fn(Int, Int, edit [Cell]),
) {
  size = Int(gap.run.to - gap.run.from)
  var window = List.filled(3 * (size + 2 * step), no_tap)
  for row in 0..3 {
    read_row(gap.y + (row - 1) * step, gap.run.from - step, edit window.chunk(row, size + 2 * step))
  }

  var x = gap.run.from
  for cells in flood.jump_window(window, Pixel { x, y: gap.y }, step).chunks_by(cell => cell) {
    region = @index_of(flood.tap_of(cells[0]))
    out.push(Stray { y: gap.y, run: Run { from: x, to: x + u16(cells.size), region: u32(region) } })
    x += u16(cells.size)
  }
}

fn Layer.widen_bounds(edit self) {
  for stray in @strays {
    edit bounds = @bounds[stray.run.region]
    (bounds.west, bounds.east) = (min(bounds.west, stray.run.from), max(bounds.east, stray.run.to))
    (bounds.top, bounds.bottom) = (min(bounds.top, stray.y), max(bounds.bottom, stray.y + 1))
  }
}

// Visits the parts of a row's runs that are in the columns `from..to`, in no particular order.
inline fn Layer.each_run(self, y: Int, from: Int, to: Int, visit: fn(Run)) {
  for i, bounds in @bounds {
    if (bounds.top <= y) & (y < bounds.bottom) & (bounds.west < to) & (from < bounds.east) {
      (west, east) = @patches[i].run(y)
      (first, last) = (max(from, west), min(to, east))
      if first < last {
        visit(Run { from: u16(first), to: u16(last), region: u32(i) })
      }
    }
  }

  for stray in @strays_in(y) {
    (first, last) = (max(from, stray.run.from), min(to, stray.run.to))
    if first < last { visit(Run { ..stray.run, from: u16(first), to: u16(last) }) }
  }
}

fn Layer.strays_in(self, y: Int) -> [Stray] {
  @strays[
    @strays.partition_point(stray => stray.y < y)..@strays.partition_point(stray => stray.y <= y)
  ]
}

fn Layer.read_row(self, y: Int, from: Int, edit cells: [Cell]) {
  @each_run(y, from, from + cells.size, run => {
    cells[run.from - from..run.to - from].fill(cell_of(@taps[run.region]))
  })
}

// Does the same for the grid that the quarters make up.
fn read_quarters(quarters: [Layer], y: Int, from: Int, edit cells: [Cell]) {
  for parity in 0..2 {
    quarter = quarters[quarter_of(parity, y)]
    quarter.each_run(
      y >> 1,
      (from + 1 - parity) >> 1,
      (from + cells.size + 1 - parity) >> 1,
      run => {
        tap = quarter.taps[run.region]
        cell = cell_of(Pixel { x: 2 * tap.x + parity, y: 2 * tap.y + (y & 1) })
        for x in Int(run.from)..run.to { cells[2 * x + parity - from] = cell }
      },
    )
  }
}

// Returns the index in `taps` of each of the layer's taps. The first on a pixel stands for them
// all.
pub fn Layer.numbers(self, taps: [Pixel]) -> List<u32> {
  var numbers = List.filled(@taps.size, u32(0))
  for i, tap in reverse taps { numbers[@index_of(tap)] = u32(i) }
  numbers
}

fn Layer.index_of(self, tap: Pixel) -> Int {
  @taps.partition_point(other => (other.x, other.y) < (tap.x, tap.y))
}

// Returns the runs of the rows `top..bottom` that are in the site, with `numbers` for their
// regions.
pub fn Layer.rows(self, top: Int, bottom: Int, site: Rows, numbers: [u32]) -> Rows {
  claim result.fills(site, top, bottom)

  var nearby = List<Int>()
  for i, bounds in @bounds {
    if bounds.top < bottom and top < bounds.bottom { nearby.push(i) }
  }

  // Each row has room for a run of every patch. The taps go from west to east, and so nearly always
  // do their runs. A row's `end` is where they've got to, or -1 once they've left a gap.
  room = nearby.size
  var runs = List.filled((bottom - top) * room, Run { from: 0, to: 0 })
  var fills = List.filled_by(bottom - top, row => Fill { next: u32(row * room), end: 0 })
  var total = 0
  for i in nearby {
    (patch, region) = (@patches[i], numbers[i])
    (first, last) = (max(top, patch.bounds.top), min(bottom, patch.bounds.bottom))
    if first >= last { continue }
    (froms, tos) = patch.runs(first, last - first)
    for k, edit fill in fills[first - top..last - top] {
      if froms[k] >= tos[k] { continue }
      runs[fill.next] = Run { from: u16(froms[k]), to: u16(tos[k]), region }
      fill = Fill { next: fill.next + 1, end: if fill.end == froms[k] { tos[k] } else { -1 } }
    }

    total += last - first
  }

  var rows = Rows(top, bottom - top, total)
  for i, fill in fills {
    invariant rows.fills(site, top, top + i) and rows.unfinished().is_empty()

    (row, spans) = (runs[i * room..fill.next], site.row(top + i))
    if fill.end == @width {
      rows.add_cut_row(spans, row)
    } else {
      strays =
        @strays_in(top + i).map(stray => Run { ..stray.run, region: numbers[stray.run.region] })
      rows.add_cut_row(spans, (strays + row.list()).sorted_by(run => run.from))
    }
  }

  rows
}

type Fill { next: u32, end: i16 }
