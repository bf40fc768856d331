// The jump flood again, with the same passes and the same answer as flood.stet, but working on runs
// of pixels. Its time grows with the length of the catchments' borders, and not with their area.
//
// Before the pass with a step of 1, every step is even. So until then, the pixels in the even rows
// and even columns only see each other, and likewise the three other quarters of the grid. Each
// quarter is a flood of its own on a grid of half the size, and the pass with a step of 1 joins
// them.
//
// In that pass, each tap's patch spreads by a step, and keeps the pixels where it beats every tap
// that can have come that far. That settles all but a few pixels, mostly where the flood misses the
// nearest tap. Those *strays* are worked out one by one, from their nine candidates.
part proofs/layers

import masks
import parallel
import ./flood { Cell, cell_of, no_tap }
import ./jumping { Pass, is_cell, is_first, last_pass, one_pass, rank }
import ./patch { Patch, Territory, padding }
import ./pixel { Pixel, Side, max_side }
import ./proofs/shortcuts {
  are_halved, doubled, has_same_taps, is_neighbor, is_quarter, is_settled, lone_tap_settles,
  order_is_ignored, quarters_are_apart, settles,
}
import ./rects { Rect }
import ./runs { Rows, Run }

// The state of a grid after a pass. Unless there are no taps, each pixel is in one patch or stray.
pub type Layer {
  pub readonly width: Size,
  pub readonly height: Size,
  taps: List<Pixel>,  // From west to east, and then from north to south.
  patches: List<Patch> = [],
  bounds: List<Rect> = [],   // These hold each tap's strays too.
  strays: List<Stray> = [],  // In reading order.
}

// The run's region is an index into the layer's taps.
type Stray { y: Int, run: Run }

// The taps are so many, or their catchments so thin, that it's quicker to flood each pixel.
pub data TooTangled {}

// `effort` is how many steps a pass may take for each pixel, before it gives up.
pub fn nearest_taps(width: Side, height: Side, taps: [Pixel], effort: Size) -> Layer {
  require not taps.is_empty(), taps.all(tap => tap.x < width and tap.y < height)
  claim if succeeds {
    result.width == width
      and result.height == height
      and result.is_flood_of(last_pass(width, height, taps))
  }

  var ordered = taps.sorted_by(tap => tap.x * max_side + tap.y)
  ordered.dedup()

  // A pass tests every pair of taps to find the rivals, several pairs in a step.
  if ordered.size * ordered.size / 4 > budget(width, height, effort) { fail TooTangled {} }
  var layer = halving_passes(width, height, ordered, effort)
  proof unfold layer.is_halved()

  // A patch's pixels are safe from these passes, since `correction_reach` was allowed for.
  layer.correct(flood.correction_steps[0])
  layer.correct(flood.correction_steps[1])
  layer
}

fn Layer.correct(edit self, step: Side) {
  proved require step <= 2, @is_after(@corrected(step).previous())
  claim @has_same_grid(old self) and @is_after(@corrected(step))

  spec pass = @corrected(step)
  before: ProofOnly<Pass> = proof_only(pass.previous())
  var corrected = List<Stray>()
  for i, stray in @strays {
    invariant fill_gaps(corrected, @strays[..i], pass)

    window = window_of(stray, step, (y, from, edit cells) => @read_row(y, from, edit cells, before))
    @jump_strays(stray, step, window, edit corrected, proof_only(pass))
  }

  @strays = corrected
  widen(edit @bounds, @strays)
}

// How far the correction passes can carry a tap.
const correction_reach = flood.correction_steps.sum()

fn budget(width: Size, height: Size, effort: Size) -> Int { effort * (width * height + 1024) }

// Below this many taps, a loop isn't worth sharing among cores.
const taps_per_job = 32

// Shares the quarters among the cores. Their own quarters are flooded in turn, since the prover
// can't follow a recursion through a parallel loop.
fn halving_passes(width: Size, height: Size, take taps: List<Pixel>, effort: Size) -> Layer {
  proved require are_taps(taps, width, height)
  claim if succeeds { result.has_grid(width, height, taps) and result.is_halved() }

  if taps.size < 4 * taps_per_job { return halve_in_turn(width, height, taps, effort) }

  var layer = Layer { width, height, taps }
  layer.join(parallel.filled_by(4, i => layer.quarter(i, effort)), effort)
  layer
}

fn halve_in_turn(width: Size, height: Size, take taps: List<Pixel>, effort: Size) -> Layer
    fails TooTangled {
  proved require are_taps(taps, width, height)
  claim if succeeds { result.has_grid(width, height, taps) and result.is_halved() }

  var layer = Layer { width, height, taps }
  if layer.taps.size == 1 {
    layer.patches.push(Patch.whole(width, height))
    layer.bounds.push(layer.patches[0].bounds)
    prove every y in 0..height {
      every x in 0..width { is_settled(layer.halved(), layer.taps[0].cell(), x, y) }
    } by {
      lone_tap_settles(layer.halved(), layer.taps[0], x, y)
    }
  } else if not layer.taps.is_empty() {
    layer.join(List.filled_by(4, i => layer.quarter(i, effort)), effort)
  }

  layer
}

fn quarter_of(x: Int, y: Int) -> Size {
  claim result == x.floor_mod(2) + 2 * y.floor_mod(2)

  (x & 1) + 2 * (y & 1)
}

fn Layer.quarter(self, number: Int, effort: Size) -> Layer fails TooTangled {
  proved require 0 <= number < 4, are_taps(@taps, @width, @height)
  claim if succeeds { @has_quarter(result, number) }

  halve_in_turn(
    (@width + 1 - number % 2) / 2,
    (@height + 1 - number / 2) / 2,
    @quarter_taps(number),
    effort,
  )
}

inline fn Layer.quarter_taps(self, number: Int) -> List<Pixel> {
  proved require 0 <= number < 4, are_taps(@taps, @width, @height)
  claim are_taps(result, (@width + 1 - number % 2) / 2, (@height + 1 - number / 2) / 2)
  claim are_quarter_taps(result, @taps, number)
    and are_halved(result, @taps, number % 2, number / 2)

  var halves = List<Pixel>()
  for done, tap in @taps {
    invariant halves.size == count_in_quarter(@taps[..done], number)

    invariant every half in halves {
      any whole in @taps[..done] {
        whole.x == 2 * half.x + number % 2 and whole.y == 2 * half.y + number / 2
      }
    }

    if quarter_of(tap.x, tap.y) == number { halves.push(Pixel { x: tap.x / 2, y: tap.y / 2 }) }
  }

  halves
}

// Makes the pass with a step of 1.
fn Layer.join(edit self, quarters: [Layer], effort: Size) {
  proved require @has_quarters(quarters), @strays.is_empty()
  claim if succeeds { @has_same_grid(old self) and @is_halved() }

  allowed = budget(@width, @height, effort)
  @patches = @all_patches(quarters, allowed)
  @bounds = @patches.map(patch => patch.bounds)
  gaps = @gaps(allowed)
  var strays = List<Stray>()
  for i, gap in gaps {
    invariant fill_gaps(strays, gaps[..i], @halved())

    window =
      window_of(gap, 1, (y, from, edit cells) => @read_quarters(quarters, y, from, edit cells))
    @jump_strays(gap, 1, window, edit strays, proof_only(@halved()))
  }

  @strays = strays
  widen(edit @bounds, @strays)
}

fn Layer.all_patches(self, quarters: [Layer], allowed: Int) -> List<Patch> {
  proved require @has_quarters(quarters)
  claim if succeeds { @are_patches(result, 0, @taps.size) }

  reaches = @reaches(quarters)
  jobs = @taps.size.ceil_div(taps_per_job)
  if jobs < 4 {
    return @jump_patches(quarters, reaches, 0, @taps.size, allowed)
  }

  firsts = List.filled_by(jobs + 1, job => job * @taps.size / jobs)
  parts = parallel.filled_by(jobs, job => {
    @jump_patches(quarters, reaches, firsts[job], firsts[job + 1], allowed)
  })

  var patches = List<Patch>()
  for job, part in take parts {
    invariant @are_patches(patches, 0, firsts[job])

    patches.append(part)
  }

  patches
}

// For each tap, its index in its quarter, and the bounds of where it can be after the pass. The
// lists of bounds are padded with empty ones to a whole number of masks.
type Reaches {
  indexes: List<Int>,
  lefts: List<i16>,
  rights: List<i16>,
  tops: List<i16>,
  bottoms: List<i16>,
}

fn Layer.reaches(self, quarters: [Layer]) -> Reaches {
  proved require @has_quarters(quarters)
  claim @has_reaches(quarters, result, @taps.size)

  nowhere = List.filled(@taps.size.round_up(32), i16(-correction_reach))
  var reaches = Reaches {
    indexes: List.filled(@taps.size, 0),
    lefts: nowhere,
    rights: nowhere,
    tops: nowhere,
    bottoms: nowhere,
  }

  var counts = [0; 4]
  for i, tap in @taps {
    invariant every number in 0..4 { counts[number] == count_in_quarter(@taps[..i], number) }

    quarter = quarter_of(tap.x, tap.y)
    prove is_tap_in(quarters, tap, counts[quarter])

    reaches.indexes[i] = counts[quarter]
    before = quarters[quarter].bounds[counts[quarter]]
    counts[quarter] += 1
    reaches.lefts[i] = i16(max(2 * before.left + tap.x % 2 - 1, 0))
    reaches.rights[i] = i16(min(2 * before.right + tap.x % 2, @width))
    reaches.tops[i] = i16(max(2 * before.top + tap.y % 2 - 1, 0))
    reaches.bottoms[i] = i16(min(2 * before.bottom + tap.y % 2, @height))
    proof reach_is_right(self, quarters, tap, reaches.indexes[i], before, reaches.box(i))
  }

  reaches
}

// Returns the patches of the taps `first..last`.
simd fn Layer.jump_patches(
  self,
  quarters: [Layer],
  reaches: Reaches,
  first: Int,
  last: Int,
  allowed: Int,
) -> List<Patch> {
  proved require @has_quarters(quarters),
    @has_reaches(quarters, reaches, @taps.size),
    0 <= first <= last <= @taps.size
  claim if succeeds { @are_patches(result, first, last) }

  var territory = Territory(@height), patches = List<Patch>()
  patches.reserve_exact(last - first)
  for i in first..last {
    patches.push(@jump_patch(edit territory, quarters, reaches, i, allowed))
  }

  patches
}

inline fn Layer.jump_patch(
  self,
  edit territory: Territory,
  quarters: [Layer],
  reaches: Reaches,
  i: Int,
  allowed: Int,
) -> Patch {
  proved require @has_quarters(quarters),
    @has_reaches(quarters, reaches, @taps.size),
    0 <= i < @taps.size
  claim if succeeds { is_patch_of(result, @taps[i], @halved()) }

  tap = @taps[i]
  quarter = quarters[quarter_of(tap.x, tap.y)]
  before = quarter.patches[reaches.indexes[i]]
  prove before.is_half_size() by {
    quarter_is_half_size(self, quarter, quarter_of(tap.x, tap.y), reaches.indexes[i])
  }

  top = max(2 * before.bounds.top + tap.y % 2 - 1, 0)
  bottom = min(2 * before.bounds.bottom + tap.y % 2, @height)
  territory.reset(tap, Rect { left: 0, top, right: @width, bottom })
  @add_rivals(edit territory, reaches, i)
  if territory.cost() * @taps.size > allowed { fail TooTangled {} }

  spec ground = territory
  patch = territory.jump(before)
  prove every y in patch.bounds.top..patch.bounds.bottom {
    every x in patch.from(y)..patch.to(y) { is_settled(@halved(), tap.cell(), x, y) }
  } by {
    patch_is_settled(self, quarters, reaches, ground, i, before, x, y)
  }

  patch
}

// A tap's rivals are those that can come near it.
inline fn Layer.add_rivals(self, edit territory: Territory, reaches: Reaches, i: Int) {
  proved require reaches.lefts.size >= @taps.size
  claim territory.is_part_of(old territory) and @beats_rivals(territory, reaches, i, @taps.size)

  margin = i16(correction_reach)
  (left, right) = (reaches.lefts[i] - margin, reaches.rights[i] + margin)
  (top, bottom) = (reaches.tops[i] - margin, reaches.bottoms[i] + margin)
  for at in 0..reaches.lefts.size by 32 {
    (lefts, rights) = (reaches.lefts[at..at + 32], reaches.rights[at..at + 32])
    (tops, bottoms) = (reaches.tops[at..at + 32], reaches.bottoms[at..at + 32])
    var rivals = u64(masks.bitmask_x32(k => {
      (lefts[k] < right) & (rights[k] > left) & (tops[k] < bottom) & (bottoms[k] > top)
    }))

    while rivals != 0 {
      invariant territory.is_part_of(old territory) and @beats_rivals(territory, reaches, i, at)
      invariant every k in 0..min(32, @taps.size - at) {
        if are_near(reaches.box(i), reaches.box(at + k)) {
          (rivals >> k) & 1 == 1 or territory.beats(@taps[at + k])
        }
      }

      territory.add_rival(@taps[at + masks.first_set_bit(rivals)])
      rivals = masks.clear_first_set_bit(rivals)
    }
  }
}

// Returns the runs that are in no patch. Patches never overlap, so a row whose count is full has
// none.
fn Layer.gaps(self, allowed: Int) -> List<Stray> {
  proved require @has_patches(), @bounds_patches(), @strays.is_empty()
  claim if succeeds {
    are_in_rows(result, @width, @height) and @is_filled_by(result)
  }

  var gaps = List<Stray>(), row = List<Run>(), cost = 0
  for y, count in @row_counts()[..@height] {
    // Each pixel of the rows so far is in a patch or a gap.
    invariant every above in 0..y {
      every x in 0..@width { in_patches(@patches, x, above) or in_strays(gaps, x, above) }
    }

    if count == @width { continue }
    @find_runs(y, 0, @width, edit row, proof_only(@halved()))

    row.sort_by(run => run.from)
    row.push(Run { from: u16(@width), to: u16(@width) })
    var from: u16 = 0
    for done, run in row {
      invariant are_in_rows(gaps, @width, y + 1) and (done == 0 or from == row[done - 1].to)
      invariant every above in 0..y {
        every x in 0..@width { in_patches(@patches, x, above) or in_strays(gaps, x, above) }
      }

      invariant every x in 0..Int(from) { in_patches(@patches, x, y) or in_strays(gaps, x, y) }

      if from < run.from {
        gaps.push(Stray { y, run: Run { from, to: run.from } })
        cost += 4 * @taps.size + 8 * (run.from - from)
      }

      from = run.to
    }

    if cost > allowed { fail TooTangled {} }
  }

  gaps
}

// Returns how many of each row's pixels are in a patch, and then some padding.
inline fn Layer.row_counts(self) -> List<i16> {
  proved require @has_patches()
  claim result.size >= @height
    and every y in 0..@height { result[y] == pixels_in_patches(@patches, y, @width) }

  var counts = List.filled(@height + padding, i16(0))
  for i, patch in @patches {
    patch.count_pixels(edit counts)
    prove every y in 0..@height {
      counts[y] == pixels_in_patches(@patches[..i + 1], y, @width)
    } by {
      patches_are_right(self, @halved(), i, patch.to(y) - 1, y)
      patches_add_up(self, i, y, @width)
    }
  }

  counts
}

// Returns the three rows that a run's candidates come from. `read_row` is given a row and a column,
// and fills in the cells from there as they were before the pass.
inline fn window_of(gap: Stray, step: Side, read_row: fn(Int, Int, edit [Cell])) -> List<Cell> {
  (from, size) = (gap.run.from - step, Int(gap.run.to - gap.run.from) + 2 * step)
  var window = List.filled(3 * size, no_tap)
  read_row(gap.y - step, from, edit window[..size])
  read_row(gap.y, from, edit window[size..2 * size])
  read_row(gap.y + step, from, edit window[2 * size..])
  window
}

// Makes a pass over one run's pixels, and adds them to `out`.
fn Layer.jump_strays(
  self,
  gap: Stray,
  step: Side,
  window: [Cell],
  edit out: List<Stray>,
  pass: ProofOnly<Pass>,
) {
  proved require are_taps(@taps, @width, @height), @is_last_three(pass), pass.step == step
  proved require 0 <= gap.y < pass.height,
    gap.run.to <= pass.width,
    is_window_of(window, pass.previous(), gap, step)
  proved require are_strays_of(out, pass), every stray in out { stray.y <= gap.y }
  claim are_strays_of(out, pass) and every stray in out { stray.y <= gap.y }
  claim (old out).is_prefix_of(out)
  claim every x in Int(gap.run.from)..gap.run.to { in_strays(out, x, gap.y) }

  cells = flood.jump_window(window, Pixel { x: gap.run.from, y: gap.y }, step)
  prove every i in 0..cells.size { cells[i] == pass.at(gap.run.from + i, gap.y) } by {
    one_pass(pass, gap.run.from + i, gap.y)
  }

  var from = gap.run.from
  while from < gap.run.to {
    rest = cells[from - gap.run.from..]
    to = from + u16(rest.find_where(cell => cell != rest[0]) else rest.size)
    run = Run { from, to, region: u32(@index_of(flood.tap_of(rest[0]))) }
    prove every x in Int(from)..to { rest[x - from] == rest[0] and pass.at(x, gap.y) == rest[0] }
    prove rest[0] == pass.at(from, gap.y) and is_run_of(run, gap.y, pass)
    out.push(Stray { y: gap.y, run })
    from = to
  }
}

// Makes each tap's bounds hold its strays.
fn widen(edit bounds: [Rect], strays: [Stray]) {
  claim bounds_strays(bounds, strays)
    and every i in 0..bounds.size { (old bounds)[i].is_within(bounds[i]) }

  for stray in strays {
    edit box = bounds[stray.run.region]
    (box.left, box.right) = (min(box.left, stray.run.from), max(box.right, stray.run.to))
    (box.top, box.bottom) = (min(box.top, stray.y), max(box.bottom, stray.y + 1))
  }
}

// Lists the parts of a row's runs that are in the columns `from..to`, in no particular order.
inline fn Layer.find_runs(
  self,
  y: Int,
  from: Int,
  to: Int,
  edit runs: List<Run>,
  pass: ProofOnly<Pass>,
) {
  proved require @is_last_three(pass),
    @has_patches(),
    @bounds_patches(),
    are_strays_of(@strays, pass)
  claim every run in runs { from <= run.from < run.to <= to and is_run_of(run, y, pass) }
  claim every x in from..to {
    is_listed(runs, x) == (in_patches(@patches, x, y) or in_strays(@strays, x, y))
  }

  runs.clear()
  for i, bounds in @bounds {
    invariant every run in runs { from <= run.from < run.to <= to and is_run_of(run, y, pass) }
    invariant every x in from..to { is_listed(runs, x) == in_patches(@patches[..i], x, y) }

    if (bounds.top <= y) & (y < bounds.bottom) & (bounds.left < to) & (from < bounds.right) {
      (west, east) = @patches[i].run(y)
      (first, last) = (max(from, west), min(to, east))
      prove every x in first..last { pass.at(x, y) == @taps[i].cell() } by {
        patches_are_right(self, pass, i, x, y)
      }

      if first < last {
        runs.push(Run { from: u16(first), to: u16(last), region: u32(i) })
      }
    }
  }

  strays = @strays_in(y)
  for i, stray in strays {
    invariant every run in runs { from <= run.from < run.to <= to and is_run_of(run, y, pass) }
    invariant every x in from..to {
      is_listed(runs, x) == (in_patches(@patches, x, y) or in_strays(strays[..i], x, y))
    }

    (first, last) = (max(from, stray.run.from), min(to, stray.run.to))
    if first < last {
      runs.push(Run { ..stray.run, from: u16(first), to: u16(last) })
    }
  }
}

fn Layer.strays_in(self, y: Int) -> [Stray] {
  proved require are_in_rows(@strays, @width, @height)
  claim every stray in result { stray.y == y and @strays.has(stray) }
  claim every stray in @strays { stray.y != y or result.has(stray) }

  @strays[
    @strays.partition_point(stray => stray.y < y)..@strays.partition_point(stray => stray.y <= y)
  ]
}

// Returns the runs that `find_runs` lists, which have every pixel there that has a tap.
inline fn Layer.runs_in(self, y: Int, from: Int, to: Int, pass: ProofOnly<Pass>) -> List<Run> {
  proved require @is_after(pass)
  claim every run in result { from <= run.from < run.to <= to and is_run_of(run, y, pass) }
  claim every x in from..to { is_listed(result, x) or pass.at(x, y) == no_tap }

  var runs = List<Run>()
  @find_runs(y, from, to, edit runs, pass)
  runs
}

fn Layer.read_row(self, y: Int, from: Int, edit cells: [Cell], pass: ProofOnly<Pass>) {
  proved require @is_after(pass), every cell in cells { cell == no_tap }
  claim is_stretch_of(cells, pass, y, from)

  runs = @runs_in(y, from, from + cells.size, pass)
  for done, run in runs {
    invariant every i in 0..cells.size {
      cells[i] == if is_listed(runs[..done], from + i) { pass.at(from + i, y) } else { no_tap }
    }

    cells[run.from - from..run.to - from].fill(cell_of(@taps[run.region]))
  }
}

// Does the same for the grid that the quarters make up.
fn Layer.read_quarters(self, quarters: [Layer], y: Int, from: Int, edit cells: [Cell]) {
  proved require @has_quarters(quarters), every cell in cells { cell == no_tap }
  claim is_stretch_of(cells, @halved().previous(), y, from)

  read_quarter(quarters[quarter_of(0, y)], 0, y, from, edit cells, proof_only(@halved().previous()))
  read_quarter(quarters[quarter_of(1, y)], 1, y, from, edit cells, proof_only(@halved().previous()))
}

// Fills in the cells of the even columns, or of the odd ones.
inline fn read_quarter(
  quarter: Layer,
  parity: Int,
  y: Int,
  from: Int,
  edit cells: [Cell],
  whole: ProofOnly<Pass>,
) {
  proved require quarter.is_halved(), is_quarter(quarter.halved(), whole, parity, y.floor_mod(2))
  proved require every i in 0..cells.size {
    (from + i).floor_mod(2) != parity or cells[i] == no_tap
  }

  claim every i in 0..cells.size {
    cells[i]
      == if (from + i).floor_mod(2) == parity { whole.at(from + i, y) } else { (old cells)[i] }
  }

  spec half = quarter.halved()
  spec top = y.floor_mod(2)
  proof unfold quarter.is_halved()
  runs = quarter.runs_in(
    y >> 1,
    (from + 1 - parity) >> 1,
    (from + cells.size + 1 - parity) >> 1,
    proof_only(half),
  )
  for done, run in runs {
    invariant every i in 0..cells.size {
      cells[i]
        == if (from + i).floor_mod(2) == parity and is_listed(runs[..done], (from + i) >> 1) {
          doubled(half.at((from + i) >> 1, y >> 1), parity, top)
        } else {
          (old cells)[i]
        }
    }

    tap = quarter.taps[run.region]
    cell = cell_of(Pixel { x: 2 * tap.x + parity, y: 2 * tap.y + (y & 1) })
    prove cell == doubled(tap.cell(), parity, top)
    spec before = cells
    for x in Int(run.from)..run.to {
      invariant every i in 0..cells.size {
        cells[i]
          == if (from + i).floor_mod(2) == parity and run.from <= (from + i) >> 1 < x {
            cell
          } else {
            before[i]
          }
      }

      cells[2 * x + parity - from] = cell
    }
  }

  prove every i in 0..cells.size {
    if (from + i).floor_mod(2) == parity { cells[i] == whole.at(from + i, y) }
  } by {
    quarters_are_apart(half, whole, parity, top, (from + i) >> 1, y >> 1)
    prove (from + 1 - parity) >> 1 <= (from + i) >> 1 < (from + cells.size + 1 - parity) >> 1
  }
}

// The index in the plan's `taps` of each of a layer's taps.
pub type Numbers { indexes: List<u32>, pub readonly taps: ProofOnly<List<Pixel>> }

// The first tap on a pixel stands for them all.
pub fn Layer.numbers(self, taps: [Pixel]) -> Numbers {
  proved require @is_flood_of(last_pass(@width, @height, taps))
  claim result.taps == taps and @is_numbered_by(result)

  var indexes = List.filled(@taps.size, u32(0))
  for i, tap in reverse taps {
    invariant every k, own in @taps {
      if taps[i..].has(own) { is_first(taps[i..], indexes[k] - i, own.cell()) }
    }

    indexes[@index_of(tap)] = u32(i)
  }

  Numbers { indexes, taps: proof_only(taps) }
}

fn Layer.index_of(self, tap: Pixel) -> Int {
  claim if are_taps(@taps, @width, @height) and @taps.has(tap) {
    result < @taps.size and @taps[result] == tap
  }

  claim result >= 0

  @taps.partition_point(other => (other.x, other.y) < (tap.x, tap.y))
}

// Returns the runs of the rows `top..bottom` that are in the site, with `numbers` for their
// regions.
pub fn Layer.rows(self, top: Int, bottom: Int, site: Rows, numbers: Numbers) -> Rows {
  spec last = last_pass(@width, @height, numbers.taps)
  proved require @is_numbered_by(numbers)
  claim result.fills(site, top, bottom) and last.gives_rows(result)

  strip = @gather(top, bottom, numbers)
  var rows = Rows(top, bottom - top, strip.total)
  for i, fill in strip.fills {
    invariant rows.fills(site, top, top + i)
      and rows.unfinished().is_empty()
      and last.gives_rows(rows)

    (row, spans) = (strip.runs[i * strip.room..fill.next], site.row(top + i))
    if fill.end == @width {
      rows.add_cut_row(spans, row)
    } else {
      rows.add_cut_row(spans, @with_strays(row, top + i, numbers))
    }
  }

  rows
}

// The patches' runs in some rows. Each row has `room` for a run of every patch. The taps go from
// west to east, and so nearly always do their runs.
type Strip { room: Size, runs: List<Run>, fills: List<Fill>, total: Int = 0 }

// `next` is the row's next free place. `end` is where its runs have got to, or -1 once they've left
// a gap.
type Fill { next: u32, end: i16 }

inline fn Layer.gather(self, top: Int, bottom: Int, numbers: Numbers) -> Strip {
  spec last = last_pass(@width, @height, numbers.taps)
  proved require @is_numbered_by(numbers)
  claim result.fills.size == bottom - top and result.is_given_by(last, top, result.room)

  var nearby = List<Int>()
  for i, bounds in @bounds {
    if bounds.top < bottom and top < bounds.bottom { nearby.push(i) }
  }

  room = nearby.size
  var strip = Strip {
    room,
    runs: List.filled((bottom - top) * room, Run { from: 0, to: 0 }),
    fills: List.filled_by(bottom - top, row => Fill { next: u32(row * room), end: 0 }),
  }

  for done, i in nearby {
    (patch, region) = (@patches[i], numbers.indexes[i])
    proof patch_is_given(self, numbers, i)
    strip.add(top, patch, region, proof_only(last), proof_only(done))
  }

  strip
}

// Adds a patch's runs to a strip that begins with row `top`, and has `done` patches so far.
inline fn Strip.add(
  edit self,
  top: Int,
  patch: Patch,
  region: u32,
  pass: ProofOnly<Pass>,
  done: ProofOnly<Int>,
) {
  proved require 0 <= done < @room, @is_given_by(pass, top, done), gives_patch(pass, patch, region)
  claim @room == old @room and @fills.size == old @fills.size and @is_given_by(pass, top, done + 1)

  (first, last) = (max(top, patch.bounds.top), min(top + @fills.size, patch.bounds.bottom))
  if first >= last { return }
  (froms, tos) = patch.runs(first, last - first)
  edit runs = @runs[..]
  for k, edit fill in @fills[first - top..last - top] {
    if froms[k] >= tos[k] { continue }

    runs[fill.next] = Run { from: u16(froms[k]), to: u16(tos[k]), region }
    fill = Fill { next: fill.next + 1, end: if fill.end == froms[k] { tos[k] } else { -1 } }
  }

  @total += last - first
}

// Returns the patches' runs in row `y` along with its strays, from west to east.
fn Layer.with_strays(self, runs: [Run], y: Int, numbers: Numbers) -> List<Run> {
  spec last = last_pass(@width, @height, numbers.taps)
  proved require @is_numbered_by(numbers), every run in runs { last.gives_run(run, y) }
  claim every run in result { last.gives_run(run, y) }

  proof order_is_ignored(@corrected(1), last)
  strays =
    @strays_in(y).map(stray => Run { ..stray.run, region: numbers.indexes[stray.run.region] })
  prove every run in strays { last.gives_run(run, y) }
  (strays + runs.list()).sorted_by(run => run.from)
}

// The layer holds just what the plain flood does after its last pass.
pub spec fn Layer.is_flood_of(self, last: Pass) -> Bool {
  last.step == 1
    and last.is_correction
    and has_same_taps(@corrected(1), last)
    and @is_after(@corrected(1))
}

pub spec fn Layer.is_numbered_by(self, numbers: Numbers) -> Bool {
  @is_flood_of(last_pass(@width, @height, numbers.taps))
    and numbers.indexes.size == @taps.size
    and every i, tap in @taps { is_first(numbers.taps, numbers.indexes[i], tap.cell()) }
}
