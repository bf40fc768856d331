// The plain, pixel-by-pixel jump flood, which both of the real ones are proved to match. Nothing
// here is built into the program.
import ./flood { Cell, no_tap }
import ./pixel { Pixel, Side, max_side }
import ./runs { Rows, Run, covers, region_at }

// The grid just after a pass. The steps halve down to 1, and then two correction passes have steps
// of 2 and 1.
pub spec data Pass {
  width: Int,
  height: Int,
  taps: List<Pixel>,
  step: Int,
  is_correction: Bool = false,
}

pub spec fn last_pass(width: Int, height: Int, taps: [Pixel]) -> Pass {
  Pass { width, height, taps, step: 1, is_correction: true }
}

pub spec fn Pass.previous(self) -> Pass {
  if not @is_correction { return Pass { ..self, step: 2 * @step } }
  if @step == 1 { Pass { ..self, step: 2 } } else { Pass { ..self, step: 1, is_correction: false } }
}

// A step this long sees no other pixel, so the taps haven't spread yet.
pub spec fn Pass.is_start(self) -> Bool {
  not @is_correction and not (0 < @step < max(@width, @height))
}

pub spec fn Pass.has_pixel(self, x: Int, y: Int) -> Bool {
  0 <= x < min(@width, max_side) and 0 <= y < min(@height, max_side)
}

// The tap that a pixel holds. It's the nearest of those that it and its eight neighbors held.
pub spec fn Pass.at(self, x: Int, y: Int) -> Int {
  opaque

  decreases (
    if not @is_correction { 0 } else if @step == 1 { 2 } else { 1 },
    max(max(@width, @height) - @step, 0),
  )
  claim is_cell(result) and (@has_pixel(x, y) or result == no_tap)
  claim result == no_tap
    or (@has_pixel(result % 65_536, result / 65_536) and any tap in @taps { tap.cell() == result })

  if not @has_pixel(x, y) { return no_tap }
  if @is_start() {
    return if @has_tap(x, y) { cell_at(x, y) } else { no_tap }
  }

  before = @previous()
  (west, east, north, south) = (x - @step, x + @step, y - @step, y + @step)
  nearest(
    nearest(before.at(west, north), before.at(x, north), before.at(east, north), x, y),
    nearest(before.at(west, y), before.at(x, y), before.at(east, y), x, y),
    nearest(before.at(west, south), before.at(x, south), before.at(east, south), x, y),
    x,
    y,
  )
}

pub spec fn Pass.has_tap(self, x: Int, y: Int) -> Bool {
  any tap in @taps { tap.x == x and tap.y == y }
}

// A pixel's tap has this index. If several taps are on one pixel, the first stands for them all.
pub spec fn Pass.gives(self, x: Int, y: Int, index: Int) -> Bool {
  is_first(@taps, index, @at(x, y))
}

pub spec fn Pass.gives_run(self, run: Run, y: Int) -> Bool {
  every x in Int(run.from)..run.to { @gives(x, y, run.region) }
}

// Each pixel of these rows has the index of its tap for its region.
pub spec fn Pass.gives_rows(self, rows: Rows) -> Bool {
  every y in Int(rows.top)..rows.bottom() { @gives_row(rows.row(y), y) }
}

pub spec fn Pass.gives_row(self, runs: [Run], y: Int) -> Bool {
  every x: Int {
    if covers(runs, x) { @gives(x, y, region_at(runs, x)) }
  }
}

pub spec fn is_first(taps: [Pixel], index: Int, cell: Int) -> Bool {
  0 <= index < taps.size
    and taps[index].cell() == cell
    and every i in 0..index { taps[i].cell() != cell }
}

pub spec fn nearest(a: Int, b: Int, c: Int, x: Int, y: Int) -> Int {
  opaque

  claim result == a or result == b or result == c
  claim rank(result, x, y) == min(min(rank(a, x, y), rank(b, x, y)), rank(c, x, y))

  better = if rank(b, x, y) < rank(a, x, y) { b } else { a }
  if rank(c, x, y) < rank(better, x, y) { c } else { better }
}

// A pixel prefers the tap of the lowest rank: the nearest, then the one farthest north, and then
// the one farthest west. Any tap is better than none.
pub spec fn rank(cell: Int, x: Int, y: Int) -> Int {
  opaque

  claim if is_cell(cell) { result % (1 << 32) == cell }
  claim if is_cell(cell) and 0 <= x < max_side and 0 <= y < max_side { result <= no_rank }
  claim if cell == no_tap { result == no_rank }

  if cell == no_tap { no_rank } else { distance(cell, x, y) * (1 << 32) + cell }
}

const no_rank = (1 << 62) + Int(no_tap)

// Distances are squared.
pub spec fn distance(cell: Int, x: Int, y: Int) -> Int {
  opaque

  claim result >= 0
  claim if is_tap(cell) and 0 <= x < max_side and 0 <= y < max_side {
    result <= 2 * 16_383 * 16_383
  }

  (dx, dy) = (cell % 65_536 - x, cell / 65_536 - y)
  dx * dx + dy * dy
}

pub spec fn cell_at(x: Int, y: Int) -> Int { y * 65_536 + x }

pub spec fn is_tap(cell: Int) -> Bool {
  cell >= 0 and cell % 65_536 < max_side and cell / 65_536 < max_side
}

pub spec fn is_cell(cell: Int) -> Bool { cell == no_tap or is_tap(cell) }

// `at`, a step at a time. This holds of a step that's too long to see anything as well.
pub proof fn one_pass(pass: Pass, x: Int, y: Int) {
  require pass.has_pixel(x, y), pass.step > 0

  spec before = pass.previous()
  spec step = pass.step
  claim pass.at(x, y) == nearest(
    nearest(
      before.at(x - step, y - step),
      before.at(x, y - step),
      before.at(x + step, y - step),
      x,
      y,
    ),
    nearest(before.at(x - step, y), before.at(x, y), before.at(x + step, y), x, y),
    nearest(
      before.at(x - step, y + step),
      before.at(x, y + step),
      before.at(x + step, y + step),
      x,
      y,
    ),
    x,
    y,
  ) by {
    unfold pass.at(x, y)
  }
}
