// Assigns pixels to taps by jump flooding, with a cell for each pixel. Most plans use layers.stet,
// which only comes here for the pixels that its runs leave open.
//
// In a pass, each pixel looks at its own tap and at those of the eight pixels that are one step
// away, and keeps the nearest. Of two that are equally near it keeps the one farther north, and
// then the one farther west. So the order in which it looks makes no difference.
import parallel
import ./jumping { Pass, distance, is_cell, is_first, last_pass, nearest, one_pass, rank }
import ./pixel { Coordinate, Pixel, Side, beyond_any_grid, max_side }

// A tap's position, with y in the high half and x in the low one. The grid holds these in place of
// tap numbers, so that a distance needs no lookup, and the smaller of two cells wins a tie.
pub type Cell = u32

// This position is farther from every pixel than any tap is, so it needs no test of its own.
pub const no_tap: Cell = 0x7fff_7fff

const rows_per_job = 16

pub fn cell_of(tap: Pixel) -> Cell { u32(tap.y * 65_536 + tap.x) }

pub fn tap_of(cell: Cell) -> Pixel { Pixel { x: cell & 0xffff, y: cell >> 16 } }

// The steps halve down to 1. Two more passes then correct most of the pixels that those got wrong.
pub const correction_steps: List<Side> = [2, 1]

fn steps_for(width: Side, height: Side) -> List<Side> {
  claim result.size >= 2 and result[result.size - 2] == 2 and result[result.size - 1] == 1
  claim halve_down_to(result[..result.size - 2], 1, max(width, height))

  var steps = List<Side>(), step = max_side
  while step >= 1 {
    invariant (step == 0 or is_power_of_two(step))
      and halve_down_to(steps, max(2 * step, 1), max(width, height))

    if step < max(width, height) { steps.push(step) }
    step /= 2
  }

  steps + correction_steps
}

// Returns each pixel's index in `taps`, row by row. If several taps are on one pixel, the first
// stands for them all.
pub fn nearest_taps(width: Side, height: Side, taps: [Pixel]) -> List<u32> {
  require not taps.is_empty(), taps.all(tap => tap.x < width and tap.y < height)
  claim result.size == width * height
  claim every y in 0..height {
    every x in 0..width {
      last_pass(width, height, taps).gives(x, y, result[y * width + x])
    }
  }

  var cells = seeds(width, height, taps), next = List.filled(width * height, no_tap)
  steps = steps_for(width, height)
  for i, step in steps {
    invariant is_grid_of(
      cells,
      if i < steps.size {
        pass_of(width, height, taps, steps, i).previous()
      } else {
        last_pass(width, height, taps)
      },
    )

    jump(cells, width, step, edit next, proof_only(pass_of(width, height, taps, steps, i)))
    swap(edit cells, edit next)
  }

  number_cells(edit cells, width, taps)
  cells
}

fn seeds(width: Side, height: Side, taps: [Pixel]) -> List<Cell> {
  require taps.all(tap => tap.x < width and tap.y < height)
  claim every step in max(width, height)..2 * max_side + 1 {
    is_grid_of(result, Pass { width, height, taps, step })
  }

  var cells = List.filled(width * height, no_tap)
  for i, tap in taps {
    invariant every y in 0..height {
      every x in 0..width {
        cells[y * width + x]
          == if taps[..i].any(each => each.x == x and each.y == y) {
            y * 65_536 + x
          } else {
            no_tap
          }
      }
    }

    cells[tap.y * width + tap.x] = cell_of(tap)
  }

  cells
}

// Runs one pass. A neighbor beyond the grid's edge is replaced by one in the pixel's own row or
// column, which is a candidate anyway.
fn jump(cells: [Cell], width: Side, step: Side, edit next: [Cell], pass: ProofOnly<Pass>) {
  proved require pass.width == width and pass.step == step and 0 <= pass.height <= max_side
  proved require is_grid_of(cells, pass.previous()), next.size == cells.size
  claim is_grid_of(next, pass)

  height = cells.size / width
  prove height == pass.height
  parallel.each_index(height, y => {
    invariant every row in 0..y {
      every x in 0..width { next[row * width + x] == pass.at(x, row) }
    }

    above = if y >= step { y - step } else { y }
    below = if y + step < height { y + step } else { y }
    rows = CandidateRows {
      above: cells.chunk(above, width),
      own: cells.chunk(y, width),
      below: cells.chunk(below, width),
    }

    jump_row(rows, y, step, edit next.chunk(y, width), pass)
  })
}

// The three rows that one row's candidates come from.
type CandidateRows { above: [Cell], own: [Cell], below: [Cell] }

// Cuts the row where its neighbors to the west begin and where those to the east end, so that the
// vector loop has no edges to test for.
fn jump_row(
  rows: CandidateRows,
  y: Coordinate,
  step: Side,
  edit out: [Cell],
  pass: ProofOnly<Pass>,
) {
  proved require out.size == pass.width, pass.step == step, y < pass.height, pass.width <= max_side
  proved require is_row_of(rows.own, pass.previous(), y)
  proved require is_row_of(rows.above, pass.previous(), if y >= step { y - step } else { y })
  proved require is_row_of(
    rows.below,
    pass.previous(),
    if y + step < pass.height { y + step } else { y },
  )
  claim is_row_of(out, pass, y)

  west_begins = min(step, out.size)
  east_ends = max(out.size - step, 0)
  cuts = [0, min(west_begins, east_ends), max(west_begins, east_ends), out.size]
  for part in 0..3 {
    (from, to) = (cuts[part], cuts[part + 1])
    if from == to { continue }
    west = if from >= west_begins { from - step } else { from }
    east = if from < east_ends { from + step } else { from }
    jump_stretch(rows, Pixel { x: from, y }, west, from, east, edit out[from..to])
    prove every x in from..to { out[x] == pass.at(x, y) } by {
      prove out[x] == rows.nearest_at(west + x - from, x, east + x - from, x, y)
      edges_change_nothing(
        pass,
        x,
        y,
        west + x - from,
        east + x - from,
        if y >= step { y - step } else { y },
        if y + step < pass.height { y + step } else { y },
      )
    }
  }
}

// Runs a pass over the pixels of one row from `first` on. `window` has the three rows that their
// candidates come from, each with `step` more cells at both ends.
pub fn jump_window(window: [Cell], first: Pixel, step: Side) -> List<Cell> {
  proved require every cell in window { is_cell(cell) }
  spec third = window.size / 3
  claim result.size == third - 2 * step
  claim every i in 0..result.size {
    result[i] == nearest(
      nearest(window[i], window[i + step], window[i + 2 * step], first.x + i, first.y),
      nearest(
        window[third + i],
        window[third + i + step],
        window[third + i + 2 * step],
        first.x + i,
        first.y,
      ),
      nearest(
        window[2 * third + i],
        window[2 * third + i + step],
        window[2 * third + i + 2 * step],
        first.x + i,
        first.y,
      ),
      first.x + i,
      first.y,
    )
  }

  size = window.size / 3
  rows = CandidateRows {
    above: window.chunk(0, size),
    own: window.chunk(1, size),
    below: window.chunk(2, size),
  }

  var out = List.filled(size - 2 * step, no_tap)
  jump_stretch(rows, first, 0, step, 2 * step, edit out)
  out
}

// The vector loop, with a pixel in each lane. `out` begins at the pixel `first`, which is at
// `middle` in the rows, and whose neighbors are at `west` and `east`.
simd fn jump_stretch(
  rows: CandidateRows,
  first: Pixel,
  west: Size,
  middle: Size,
  east: Size,
  edit out: [Cell],
) {
  require first.x + out.size <= max_side
  proved require rows.are_cells()
  claim max(max(west, middle), east) + out.size <= rows.size()
  claim every i in 0..out.size {
    out[i] == rows.nearest_at(west + i, middle + i, east + i, first.x + i, first.y)
  }

  n = out.size
  (nw, north, ne) = (rows.above[west..][..n], rows.above[middle..][..n], rows.above[east..][..n])
  (w, own, e) = (rows.own[west..][..n], rows.own[middle..][..n], rows.own[east..][..n])
  (sw, south, se) = (rows.below[west..][..n], rows.below[middle..][..n], rows.below[east..][..n])
  y = i32(first.y)
  for i in 0..n {
    invariant every j in 0..i {
      out[j] == rows.nearest_at(west + j, middle + j, east + j, first.x + j, first.y)
    }

    x = i32(first.x + i)
    top = nearest_of_three(nw[i], north[i], ne[i], x, y)
    level = nearest_of_three(w[i], own[i], e[i], x, y)
    bottom = nearest_of_three(sw[i], south[i], se[i], x, y)
    out[i] = nearest_of(top, level, bottom, proof_only(x), proof_only(y)).cell
  }
}

type Candidate { cell: Cell, squared_distance: i32 }

// Nothing wraps here: each difference is under 2^15, so the sum of their squares is under 2^31.
// The wrapping operators only keep overflow tests out of the vector loop.
inline fn candidate(cell: Cell, x: i32, y: i32) -> Candidate {
  claim result.cell == cell
  claim if is_cell(cell) and 0 <= x < max_side and 0 <= y < max_side { result.is_for(x, y) }

  dx = i32(cell & 0xffff) -% x
  dy = i32(cell >> 16) -% y
  Candidate { cell, squared_distance: dx *% dx +% dy *% dy }
}

inline fn nearer(a: Candidate, b: Candidate) -> Candidate {
  wins_tie = (b.squared_distance == a.squared_distance) & (b.cell < a.cell)
  Candidate {
    cell: if (b.squared_distance < a.squared_distance) | wins_tie { b.cell } else { a.cell },
    squared_distance: min(a.squared_distance, b.squared_distance),
  }
}

inline fn nearest_of_three(a: Cell, b: Cell, c: Cell, x: i32, y: i32) -> Candidate {
  proved require is_cell(a), is_cell(b), is_cell(c), 0 <= x < max_side, 0 <= y < max_side
  claim result.is_for(x, y) and result.cell == nearest(a, b, c, x, y)

  nearest_of(
    candidate(a, x, y),
    candidate(b, x, y),
    candidate(c, x, y),
    proof_only(x),
    proof_only(y),
  )
}

inline fn nearest_of(
  a: Candidate,
  b: Candidate,
  c: Candidate,
  x: ProofOnly<i32>,
  y: ProofOnly<i32>,
) -> Candidate {
  proved require a.is_for(x, y), b.is_for(x, y), c.is_for(x, y)
  claim result.is_for(x, y) and result.cell == nearest(a.cell, b.cell, c.cell, x, y)

  nearer(nearer(a, b), c)
}

// Replaces each cell by its tap's index, with one lookup for each run of equal cells.
fn number_cells(edit cells: [Cell], width: Side, taps: [Pixel]) {
  claim every i in 0..cells.size { is_first(taps, cells[i], (old cells)[i]) }

  var indexes = Map<Cell, u32>()
  for index, tap in reverse taps {
    invariant every cell, first in indexes { is_first(taps[index..], first - index, cell) }

    indexes[cell_of(tap)] = u32(index)
  }

  cells.parallel_chunks(rows_per_job * width, (start, edit band) => {
    invariant every i in 0..cells.size {
      if i < start { is_first(taps, cells[i], (old cells)[i]) } else { cells[i] == (old cells)[i] }
    }

    number_band(edit band, indexes)
  })
}

inline fn number_band(edit band: [Cell], indexes: Map<Cell, u32>) {
  claim every i in 0..band.size { indexes.get((old band)[i]) == band[i] }

  var previous = band[0], index = index_of(indexes, previous)
  for edit cell in band {
    invariant indexes.get(previous) == index

    if cell != previous { (previous, index) = (cell, index_of(indexes, cell)) }
    cell = index
  }
}

fn index_of(indexes: Map<Cell, u32>, cell: Cell) -> u32 {
  indexes.get(cell) else panic("the halving steps reach every pixel")
}

spec fn is_power_of_two(n: Int) -> Bool {
  n == 1 or (n > 1 and n % 2 == 0 and is_power_of_two(n / 2))
}

// Each step is half of the one before, and the first is the longest that's under `side`.
spec fn halve_down_to(steps: [Side], last: Int, side: Int) -> Bool {
  if steps.is_empty() { return last >= side }
  2 * steps[0] >= side
    and steps[steps.size - 1] == last
    and every i in 1..steps.size { steps[i - 1] == 2 * steps[i] }
}

spec fn pass_of(width: Int, height: Int, taps: [Pixel], steps: [Side], i: Int) -> Pass {
  Pass { width, height, taps, step: steps.get(i) else 0, is_correction: i >= steps.size - 2 }
}

spec fn is_grid_of(cells: [Cell], pass: Pass) -> Bool {
  cells.size == pass.width * pass.height and every y in 0..pass.height {
    every x in 0..pass.width { cells[y * pass.width + x] == pass.at(x, y) }
  }
}

spec fn is_row_of(cells: [Cell], pass: Pass, y: Int) -> Bool {
  cells.size == pass.width and every x in 0..cells.size { cells[x] == pass.at(x, y) }
}

spec fn CandidateRows.size(self) -> Int { min(min(@above.size, @own.size), @below.size) }

spec fn CandidateRows.are_cells(self) -> Bool {
  (every cell in @above { is_cell(cell) })
    and (every cell in @own { is_cell(cell) })
    and every cell in @below { is_cell(cell) }
}

// The nearest to (x, y) of the cells in three columns.
spec fn CandidateRows.nearest_at(self, west: Int, middle: Int, east: Int, x: Int, y: Int) -> Int {
  require 0 <= min(min(west, middle), east), max(max(west, middle), east) < @size()

  nearest(
    nearest(@above[west], @above[middle], @above[east], x, y),
    nearest(@own[west], @own[middle], @own[east], x, y),
    nearest(@below[west], @below[middle], @below[east], x, y),
    x,
    y,
  )
}

// An empty cell's distance is more than any tap's.
spec fn Candidate.is_for(self, x: Int, y: Int) -> Bool {
  if @cell == no_tap {
    return @squared_distance == distance(no_tap, x, y) and @squared_distance >= beyond_any_grid
  }

  is_cell(@cell)
    and @squared_distance == distance(@cell, x, y)
    and @squared_distance < beyond_any_grid
    and rank(@cell, x, y) == @squared_distance * (1 << 32) + @cell
}

proof fn edges_change_nothing(
  pass: Pass,
  x: Int,
  y: Int,
  west: Int,
  east: Int,
  north: Int,
  south: Int,
) {
  spec before = pass.previous()

  require pass.has_pixel(x, y), pass.step > 0
  require west == x - pass.step or (west == x and x < pass.step)
  require east == x + pass.step or (east == x and x + pass.step >= pass.width)
  require north == y - pass.step or (north == y and y < pass.step)
  require south == y + pass.step or (south == y and y + pass.step >= pass.height)

  claim pass.at(x, y) == nearest(
    nearest(before.at(west, north), before.at(x, north), before.at(east, north), x, y),
    nearest(before.at(west, y), before.at(x, y), before.at(east, y), x, y),
    nearest(before.at(west, south), before.at(x, south), before.at(east, south), x, y),
    x,
    y,
  )

  one_pass(pass, x, y)
}
