// Assigns pixels to taps by jump flooding, with a cell for each pixel. Most plans use layers.stet,
// which only comes here for the pixels that its runs leave open.
//
// In a pass, each pixel looks at its own tap and at those of the eight pixels that are one step
// away, and keeps the nearest. Of two that are equally near it keeps the one farther north, and
// then the one farther west. So the order in which it looks makes no difference.
import ./pixel { Coordinate, Pixel, Side, max_side }

// A tap's position, with y in the high half and x in the low one. The grid holds these in place of
// tap numbers, so that a distance needs no lookup, and the smaller of two cells wins a tie.
pub type Cell = u32

// This position is farther from every pixel than any tap is, so it needs no test of its own.
pub const no_tap: Cell = 0x7fff_7fff

const rows_per_job = 16

pub fn cell_of(tap: Pixel) -> Cell { u32(tap.y * 65_536 + tap.x) }

pub fn tap_of(cell: Cell) -> Pixel { Pixel { x: cell & 0xffff, y: cell >> 16 } }

// The steps halve down to 1. Two more passes then correct most of the pixels that those got wrong.
pub const correction_steps: List<Side> = [2, 1]

fn steps_for(width: Side, height: Side) -> List<Side> {
  var steps = List<Side>(), step = max_side
  while step >= 1 {
    if step < max(width, height) { steps.push(step) }
    step /= 2
  }

  steps + correction_steps
}

// Returns each pixel's index in `taps`, row by row. If several taps are on one pixel, the first
// stands for them all.
pub fn nearest_taps(width: Side, height: Side, taps: [Pixel]) -> List<u32> {
  require not taps.is_empty(), taps.all(tap => tap.x < width and tap.y < height)

  var cells = List.filled(width * height, no_tap), next = List.filled(width * height, no_tap)
  for tap in taps { cells[tap.y * width + tap.x] = cell_of(tap) }

  for step in steps_for(width, height) {
    jump(cells, width, step, edit next)
    swap(edit cells, edit next)
  }

  number_cells(edit cells, width, taps)
  cells
}

// Runs one pass. A neighbor beyond the grid's edge is replaced by one in the pixel's own row or
// column, which is a candidate anyway.
fn jump(cells: [Cell], width: Side, step: Side, edit next: [Cell]) {
  height = cells.size / width
  next.parallel_chunks(rows_per_job * width, (start, edit band) => {
    for at in 0..band.size by width {
      y = (start + at) / width
      above = if y >= step { y - step } else { y }
      below = if y + step < height { y + step } else { y }
      rows = Rows {
        above: cells[above * width..][..width],
        own: cells[y * width..][..width],
        below: cells[below * width..][..width],
      }

      jump_row(rows, y, step, edit band[at..at + width])
    }
  })
}

// The three rows that one row's candidates come from.
type Rows { above: [Cell], own: [Cell], below: [Cell] }

// Cuts the row where its neighbors to the west begin and where those to the east end, so that the
// vector loop has no edges to test for.
fn jump_row(rows: Rows, y: Coordinate, step: Side, edit out: [Cell]) {
  west_begins = min(step, out.size)
  east_ends = max(out.size - step, 0)
  cuts = [0, min(west_begins, east_ends), max(west_begins, east_ends), out.size]
  for part in 0..3 {
    (from, to) = (cuts[part], cuts[part + 1])
    if from == to { continue }
    west = if from >= west_begins { from - step } else { from }
    east = if from < east_ends { from + step } else { from }
    jump_stretch(rows, Pixel { x: from, y }, west, from, east, edit out[from..to])
  }
}

// Runs a pass over the pixels of one row from `first` on. `window` has the three rows that their
// candidates come from, each with `step` more cells at both ends.
pub fn jump_window(window: [Cell], first: Pixel, step: Side) -> List<Cell> {
  size = window.size / 3
  rows = Rows {
    above: window.chunk(0, size),
    own: window.chunk(1, size),
    below: window.chunk(2, size),
  }

  var out = List.filled(size - 2 * step, no_tap)
  jump_stretch(rows, first, 0, step, 2 * step, edit out)
  out
}

// The vector loop, with a pixel in each lane. `out` begins at the pixel `first`, which is at
// `middle` in the rows, and whose neighbors are at `west` and `east`.
simd fn jump_stretch(
  rows: Rows,
  first: Pixel,
  west: Size,
  middle: Size,
  east: Size,
  edit out: [Cell],
) {
  require first.x + out.size <= max_side

  n = out.size
  (nw, north, ne) = (rows.above[west..][..n], rows.above[middle..][..n], rows.above[east..][..n])
  (w, own, e) = (rows.own[west..][..n], rows.own[middle..][..n], rows.own[east..][..n])
  (sw, south, se) = (rows.below[west..][..n], rows.below[middle..][..n], rows.below[east..][..n])
  y = i32(first.y)
  for i in 0..n {
    x = i32(first.x + i)
    top = nearest_of_three(nw[i], north[i], ne[i], x, y)
    level = nearest_of_three(w[i], own[i], e[i], x, y)
    bottom = nearest_of_three(sw[i], south[i], se[i], x, y)
    out[i] = nearer(nearer(top, level), bottom).cell
  }
}

type Candidate { cell: Cell, squared_distance: i32 }

// Nothing wraps here: each difference is under 2^15, so the sum of their squares is under 2^31.
// The wrapping operators only keep overflow tests out of the vector loop.
inline fn candidate(cell: Cell, x: i32, y: i32) -> Candidate {
  dx = i32(cell & 0xffff) -% x
  dy = i32(cell >> 16) -% y
  Candidate { cell, squared_distance: dx *% dx +% dy *% dy }
}

inline fn nearer(a: Candidate, b: Candidate) -> Candidate {
  wins_tie = (b.squared_distance == a.squared_distance) & (b.cell < a.cell)
  Candidate {
    cell: if (b.squared_distance < a.squared_distance) | wins_tie { b.cell } else { a.cell },
    squared_distance: min(a.squared_distance, b.squared_distance),
  }
}

inline fn nearest_of_three(a: Cell, b: Cell, c: Cell, x: i32, y: i32) -> Candidate {
  nearer(nearer(candidate(a, x, y), candidate(b, x, y)), candidate(c, x, y))
}

// Replaces each cell by its tap's index, with one lookup for each run of equal cells.
fn number_cells(edit cells: [Cell], width: Side, taps: [Pixel]) {
  var indexes = Map<Cell, u32>()
  for index, tap in reverse taps { indexes[cell_of(tap)] = u32(index) }

  cells.parallel_chunks(rows_per_job * width, (_, edit band) => {
    var previous = band[0], index = index_of(indexes, previous)
    for edit cell in band {
      if cell != previous { (previous, index) = (cell, index_of(indexes, cell)) }
      cell = index
    }
  })
}

fn index_of(indexes: Map<Cell, u32>, cell: Cell) -> u32 {
  indexes.get(cell) else panic("the halving steps reach every pixel")
}
