// Rectangles of pixels, and a quick way to tell whether one overlaps any of many.

// The columns `left..right` of the rows `top..bottom`.
pub data Rect { left: Int, top: Int, right: Int, bottom: Int }

pub fn Rect.new(left: Int, top: Int, width: Int, height: Int) -> Rect {
  Rect { left, top, right: left + width, bottom: top + height }
}

pub fn Rect.grown(self, margin: Int) -> Rect {
  Rect {
    left: @left - margin,
    top: @top - margin,
    right: @right + margin,
    bottom: @bottom + margin,
  }
}

pub fn Rect.contains(self, inner: Rect) -> Bool {
  @left <= inner.left and inner.right <= @right and @top <= inner.top and inner.bottom <= @bottom
}

fn Rect.overlaps(self, other: Rect) -> Bool {
  @left < other.right and other.left < @right and @top < other.bottom and other.top < @bottom
}

// Each rectangle is filed under the square cell that has its top left corner, so that a search only
// looks at those nearby.
pub type RectSet {
  cell_side: CellSide,
  cells: Map<(Int, Int), List<Rect>> = Map(),
  widest: Int = 0,
  tallest: Int = 0,
}

pub type CellSide = Int where it >= 1

pub fn RectSet.new(cell_side: CellSide) -> RectSet { RectSet { cell_side } }

fn RectSet.cell_at(self, x: Int, y: Int) -> (Int, Int) {
  (x.floor_div(@cell_side), y.floor_div(@cell_side))
}

pub fn RectSet.add(edit self, rect: Rect) {
  claim @has(rect)
  claim every other: Rect {
    if (old self).has(other) { @has(other) }
  }

  @cells.get_or_insert(@cell_at(rect.left, rect.top), []).push_unique(rect)
  @widest = max(@widest, rect.right - rect.left)
  @tallest = max(@tallest, rect.bottom - rect.top)
}

pub fn RectSet.is_clear_of(self, area: Rect, except: Rect? = none) -> Bool {
  claim every rect: Rect {
    if result and @has(rect) and rect != except { are_apart(area, rect, 0) }
  }

  (first_column, first_row) = @cell_at(area.left - @widest, area.top - @tallest)
  (last_column, last_row) = @cell_at(area.right, area.bottom)
  for row in first_row..last_row + 1 {
    invariant @is_clear_before(area, except, first_column, row)

    for column in first_column..last_column + 1 {
      invariant @is_clear_before(area, except, column, row)

      cell = @cells.get((column, row)) else continue
      if cell.any(rect => rect.overlaps(area) and rect != except) { return false }
    }
  }

  true
}

// Anything that's in the way is filed under this cell or a later one, in reading order.
spec fn RectSet.is_clear_before(self, area: Rect, except: Rect?, column: Int, row: Int) -> Bool {
  every rect: Rect {
    if @has(rect) and rect != except and rect.overlaps(area) {
      (x, y) = @cell_at(rect.left, rect.top)
      y > row or (y == row and x >= column)
    }
  }
}

pub spec fn RectSet.has(self, rect: Rect) -> Bool {
  @cells.get(@cell_at(rect.left, rect.top)) is some(cell)
    and cell.has(rect)
    and rect.right - rect.left <= @widest
    and rect.bottom - rect.top <= @tallest
}

pub spec fn Rect.holds(self, x: Int, y: Int) -> Bool { @left <= x < @right and @top <= y < @bottom }

pub spec fn Rect.is_within(self, outer: Rect) -> Bool {
  outer.left <= @left and @right <= outer.right and outer.top <= @top and @bottom <= outer.bottom
}

// There are at least `gap` columns between them, or that many rows.
pub spec fn are_apart(a: Rect, b: Rect, gap: Int) -> Bool {
  max(b.left - a.right, a.left - b.right) >= gap or max(b.top - a.bottom, a.top - b.bottom) >= gap
}
