// Rectangles of pixels.

// The columns `left..right` of the rows `top..bottom`.
pub data Rect { left: Int, top: Int, right: Int, bottom: Int }

pub fn Rect.new(left: Int, top: Int, width: Int, height: Int) -> Rect {
  Rect { left, top, right: left + width, bottom: top + height }
}

pub spec fn Rect.is_within(self, outer: Rect) -> Bool {
  outer.left <= @left and @right <= outer.right and outer.top <= @top and @bottom <= outer.bottom
}

// There are at least `gap` columns between them, or that many rows.
pub spec fn are_apart(a: Rect, b: Rect, gap: Int) -> Bool {
  max(b.left - a.right, a.left - b.right) >= gap or max(b.top - a.bottom, a.top - b.bottom) >= gap
}
