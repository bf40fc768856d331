// Draws a line wherever two pixels that touch are in different regions.
import ./canvas { Canvas, Ink }
import ./runs { Run }

// The part of a row that comes before the column `end`, and after the previous part.
type Part { end: u32, region: u32 }

// The region of a pixel that's in no run, or beyond the grid.
const outside = u32.max_value()

// Cuts a whole row into parts, of which the last two have no end.
inline fn cut(runs: [Run], edit parts: List<Part>) {
  parts.grow_to(2 * runs.size + 2, Part { end: 0, region: outside })
  var count = 0, end = u32.max_value()
  for run in runs {
    parts[count] = Part { end: run.from, region: outside }
    count += Int(run.from != end)
    end = run.to
    parts[count] = Part { end, region: run.region }
    count += 1
  }

  parts[count..count + 2].fill(Part { end: u32.max_value(), region: outside })
}

// Visits ranges that cover the pixels whose region differs from the one above or the one to the
// west.
inline fn each_edge(above: [Part], here: [Part], visit: fn(u32, u32)) {
  var i = 0, j = 0, x: u32 = 0
  loop {
    (upper, lower) = (above[i], here[j])
    (near, far) = (min(upper.end, lower.end), max(upper.end, lower.end))
    if near == u32.max_value() { return }

    // Usually both rows go from the same region into the same next one, a little apart.
    (next_upper, next_lower) = (above[i + 1], here[j + 1])
    is_same_border = (upper.region == lower.region) & (next_upper.region == next_lower.region)
    if is_same_border & (far < min(next_upper.end, next_lower.end)) {
      visit(near, max(upper.end, lower.end + 1))
      (i, j, x) = (i + 1, j + 1, far)
      continue
    }

    (from, to) =
      (if upper.region != lower.region { x } else { near }, near + u32(lower.end == near))
    if from < to { visit(from, to) }
    (i, j, x) = (i + Int(upper.end == near), j + Int(lower.end == near), near)
  }
}

// Each pixel of an edge gets a square of this ink and width. The grid's corner is at `left` and
// `top` in the picture.
pub data Pen { ink: Ink, width: Size, left: Size, top: Size }

// Returns the rows of the grid whose edges show on the canvas.
pub fn Pen.rows(self, canvas: Canvas) -> (Int, Int) {
  first = canvas.top - @top + @width / 2
  (first - @width + 1, first + canvas.height)
}

pub type Tracer { pub readonly pen: Pen, above: List<Part> = [], here: List<Part> = [] }

// Begins below a row that has these runs.
pub fn Tracer.new(pen: Pen, above: [Run]) -> Tracer {
  claim result.pen == pen

  var tracer = Tracer { pen }
  cut(above, edit tracer.above)
  tracer
}

const lanes = 16

// Draws the edges of the next row, which is `y`.
pub simd fn Tracer.trace(edit self, edit canvas: Canvas, y: Int, runs: [Run]) {
  claim @pen == old @pen and canvas.is_drawn_on(old canvas, @pen.ink)

  cut(runs, edit @here)
  (pen, stride) = (@pen, canvas.width)
  (first, last) = canvas.clip(pen.top + y - pen.width / 2, pen.width)
  (corner, end) = (first * stride + pen.left - pen.width / 2, last * stride)
  edit pixels = canvas.pixels[..]
  each_edge(@above, @here, (from, to) => {
    size = Int(to - from) - 1 + pen.width
    for x in 0..size by lanes {
      count = u8(min(size - x, lanes))
      for at in corner + from + x..end by stride {
        edit inks = pixels[at..at + lanes]
        for k in 0..lanes {
          inks[k] = if u8(k) < count { pen.ink } else { inks[k] }
        }
      }
    }
  })

  swap(edit @above, edit @here)
}
