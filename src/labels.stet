// Decides where each tap's number goes on the map. Positions are in the grid's pixels.
import ./canvas { text_width }
import ./catchments { Catchments }
import ./font
import ./pixel { Pixel }
import ./rects { Rect, RectSet, are_apart }

// The radius of a tap's dot, inside its white ring, and the width of a digit's strokes.
pub data Style { radius: Size, scale: Size }

pub fn Style.ring_radius(self) -> Size { @radius + @radius / 3 }

// A digit's white edge is no wider than the gap between digits, so it never covers the one before.
pub fn Style.edge(self) -> Size { (@scale + 1) / 2 }

fn Style.dot(self, tap: Pixel) -> Rect {
  radius = @ring_radius()
  Rect(tap.x - radius, tap.y - radius, 2 * radius + 1, 2 * radius + 1)
}

// `digits` is where the number is written, not counting its white edge.
pub data Label { number: Text, digits: Rect }

// Gives each number, in the plan's order, the first of its places that's free. One that has none is
// left off, and so is that of a tap which shares an earlier one's pixel.
pub fn place(catchments: Catchments, style: Style, frame: Rect) -> List<Label> {
  require style.radius >= 1, style.scale >= 1

  // No number is cut off, overlaps a dot, or comes within a digit's width of another.
  claim are_legible(result, catchments.taps, style, frame)

  cell_side = 32 * style.scale  // About as long as the longest numbers.
  var dots = RectSet(cell_side), numbers = RectSet(cell_side), labels = List<Label>()
  for i, tap in catchments.taps {
    invariant every done in catchments.taps[..i] { dots.has(style.dot(done)) }

    dots.add(style.dot(tap))
  }

  for i, tap in catchments.taps {
    invariant are_legible(labels, catchments.taps, style, frame)
    invariant every label in labels { numbers.has(label.digits.grown(style.edge())) }

    if catchments.owners[i] != i { continue }
    number = "{i + 1}"
    for digits in style.places(tap, number) {
      // A place's digits are off its own dot, but a small dot may hide a little of their edge.
      edged = digits.grown(style.edge())
      if frame.contains(edged)
          and dots.is_clear_of(edged, except: style.dot(tap))
          and numbers.is_clear_of(edged.grown(font.width * style.scale)) {
        numbers.add(edged)
        labels.push(Label { number, digits })
        break
      }
    }
  }

  labels
}

// Below the tap's dot, above it, to its right and to its left.
fn Style.places(self, tap: Pixel, number: Str) -> [Rect; 4] {
  (width, height, offset) = (text_width(number, @scale), font.height * @scale, 2 * @radius)
  (left, top) = (tap.x - width / 2, tap.y - height / 2)
  [
    Rect(left, tap.y + offset, width, height),
    Rect(left, tap.y + 1 - offset - height, width, height),
    Rect(tap.x + offset, top, width, height),
    Rect(tap.x + 1 - offset - width, top, width, height),
  ]
}

spec fn are_legible(labels: [Label], taps: [Pixel], style: Style, frame: Rect) -> Bool {
  every i, label in labels {
    label.digits.is_within(frame)
      and (every tap in taps { are_apart(label.digits, style.dot(tap), 0) })
      and every j in 0..i {
        are_apart(label.digits, labels[j].digits, font.width * style.scale)
      }
  }
}
