// Decides where each tap's number goes on the map. Positions are in the grid's pixels.
import ./canvas { text_width }
import ./catchments { Catchments }
import ./font
import ./pixel { Pixel }
import ./rects { Rect, are_apart }

// The radius of a tap's dot, inside its white ring, and the width of a digit's strokes.
pub data Style { radius: Size, scale: Size }

pub fn Style.ring_radius(self) -> Size { @radius + @radius / 3 }

// A digit's white edge is no wider than the gap between digits, so it never covers the one before.
pub fn Style.edge(self) -> Size { (@scale + 1) / 2 }

fn Style.dot(self, tap: Pixel) -> Rect {
  radius = @ring_radius()
  Rect(tap.x - radius, tap.y - radius, 2 * radius + 1, 2 * radius + 1)
}

// `digits` is where the number is written, not counting its white edge.
pub data Label { number: Text, digits: Rect }

pub fn place(catchments: Catchments, style: Style, frame: Rect) -> List<Label> {
  // No number is cut off, overlaps a dot, or comes within a digit's width of another.
  claim are_legible(result, catchments.taps, style, frame)

  var labels = List<Label>()
  for i, tap in catchments.taps {
    if catchments.owners[i] != i { continue }
    number = "{i + 1}"
    (width, height) = (text_width(number, style.scale), font.height * style.scale)
    digits = Rect(tap.x - width / 2, tap.y + 2 * style.radius, width, height)
    labels.push(Label { number, digits })
  }

  labels
}

spec fn are_legible(labels: [Label], taps: [Pixel], style: Style, frame: Rect) -> Bool {
  every i, label in labels {
    label.digits.is_within(frame)
      and (every tap in taps { are_apart(label.digits, style.dot(tap), 0) })
      and every j in 0..i {
        are_apart(label.digits, labels[j].digits, font.width * style.scale)
      }
  }
}
