// Marks each tap with a dot and its number. Those are drawn once, and then stamped on the map.
import ./canvas { Canvas, clear, first_line_ink }
import ./catchments { Catchments }
import ./font
import ./labels { Label, Style }
import ./legend
import ./palette { Color }
import ./rects { Rect }

// `digits` and `labels` are empty if the numbers are left off.
pub type Marks {
  dot: Canvas,
  new_dot: Canvas,
  digits: List<Canvas>,
  labels: List<Label>,
  style: Style,
}
  claim @dot.has_no_ground() and @new_dot.has_no_ground()
  claim every digit in @digits { digit.has_no_ground() }

// Marks shrink to suit an average catchment, and numbers are left off if they'd cover most of one.
// Numbers stay within `frame`, which is measured from the grid's corner.
pub fn Marks.new(catchments: Catchments, pen: Size, frame: Rect) -> Marks {
  room = (catchments.site.pixels() / catchments.taps.size).isqrt()
  radius = min(3 * pen, room / 10)
  scale = min(pen, room / (2 * font.advance * "{catchments.taps.size}".size))
  style = Style { radius, scale }
  (dot, new_dot) = (dot_stamp(:tap, style), dot_stamp(:new_tap, style))
  if scale == 0 { return Marks { dot, new_dot, digits: [], labels: [], style } }

  digits = List.filled_by(10, digit => digit_stamp(digit, style))
  Marks { dot, new_dot, digits, labels: labels.place(catchments, style, frame), style }
}

fn dot_stamp(color: Color, style: Style) -> Canvas {
  proved require color.ink() >= first_line_ink
  claim result.has_no_ground()

  middle = style.ring_radius()
  var stamp = Canvas(2 * middle + 1, 2 * middle + 1, clear)
  legend.mark_tap(edit stamp, middle, middle, style.radius, color)
  stamp
}

fn digit_stamp(digit: Int, style: Style) -> Canvas {
  claim result.has_no_ground()

  (scale, spread) = (style.scale, style.edge())
  var stamp = Canvas(font.width * scale + 2 * spread, font.height * scale + 2 * spread, clear)
  stamp.text(spread, spread, "{digit}", scale, Color.white.ink(), spread)
  stamp.text(spread, spread, "{digit}", scale, Color.tap.ink())
  stamp
}

// The grid's corner is at `left` and `top`. The last `new_taps` of the taps are new.
pub fn Marks.draw(
  self,
  edit canvas: Canvas,
  left: Size,
  top: Size,
  catchments: Catchments,
  new_taps: Size = 0,
) {
  claim canvas.is_drawn_on(old canvas, first_line_ink)

  (scale, edge) = (@style.scale, @style.edge())
  for label in @labels {
    (start, digit_top) = (left + label.digits.left - edge, top + label.digits.top - edge)
    (first, last) = canvas.clip(digit_top, @digits[0].height)
    if first >= last { continue }
    for place, digit in label.number.bytes {
      canvas.stamp(start + place * font.advance * scale, digit_top, @digits[digit - '0'])
    }
  }

  // The dots come last, so that a number's white edge never cuts into its own.
  middle = @dot.width / 2
  for i, tap in catchments.taps {
    (first, last) = canvas.clip(top + tap.y - middle, @dot.height)
    if first < last {
      dot = if i < catchments.taps.size - new_taps { @dot } else { @new_dot }
      canvas.stamp(left + tap.x - middle, top + tap.y - middle, dot)
    }
  }
}
