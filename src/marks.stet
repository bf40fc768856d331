// Marks each tap with a dot and its number. Those are drawn once, and then stamped on the map.
import ./canvas { Canvas, clear, first_line_ink, text_width }
import ./catchments { Catchments }
import ./font
import ./legend
import ./palette { Color }

// `digits` is empty if the numbers are left off.
pub type Marks { dot: Canvas, drop: Size, digits: List<Canvas>, scale: Size }
  claim @dot.has_no_ground() and every digit in @digits { digit.has_no_ground() }

// Marks shrink to suit an average catchment, and numbers are left off if they'd cover most of one.
pub fn Marks.new(catchments: Catchments, pen: Size) -> Marks {
  room = (catchments.site.pixels() / catchments.taps.size).isqrt()
  radius = min(3 * pen, room / 10)
  scale = min(pen, room / (2 * font.advance * "{catchments.taps.size}".size))
  middle = radius + radius / 3
  var dot = Canvas(2 * middle + 1, 2 * middle + 1, clear)
  legend.mark_tap(edit dot, middle, middle, radius)
  digits = List.filled_by(if scale > 0 { 10 } else { 0 }, digit => digit_stamp(digit, scale))
  Marks { dot, drop: 2 * radius, digits, scale }
}

// A digit's white edge is no wider than the gap between digits, so it never covers the one before.
fn edge(scale: Size) -> Size { (scale + 1) / 2 }

fn digit_stamp(digit: Int, scale: Size) -> Canvas {
  claim result.has_no_ground()

  spread = edge(scale)
  var stamp = Canvas(font.width * scale + 2 * spread, font.height * scale + 2 * spread, clear)
  stamp.text(spread, spread, "{digit}", scale, Color.white.ink(), spread)
  stamp.text(spread, spread, "{digit}", scale, Color.tap.ink())
  stamp
}

// The grid's corner is at `left` and `top`.
pub fn Marks.draw(self, edit canvas: Canvas, left: Size, top: Size, catchments: Catchments) {
  claim canvas.is_drawn_on(old canvas, first_line_ink)

  if @digits.first() is some(zero) {
    for i, tap in catchments.taps {
      digit_top = top + tap.y + @drop - edge(@scale)
      (first, last) = canvas.clip(digit_top, zero.height)
      if first >= last or catchments.owners[i] != i { continue }
      number = "{i + 1}"
      start = left + tap.x - text_width(number, @scale) / 2 - edge(@scale)
      for place, digit in number.bytes {
        canvas.stamp(start + place * font.advance * @scale, digit_top, @digits[digit - '0'])
      }
    }
  }

  // The dots come last, so that no number hides one.
  middle = @dot.width / 2
  for tap in catchments.taps {
    (first, last) = canvas.clip(top + tap.y - middle, @dot.height)
    if first < last {
      canvas.stamp(left + tap.x - middle, top + tap.y - middle, @dot)
    }
  }
}
