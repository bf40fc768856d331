// The plain way to draw the map, for tests to compare with.
import ./canvas { Canvas, text_width }
import ./catchments { Catchments }
import ./font
import ./legend
import ./palette { Color }

pub data Layout { left: Size, top: Size, pen: Size }

pub fn mark_taps(edit canvas: Canvas, layout: Layout, catchments: Catchments) {
  room = (catchments.site.pixels() / catchments.taps.size).isqrt()
  radius = min(3 * layout.pen, room / 10)
  scale = min(layout.pen, room / (2 * font.advance * "{catchments.taps.size}".size))
  if scale > 0 {
    number_taps(edit canvas, layout, catchments, 2 * radius, scale)
  }

  // The marks come last, so that no number hides one.
  for tap in catchments.taps {
    legend.mark_tap(edit canvas, layout.left + tap.x, layout.top + tap.y, radius)
  }
}

fn number_taps(
  edit canvas: Canvas,
  layout: Layout,
  catchments: Catchments,
  drop: Size,
  scale: Size,
) {
  for i, tap in catchments.taps {
    if catchments.taps.find(tap) != i { continue }  // It shares a pixel with an earlier tap.
    number = "{i + 1}"
    (left, top) = (layout.left + tap.x - text_width(number, scale) / 2, layout.top + tap.y + drop)
    canvas.text(left, top, number, scale, Color.white.ink(), spread: (scale + 1) / 2)
    canvas.text(left, top, number, scale, Color.tap.ink())
  }
}
