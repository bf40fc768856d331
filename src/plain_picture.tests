// The plain way to draw the map, for tests to compare with.
import ./canvas { Canvas, text_width }
import ./catchments { Catchments }
import ./font
import ./grid { Grid }
import ./legend
import ./palette { Color, band_ink, bands, is_hatch, near_bands }
import ./plain
import ./plan { Limit, Plan }

pub data Layout { left: Size, top: Size, pen: Size }

pub fn draw(plan: Plan, catchments: Catchments, layout: Layout, limit: Limit) -> Canvas {
  (grid, pen) = (catchments.grid, layout.pen)
  legend_top = grid.height + 2 * layout.top
  var canvas =
    Canvas(grid.width + 2 * layout.left, legend_top + legend.height * pen, Color.paper.ink())
  legend.draw(edit canvas, layout.top, legend_top, pen, limit, grid.pixel_mm)

  taps = plain.pixel_taps(catchments)
  covers = plan.camps.map(camp => grid.cover(camp.outline))
  ends = List.filled_by(bands - 1, band => grid.reach((band + 1) * limit * 1000 / near_bands))
  var is_camping = List.filled(taps.size, false)
  for index, given in taps {
    tap = given else continue
    (x, y) = (index % grid.width, index / grid.width)
    is_camping[index] = covers.any(cover => plain.holds(cover, x, y))
    distance = plain.squared_distance(catchments, index, tap)
    ink = band_ink(ends.count(end => distance > end), is_camping[index] and is_hatch(x, y, pen))
    canvas.pixels[(layout.top + y) * canvas.width + layout.left + x] = ink
  }

  trace_edges(edit canvas, layout, grid, pen, :camp_edge, index => Int(is_camping[index]))
  trace_edges(edit canvas, layout, grid, pen, :catchment, index => (taps[index] else -1) + 1)
  trace_edges(edit canvas, layout, grid, 2 * pen, :black, index => Int(taps[index] is not none))
  mark_taps(edit canvas, layout, catchments)
  canvas
}

// Draws a line wherever two pixels that touch are in different regions. Region 0 surrounds the
// grid.
fn trace_edges(
  edit canvas: Canvas,
  layout: Layout,
  grid: Grid,
  line: Size,
  color: Color,
  region: fn(Int) -> Int,
) {
  var above = List.filled(grid.width + 1, 0)
  for y in 0..=grid.height {
    var west = 0
    for x in 0..=grid.width {
      here = if x < grid.width and y < grid.height { region(y * grid.width + x) } else { 0 }
      if here != west or here != above[x] {
        canvas.rectangle(
          layout.left + x - line / 2,
          layout.top + y - line / 2,
          line,
          line,
          color.ink(),
        )
      }

      (west, above[x]) = (here, here)
    }
  }
}

pub fn mark_taps(edit canvas: Canvas, layout: Layout, catchments: Catchments) {
  room = (catchments.site.pixels() / catchments.taps.size).isqrt()
  radius = min(3 * layout.pen, room / 10)
  scale = min(layout.pen, room / (2 * font.advance * "{catchments.taps.size}".size))
  if scale > 0 {
    number_taps(edit canvas, layout, catchments, 2 * radius, scale)
  }

  // The marks come last, so that no number hides one.
  for tap in catchments.taps {
    legend.mark_tap(edit canvas, layout.left + tap.x, layout.top + tap.y, radius)
  }
}

fn number_taps(
  edit canvas: Canvas,
  layout: Layout,
  catchments: Catchments,
  drop: Size,
  scale: Size,
) {
  for i, tap in catchments.taps {
    if catchments.taps.find(tap) != i { continue }  // It shares a pixel with an earlier tap.
    number = "{i + 1}"
    (left, top) = (layout.left + tap.x - text_width(number, scale) / 2, layout.top + tap.y + drop)
    canvas.text(left, top, number, scale, Color.white.ink(), spread: (scale + 1) / 2)
    canvas.text(left, top, number, scale, Color.tap.ink())
  }
}
