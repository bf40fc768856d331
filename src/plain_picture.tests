// The plain way to draw the map, for tests to compare with.
import ./canvas { Canvas, text_width }
import ./catchments { Catchments }
import ./font
import ./grid { Grid }
import ./legend
import ./palette { Color, band_ink, bands, is_hatch, near_bands }
import ./plain
import ./plan { Limit, Plan }

pub data Layout { left: Size, top: Size, pen: Size }

pub fn draw(plan: Plan, catchments: Catchments, layout: Layout, limit: Limit) -> Canvas {
  (grid, pen) = (catchments.grid, layout.pen)
  legend_top = grid.height + 2 * layout.top
  var canvas =
    Canvas(grid.width + 2 * layout.left, legend_top + legend.height * pen, Color.paper.ink())
  legend.draw(edit canvas, layout.top, legend_top, pen, limit, grid.pixel_mm)

  taps = plain.pixel_taps(catchments)
  covers = plan.camps.map(camp => grid.cover(camp.outline))
  ends = List.filled_by(bands - 1, band => grid.reach((band + 1) * limit * 1000 / near_bands))
  var is_camping = List.filled(taps.size, false)
  for index, given in taps {
    tap = given else continue
    (x, y) = (index % grid.width, index / grid.width)
    is_camping[index] = covers.any(cover => plain.holds(cover, x, y))
    distance = plain.squared_distance(catchments, index, tap)
    ink = band_ink(ends.count(end => distance > end), is_camping[index] and is_hatch(x, y, pen))
    canvas.pixels[(layout.top + y) * canvas.width + layout.left + x] = ink
  }

  trace_edges(edit canvas, layout, grid, pen, :camp_edge, index => Int(is_camping[index]))
  trace_edges(edit canvas, layout, grid, pen, :catchment, index => (taps[index] else -1) + 1)
  trace_edges(edit canvas, layout, grid, 2 * pen, :black, index => Int(taps[index] is not none))
  mark_taps(edit canvas, layout, catchments)
  canvas
}

// Draws a line wherever two pixels that touch are in different regions. Region 0 surrounds the
// grid.
fn trace_edges(
  edit canvas: Canvas,
  layout: Layout,
  grid: Grid,
  line: Size,
  color: Color,
  region: fn(Int) -> Int,
) {
  var above = List.filled(grid.width + 1, 0)
  for y in 0..=grid.height {
    var west = 0
    for x in 0..=grid.width {
      here = if x < grid.width and y < grid.height { region(y * grid.width + x) } else { 0 }
      if here != west or here != above[x] {
        canvas.rectangle(
          layout.left + x - line / 2,
          layout.top + y - line / 2,
          line,
          line,
          color.ink(),
        )
      }

      (west, above[x]) = (here, here)
    }
  }
}

pub fn mark_taps(edit canvas: Canvas, layout: Layout, catchments: Catchments) {
  room = (catchments.site.pixels() / catchments.taps.size).isqrt()
  radius = min(3 * layout.pen, room / 10)
  scale = min(layout.pen, room / (2 * font.advance * "{catchments.taps.size}".size))
  if scale > 0 { number_taps(edit canvas, layout, catchments, radius, scale) }

  // The marks come last, so that no number hides one.
  for tap in catchments.taps {
    legend.mark_tap(edit canvas, layout.left + tap.x, layout.top + tap.y, radius, :tap)
  }
}

// The first and last of some columns or rows.
type Span = (Int, Int)

// The columns and the rows that a dot or a number takes up, with its white edge.
data Patch { across: Span, down: Span }

// How many columns or rows lie between them. It's negative if they overlap.
fn gap(a: Patch, b: Patch) -> Int { max(span_gap(a.across, b.across), span_gap(a.down, b.down)) }

fn span_gap(a: Span, b: Span) -> Int { max(a.0, b.0) - min(a.1, b.1) - 1 }

// Compares each place with every dot and every number so far.
fn number_taps(
  edit canvas: Canvas,
  layout: Layout,
  catchments: Catchments,
  radius: Size,
  scale: Size,
) {
  (ring, spread) = (radius + radius / 3, (scale + 1) / 2)
  picture_width = catchments.grid.width + 2 * layout.left
  legend_top = catchments.grid.height + 2 * layout.top
  centers = catchments.taps.map(tap => (layout.left + tap.x, layout.top + tap.y))
  dots = centers.map(((x, y)) => Patch { across: (x - ring, x + ring), down: (y - ring, y + ring) })
  var placed = List<Patch>()
  for i, (x, y) in centers {
    if centers.find((x, y)) != i { continue }  // It shares a pixel with an earlier tap.
    number = "{i + 1}"
    (width, height) = (text_width(number, scale), font.height * scale)
    below = (x - width / 2, y + 2 * radius)
    above = (x - width / 2, y - 2 * radius - (height - 1))
    to_right = (x + 2 * radius, y - height / 2)
    to_left = (x - 2 * radius - (width - 1), y - height / 2)
    for (left, top) in [below, above, to_right, to_left] {
      across = (left - spread, left + width - 1 + spread)
      down = (top - spread, top + height - 1 + spread)
      if across.0 < 0 or across.1 >= picture_width or down.0 < 0 or down.1 >= legend_top {
        continue
      }

      patch = Patch { across, down }
      if dots.any(dot => dot != dots[i] and gap(patch, dot) < 0) { continue }
      if placed.any(other => gap(patch, other) < font.width * scale) { continue }

      placed.push(patch)
      canvas.text(left, top, number, scale, Color.white.ink(), spread)
      canvas.text(left, top, number, scale, Color.tap.ink())
      break
    }
  }
}
