// Draws the map, a strip at a time.
import ./canvas { Canvas, Ink }
import ./catchments { Catchments }
import ./grid { Grid }
import ./legend
import ./marks { Marks }
import ./outlines { Pen, Tracer }
import ./palette { Color }
import ./plan { Limit }
import ./runs { Rows, Run }
import ./shading { Shading }

// Where the grid's corner is on the canvas, and the width of a line, which text is scaled by too.
type Layout { left: Size, top: Size, pen: Size }

// This many pens are left around the grid, for the numbers of taps at its edges.
const margin = 24

// A grid that's narrower than the legend is centered above it.
fn layout_for(grid: Grid, limit: Limit) -> Layout {
  pen = max((max(grid.width, grid.height) + 500) / 1000, 1)
  spare = max(legend.width(limit) * pen - grid.width, 0)
  Layout { left: margin * pen + spare / 2, top: margin * pen, pen }
}

pub type Picture {
  pub readonly width: Size,
  pub readonly height: Size,
  catchments: read Catchments,
  limit: Limit,
  layout: Layout,
  shading: Shading,
  marks: Marks,
}

pub fn Picture.new(catchments: Catchments, limit: Limit) -> Picture {
  grid = catchments.grid
  layout = layout_for(grid, limit)
  Picture {
    width: grid.width + 2 * layout.left,
    height: grid.height + 2 * layout.top + legend.height * layout.pen,
    catchments,
    limit,
    layout,
    shading: Shading(grid, limit, layout.pen),
    marks: Marks(catchments, layout.pen),
  }
}

// Returns `count` rows, starting from `top`. Each has a spare byte before its pixels, as PNG needs.
pub fn Picture.paint(self, top: Size, count: Size) -> List<Ink> {
  var canvas = Canvas(@width + 1, count, Color.paper.ink(), top)
  (grid, pen) = (@catchments.grid, @layout.pen)
  legend_top = grid.height + 2 * @layout.top
  if top + count > legend_top {
    legend.draw(edit canvas, 1 + margin * pen, legend_top, pen, @limit, grid.pixel_mm)
  }

  if top < legend_top { @draw_site(edit canvas, 1 + @layout.left) }
  canvas.into_pixels()
}

fn Picture.draw_site(self, edit canvas: Canvas, left: Size) {
  (catchments, top) = (@catchments, @layout.top)
  thin = Pen { ink: Color.camp_edge.ink(), width: @layout.pen, left, top }
  (first, last) = thin.rows(canvas)
  camping = union(catchments.camps, first - 1, last)
  for y in max(canvas.top - top, 0)..min(canvas.top + canvas.height - top, catchments.grid.height) {
    edit out = canvas.pixels[(y + top - canvas.top) * canvas.width + left..]
    @shading.shade(edit out, y, catchments.row(y), catchments.taps)
    @shading.hatch(edit out, y, camping.row(y))
  }

  outline(edit canvas, thin, camping)
  var tracer = Tracer(Pen { ..thin, ink: Color.catchment.ink() }, catchments.row(first - 1))
  for y in first..last { tracer.trace(edit canvas, y, catchments.row(y)) }
  outline(
    edit canvas,
    Pen { ..thin, ink: Color.black.ink(), width: 2 * thin.width },
    catchments.site,
  )
  @marks.draw(edit canvas, left, top, catchments)
}

fn outline(edit canvas: Canvas, pen: Pen, rows: Rows) {
  (first, last) = pen.rows(canvas)
  var tracer = Tracer(pen, rows.row(first - 1))
  for y in first..last { tracer.trace(edit canvas, y, rows.row(y)) }
}

// Returns the pixels of the rows `top..bottom` that are in any of the areas.
fn union(areas: [Rows], top: Int, bottom: Int) -> Rows {
  // In this order, most rows need no sorting.
  var nearby = List<(u16, Int)>()
  for i, area in areas {
    if area.top >= bottom or area.bottom() <= top { continue }
    nearby.push((area.row(max(top, area.top)).first()?.from else 0, i))
  }

  nearby.sort()
  var rows = Rows(top, bottom - top, (bottom - top) * nearby.size), row = List<Run>()
  for y in top..bottom {
    row.clear()
    for (_, i) in nearby {
      for run in areas[i].row(y) { row.push(run) }
    }

    if not row.is_sorted_by(run => run.from) { row.sort_by(run => run.from) }
    for run in row { rows.add_span(run.from, run.to) }
    rows.end_row()
  }

  rows
}
