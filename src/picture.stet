// Draws the map, a strip at a time.
import ./canvas { Canvas, Ink, first_line_ink, ground_inks }
import ./catchments { Catchments }
import ./grid { Grid }
import ./legend
import ./marks { Marks }
import ./palette { Color, bands, near_bands }
import ./plan { Limit }
import ./rects { Rect }
import ./runs { Rows, Run }
import ./shading { Shading }
import ./tracing { Pen, Tracer }

// Where the grid's corner is on the canvas, and the width of a line, which text is scaled by too.
type Layout { left: Size, top: Size, pen: Size }

// This many pens are left around the grid, for the numbers of taps at its edges.
const margin = 24

// A grid that's narrower than the legend is centered above it.
fn layout_for(grid: Grid, limit: Limit) -> Layout {
  pen = max((max(grid.width, grid.height) + 500) / 1000, 1)
  spare = max(legend.width(limit) * pen - grid.width, 0)
  Layout { left: margin * pen + spare / 2, top: margin * pen, pen }
}

pub type Picture {
  pub readonly width: Size,
  pub readonly height: Size,
  catchments: read Catchments,
  limit: Limit,
  new_taps: Size,  // How many of the taps, at the end of the list, are new.
  layout: Layout,
  shading: Shading,
  marks: Marks,
}
  claim @width == @catchments.grid.width + 2 * @layout.left
  claim @shading.is_for(@catchments.grid.reach(@limit * 1000))

pub fn Picture.new(catchments: Catchments, limit: Limit, new_taps: Size = 0) -> Picture {
  claim identical(result.catchments, catchments) and result.limit == limit

  grid = catchments.grid
  layout = layout_for(grid, limit)
  (width, legend_top) = (grid.width + 2 * layout.left, grid.height + 2 * layout.top)
  above_legend = Rect(-layout.left, -layout.top, width, legend_top)
  Picture {
    width,
    height: legend_top + legend.height * layout.pen,
    catchments,
    limit,
    new_taps,
    layout,
    shading: Shading(grid, limit, layout.pen),
    marks: Marks(catchments, layout.pen, above_legend),
  }
}

pub fn Picture.colors(self) -> List<u32> { palette.colors(@new_taps > 0) }

// Returns `count` rows, starting from `top`. Each has a spare byte before its pixels, as PNG needs.
pub fn Picture.paint(self, top: Size, count: Size) -> List<Ink> {
  // No pixel that's too far is shaded as near, and no near one as too far.
  claim every y in 0..@catchments.grid.height {
    if top <= @layout.top + y < top + count {
      @shows_row(result, (@layout.top + y - top) * (@width + 1) + 1 + @layout.left, y)
    }
  }

  var canvas = Canvas(@width + 1, count, Color.paper.ink(), top)
  (grid, pen) = (@catchments.grid, @layout.pen)
  legend_top = grid.height + 2 * @layout.top
  if top + count > legend_top {
    legend.draw(
      edit canvas,
      1 + margin * pen,
      legend_top,
      pen,
      @limit,
      grid.pixel_mm,
      @new_taps > 0,
    )
  }

  if top < legend_top { @draw_site(edit canvas, 1 + @layout.left) }
  canvas.into_pixels()
}

fn Picture.draw_site(self, edit canvas: Canvas, left: Size) {
  proved require left + @catchments.grid.width <= canvas.width
  claim canvas.width == old canvas.width and canvas.pixels.size == old canvas.pixels.size
  claim @shows_rows(canvas.pixels, old canvas, left, @catchments.grid.height)

  thin = Pen { ink: Color.camp_edge.ink(), width: @layout.pen, left, top: @layout.top }
  (first, last) = thin.rows(canvas)
  camping = union(@catchments.camps, first - 1, last)
  @shade_ground(edit canvas, left, camping)
  draw_lines(edit canvas, thin, camping, @catchments)
  @marks.draw(edit canvas, left, @layout.top, @catchments, @new_taps)
}

fn Picture.shade_ground(self, edit canvas: Canvas, left: Size, camping: Rows) {
  proved require left + @catchments.grid.width <= canvas.width
  claim canvas.is_drawn_on(old canvas, 0)
  claim @shows_rows(canvas.pixels, old canvas, left, @catchments.grid.height)

  top = @layout.top
  for y in max(canvas.top - top, 0)..min(
    canvas.top + canvas.height - top,
    @catchments.grid.height,
  ) {
    invariant @shows_rows(canvas.pixels, old canvas, left, y)

    start = (y + top - canvas.top) * canvas.width + left

    @shade_row(edit canvas.pixels, start, y, camping.row(y))
  }
}

inline fn Picture.shade_row(self, edit pixels: [Ink], start: Int, y: Size, camping: [Run]) {
  claim @shows_row(pixels, start, y)
  claim start <= pixels.size and every i in 0..start { pixels[i] == (old pixels)[i] }

  edit out = pixels[start..]
  @shading.shade(edit out, y, @catchments.row(y), @catchments.taps)
  @shading.hatch(edit out, y, camping)
}

fn draw_lines(edit canvas: Canvas, thin: Pen, camping: Rows, catchments: Catchments) {
  proved require thin.ink >= first_line_ink
  claim canvas.is_drawn_on(old canvas, first_line_ink)

  (first, last) = thin.rows(canvas)
  outline(edit canvas, thin, camping)
  var tracer = Tracer(Pen { ..thin, ink: Color.catchment.ink() }, catchments.row(first - 1))
  for y in first..last { tracer.trace(edit canvas, y, catchments.row(y)) }
  outline(
    edit canvas,
    Pen { ..thin, ink: Color.black.ink(), width: 2 * thin.width },
    catchments.site,
  )
}

fn outline(edit canvas: Canvas, pen: Pen, rows: Rows) {
  claim canvas.is_drawn_on(old canvas, pen.ink)

  (first, last) = pen.rows(canvas)
  var tracer = Tracer(pen, rows.row(first - 1))
  for y in first..last { tracer.trace(edit canvas, y, rows.row(y)) }
}

// Returns the pixels of the rows `top..bottom` that are in any of the areas.
fn union(areas: [Rows], top: Int, bottom: Int) -> Rows {
  // In this order, most rows need no sorting.
  var nearby = List<(u16, Int)>()
  for i, area in areas {
    if area.top >= bottom or area.bottom() <= top { continue }
    nearby.push((area.row(max(top, area.top)).first()?.from else 0, i))
  }

  nearby.sort()
  var rows = Rows(top, bottom - top, (bottom - top) * nearby.size), row = List<Run>()
  for y in top..bottom {
    row.clear()
    for (_, i) in nearby {
      for run in areas[i].row(y) { row.push(run) }
    }

    if not row.is_sorted_by(run => run.from) { row.sort_by(run => run.from) }
    for run in row { rows.add_span(run.from, run.to) }
    rows.end_row()
  }

  rows
}

// Row `y` of the grid begins at `start`. Each of its pixels that's in the site has a near band just
// if it's within the limit of its tap, unless a line or a mark covers it. None is left blank.
pub spec fn Picture.shows_row(self, pixels: [Ink], start: Int, y: Int) -> Bool {
  reach = @catchments.grid.reach(@limit * 1000)
  every x in 0..@catchments.grid.width {
    if @catchments.taps.get(@catchments.tap_at(x, y)) is some(tap) {
      pixels.get(start + x) is some(ink) and shows(ink, tap.squared_distance_to(x, y) <= reach)
    }
  }
}

spec fn shows(ink: Ink, is_near: Bool) -> Bool {
  ink >= first_line_ink or (ink < ground_inks and (ink % bands < near_bands) == is_near)
}

// The same, for each of the grid's rows above `bottom` that's on the strip.
spec fn Picture.shows_rows(self, pixels: [Ink], strip: Canvas, left: Int, bottom: Int) -> Bool {
  every y in 0..bottom {
    if strip.top <= @layout.top + y < strip.top + strip.height {
      @shows_row(pixels, (@layout.top + y - strip.top) * strip.width + left, y)
    }
  }
}
