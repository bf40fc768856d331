// Draws the map.
import ./canvas { Canvas }
import ./catchments { Catchments }
import ./grid { Grid }
import ./legend
import ./marks { Marks }
import ./palette { Band, Color, band_ink, bands, near_bands }
import ./pixel { Pixel }
import ./plan { Camp, Limit }

// Where the grid's corner is on the canvas, and the width of a line, which text is scaled by too.
type Layout { left: Size, top: Size, pen: Size }

// This many pens are left around the grid, for the numbers of taps at its edges.
const margin = 24

// A grid that's narrower than the legend is centered above it.
fn layout_for(grid: Grid, limit: Limit) -> Layout {
  pen = max((max(grid.width, grid.height) + 500) / 1000, 1)
  spare = max(legend.width(limit) * pen - grid.width, 0)
  Layout { left: margin * pen + spare / 2, top: margin * pen, pen }
}

pub fn draw(catchments: Catchments, camps: [Camp], limit: Limit) -> Canvas {
  grid = catchments.grid
  layout = layout_for(grid, limit)
  pen = layout.pen
  legend_top = grid.height + 2 * layout.top
  var canvas =
    Canvas(grid.width + 2 * layout.left, legend_top + legend.height * pen, Color.paper.ink())
  legend.draw(edit canvas, margin * pen, legend_top, pen, limit, grid.pixel_mm)

  (is_inside, nearest) = (catchments.is_inside, catchments.nearest)
  is_camping = camping_pixels(catchments, camps)
  shade(edit canvas, layout, catchments, is_camping, limit)
  trace_edges(edit canvas, layout, grid, pen, :camp_edge, index => Int(is_camping[index]))
  trace_edges(edit canvas, layout, grid, pen, :catchment, index => {
    if is_inside[index] { nearest[index] + 1 } else { 0 }
  })

  trace_edges(edit canvas, layout, grid, 2 * pen, :black, index => Int(is_inside[index]))
  Marks(catchments, pen).draw(edit canvas, layout.left, layout.top, catchments)
  canvas
}

fn camping_pixels(catchments: Catchments, camps: [Camp]) -> List<Bool> {
  var is_camping = List.filled(catchments.is_inside.size, false)
  for camp in camps {
    cover = catchments.grid.cover(camp.outline)
    for y in cover.top..cover.bottom() {
      row = y * catchments.grid.width
      for span in cover.row(y) {
        (from, to) = (row + span.from, row + span.to)
        is_camping[from..to].copy_from(catchments.is_inside[from..to])
      }
    }
  }

  is_camping
}

// The largest squared distance in each band but the last.
fn band_ends(grid: Grid, limit: Limit) -> List<i128> {
  List.filled_by(bands - 1, band => grid.reach((band + 1) * limit * 1000 / near_bands))
}

fn shade(
  edit canvas: Canvas,
  layout: Layout,
  catchments: Catchments,
  is_camping: [Bool],
  limit: Limit,
) {
  grid = catchments.grid
  ends = band_ends(grid, limit)
  stride = canvas.width
  canvas.pixels[layout.top * stride..][..grid.height * stride].parallel_chunks(
    stride,
    (start, edit row) => {
      y = start / stride
      for x in 0..grid.width {
        index = y * grid.width + x
        if not catchments.is_inside[index] { continue }
        distance = catchments.squared_distance(Pixel { x, y })
        band: Band = ends.count(end => distance > end)
        row[layout.left + x] =
          band_ink(band, is_camping[index] and palette.is_hatch(x, y, layout.pen))
      }
    },
  )
}

// Draws a line wherever two pixels that touch are in different regions. Region 0 surrounds the
// grid.
fn trace_edges(
  edit canvas: Canvas,
  layout: Layout,
  grid: Grid,
  line: Size,
  color: Color,
  region: fn(Int) -> Int,
) {
  var above = List.filled(grid.width + 1, 0)
  for y in 0..=grid.height {
    var west = 0
    for x in 0..=grid.width {
      here = if x < grid.width and y < grid.height { region(y * grid.width + x) } else { 0 }
      if here != west or here != above[x] {
        canvas.rectangle(
          layout.left + x - line / 2,
          layout.top + y - line / 2,
          line,
          line,
          color.ink(),
        )
      }

      (west, above[x]) = (here, here)
    }
  }
}
