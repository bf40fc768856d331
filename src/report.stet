// The table of what each tap serves, and the lines around it.
import parallel
import printf
import unicode
import ./audit { Audit }
import ./catchments { Catchments, Ground }
import ./crowds { Crowd }
import ./grid { Grid }
import ./plan { Limit, Plan }
import ./shares

// A line of the table. Areas are in square meters.
type Row { ground: Ground = Ground {}, crowd: Crowd = Crowd {}, area: Int = 0, far_area: Int = 0 }

pub fn write(plan: Plan, catchments: Catchments, limit: Limit, sample_size: Size) -> Text {
  // There's no report without the comparison.
  tested claim audit.check called

  grid = catchments.grid
  (found, (table, total)) = parallel.both_complete(
    () => audit.check(catchments, sample_size),
    () => {
      reach = grid.reach(limit * 1000)
      rows =
        rows_of(grid, catchments.measure(reach), crowds.expected(catchments, plan.camps, reach))
      sums = total_of(rows)
      (table_text(plan, grid, rows, sums), sums)
    },
  )

  var text = "{printf.replace_control_chars(plan.name)}\n"
  text.add("{grid_line(grid)}\n\n")
  text.add("{table}\n")
  text.add(shared_pixel_lines(catchments))
  text.add("{far_line(total, limit)}\n")
  text.add("{audit_line(found, grid, total.ground.pixels)}\n")
  text
}

// A spot and its tap are each within half a diagonal of their pixel's center.
fn grid_line(grid: Grid) -> Text {
  pixels = "{grid.width} x {grid.height} pixels of {F64(grid.pixel_mm) / 1000.0} m"
  "{pixels}, which can put a distance off by {meters(F64(2).sqrt(), grid)} m"
}

// The site's area is rounded once and then shared out, so that the column adds up to it.
fn rows_of(grid: Grid, grounds: [Ground], tap_crowds: [Crowd]) -> List<Row> {
  pixels = grounds.map(ground => ground.pixels)
  site_area = (i128(pixels.sum()) * grid.pixel_mm * grid.pixel_mm + 500_000) / 1_000_000
  areas = shares.split(Int(site_area), pixels)
  List.filled_by(grounds.size, tap => Row {
    ground: grounds[tap],
    crowd: tap_crowds[tap],
    area: areas[tap],
    far_area: far_area(grounds[tap], areas[tap]),
  })
}

fn far_area(ground: Ground, area: Int) -> Int {
  if ground.pixels == 0 { return 0 }
  area.mul_div(ground.far_pixels, ground.pixels, :half_even)
    else panic("a part fits if the whole does")
}

fn total_of(rows: [Row]) -> Row {
  var total = Row {}
  for row in rows {
    total.ground.pixels += row.ground.pixels
    total.ground.far_pixels += row.ground.far_pixels
    total.ground.farthest = max(total.ground.farthest, row.ground.farthest)
    total.crowd.campers += row.crowd.campers
    total.crowd.far_campers += row.crowd.far_campers
    total.area += row.area
    total.far_area += row.far_area
  }

  total
}

fn table_text(plan: Plan, grid: Grid, rows: [Row], total: Row) -> Text {
  var lines: List<List<Text>> = [
    ["#", "Tap", "Pixels", "Area m²", "Campers", "Farthest m", "Too far m²", "Campers too far"],
  ]

  for i, row in rows { lines.push(cells("{i + 1}", plan.taps[i].name, row, grid)) }
  lines.push(cells("", "Whole site", total, grid))
  unicode.format_table(lines, [:right, :left, :right, :right, :right, :right, :right, :right])
}

fn cells(number: Str, name: Str, row: Row, grid: Grid) -> List<Text> {
  [
    number,
    name,
    row.ground.pixels.with_commas(),
    row.area.with_commas(),
    row.crowd.campers.with_commas(),
    if row.ground.pixels == 0 { "-" } else { meters(F64(row.ground.farthest).sqrt(), grid) },
    row.far_area.with_commas(),
    row.crowd.far_campers.with_commas(),
  ]
}

// Rounds up to a centimeter, so that no distance looks shorter than it is, and no miss looks
// like 0.
fn meters(pixels: F64, grid: Grid) -> Text {
  ((pixels * F64(grid.pixel_mm) / 10.0).ceil() / 100.0).to_fixed(2)
}

fn shared_pixel_lines(catchments: Catchments) -> Text {
  var lines = ""
  for i, owner in catchments.owners {
    if owner != i {
      lines.add("Tap {i + 1} is on the same pixel as tap {owner + 1}, whose row counts for both.\n")
    }
  }

  lines
}

fn far_line(total: Row, limit: Limit) -> Text {
  beyond = "more than {limit.with_commas()} m from a tap"
  if total.ground.far_pixels == 0 { return "No ground is {beyond}." }
  tenths = (total.ground.far_pixels * 1000).ceil_div(total.ground.pixels)
  campers = total.crowd.far_campers
  "{tenths / 10}.{tenths % 10}% of the ground is {beyond}, with {campers.with_commas()} of the campers."
}

fn audit_line(found: Audit, grid: Grid, site_pixels: Size) -> Text {
  checked = "{found.checked.with_commas()} of {site_pixels.with_commas()} pixels"
  outcome = if found.misses == 0 {
    "none missed its nearest tap"
  } else {
    "{found.misses.with_commas()} missed the nearest tap, by at most {meters(found.worst_excess, grid)} m"
  }

  "Checked {checked} against an exhaustive search: {outcome}."
}
