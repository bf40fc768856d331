// The table of what each tap serves, and the lines around it.
import parallel
import printf
import unicode
import ./audit { Audit }
import ./catchments { Catchments, Ground }
import ./crowds { Crowd, campers_near }
import ./grid { Grid }
import ./plan { Limit, Plan }
import ./shares { Exact }
import ./warnings

// A line of the table. Areas are in square meters.
type Row { ground: Ground = Ground {}, crowd: Crowd = Crowd {}, area: Int = 0, far_area: Int = 0 }

// A row for each tap, and one for the whole site.
type Table { rows: List<Row>, total: Row }

pub fn write(plan: Plan, catchments: Catchments, limit: Limit, sample_size: Size) -> Text {
  // The report is this table and this comparison, so there's none without the comparison.
  spec numbers = tabulate(plan, catchments, limit)
  spec grid = catchments.grid
  claim result
    == "{printf.replace_control_chars(plan.name)}\n{grid_line(grid)}\n\n"
      + "{format(lines_of(plan, grid, numbers))}\n{warnings.write(plan, catchments, limit)}"
      + "{verdict_line(numbers.total, limit)}\n"
      + "{audit_line(audit.check(catchments, sample_size), grid, numbers.total.ground.pixels)}\n"

  (found, (table, table_text)) = parallel.both_complete(
    () => audit.check(catchments, sample_size),
    () => {
      table = tabulate(plan, catchments, limit)
      text = format(lines_of(plan, catchments.grid, table))
      (table, text)
    },
  )

  var text = "{printf.replace_control_chars(plan.name)}\n"
  text.add("{grid_line(catchments.grid)}\n\n")
  text.add("{table_text}\n")
  text.add(warnings.write(plan, catchments, limit))
  text.add("{verdict_line(table.total, limit)}\n")
  text.add("{audit_line(found, catchments.grid, table.total.ground.pixels)}\n")
  text
}

fn tabulate(plan: Plan, catchments: Catchments, limit: Limit) -> Table {
  spec reach = catchments.grid.reach(limit * 1000)

  // Each tap's row has its own pixels, those of them that are too far, and only campers it can
  // serve.
  claim result.rows.size == catchments.taps.size
  claim every tap, row in result.rows {
    row.ground.pixels == catchments.served(tap)
      and row.ground.far_pixels == catchments.too_far(tap, reach)
      and 0
        <= row.crowd.far_campers
        <= row.crowd.campers
        <= campers_near(catchments, plan.camps, tap)
  }

  // Its square meters are less than 1 from its pixels' share of the site's.
  claim every row in result.rows {
    has_its_area(row, result.total.area, catchments.site_pixels())
  }

  // The columns add up to the last row, which has the whole site and all of the plan's campers.
  claim is_total(result.total, result.rows)
  claim result.total.ground.pixels == catchments.site_pixels()
  claim result.total.area == square_meters(catchments.site_pixels(), catchments.grid)
  claim result.total.crowd.campers == plan.camps.sum(camp => camp.campers)

  limit_in_pixels = catchments.grid.reach(limit * 1000)
  rows = rows_of(
    catchments.grid,
    catchments.measure(limit_in_pixels),
    crowds.expected(catchments, plan.camps, limit_in_pixels),
  )
  Table { total: total_of(rows), rows }
}

// A spot and its tap are each within half a diagonal of their pixel's center.
fn grid_line(grid: Grid) -> Text {
  pixels = "{grid.width} x {grid.height} pixels of {grid.pixel_meters()} m"
  "{pixels}, which can put a distance off by {meters(F64(2).sqrt(), grid)} m"
}

// The site's area is rounded once and then shared out, so that the column adds up to it.
fn rows_of(grid: Grid, grounds: [Ground], tap_crowds: [Crowd]) -> List<Row> {
  claim result.size == grounds.size and result.size <= tap_crowds.size
  claim every tap, row in result { row.ground == grounds[tap] and row.crowd == tap_crowds[tap] }
  claim result.sum(row => row.area) == square_meters(grounds.sum(ground => ground.pixels), grid)
  claim every row in result {
    has_its_area(row, result.sum(each => each.area), grounds.sum(ground => ground.pixels))
  }

  pixels = grounds.sum(ground => Int(ground.pixels))
  site_area = grid.square_meters(pixels)
  amounts = grounds.map(ground => Exact {
    all: site_area * ground.pixels,
    far: site_area * ground.far_pixels,
  })

  areas = shares.round(amounts, pixels)
  List.filled_by(grounds.size, tap => Row {
    ground: grounds[tap],
    crowd: tap_crowds[tap],
    area: areas[tap].all,
    far_area: areas[tap].far,
  })
}

fn total_of(rows: [Row]) -> Row {
  claim is_total(result, rows)

  var total = Row {}
  for row in rows {
    total.ground.pixels += row.ground.pixels
    total.ground.far_pixels += row.ground.far_pixels
    total.ground.farthest = max(total.ground.farthest, row.ground.farthest)
    total.crowd.campers += row.crowd.campers
    total.crowd.far_campers += row.crowd.far_campers
    total.area += row.area
    total.far_area += row.far_area
  }

  total
}

const headings: List<Text> = [
  "#", "Tap", "Pixels", "Area m²", "Campers", "Farthest m", "Too far m²", "Campers too far",
]

fn lines_of(plan: Plan, grid: Grid, table: Table) -> List<List<Text>> {
  // Below the headings there's a line for each tap, with its own name and numbers, and then the
  // total.
  claim result.size == table.rows.size + 2 and table.rows.size <= plan.taps.size
  claim result[0] == headings
  claim every i, row in table.rows { shows(result[i + 1], plan.taps[i].name, row) }
  claim shows(result[result.size - 1], "Whole site", table.total)

  var lines: List<List<Text>> = [headings]
  for i, row in table.rows { lines.push(cells("{i + 1}", plan.taps[i].name, row, grid)) }
  lines.push(cells("", "Whole site", table.total, grid))
  lines
}

fn format(lines: [List<Text>]) -> Text {
  unicode.format_table(lines, [:right, :left, :right, :right, :right, :right, :right, :right])
}

fn cells(number: Str, name: Str, row: Row, grid: Grid) -> List<Text> {
  claim shows(result, name, row)

  [
    number,
    name,
    row.ground.pixels.with_commas(),
    row.area.with_commas(),
    row.crowd.campers.with_commas(),
    if row.ground.pixels == 0 { "-" } else { meters(F64(row.ground.farthest).sqrt(), grid) },
    row.far_area.with_commas(),
    row.crowd.far_campers.with_commas(),
  ]
}

// Rounds up to a centimeter, so that no distance looks shorter than it is, and no miss looks
// like 0.
fn meters(pixels: F64, grid: Grid) -> Text {
  ((pixels * F64(grid.pixel_mm) / 10.0).ceil() / 100.0).to_fixed(2)
}

fn verdict_line(total: Row, limit: Limit) -> Text {
  // It only says that no ground is too far if none is.
  claim result.starts_with("No ground") == (total.ground.far_pixels == 0)

  beyond = "more than {limit.with_commas()} m from a tap"
  if total.ground.far_pixels == 0 { return "No ground is {beyond}." }
  tenths = (total.ground.far_pixels * 1000).ceil_div(total.ground.pixels)
  campers = total.crowd.far_campers
  "{tenths / 10}.{tenths % 10}% of the ground is {beyond}, with {campers.with_commas()} of the campers."
}

fn audit_line(found: Audit, grid: Grid, site_pixels: Size) -> Text {
  // It gives the sample's size, and if there's even one miss, their number and the worst.
  spec start = "Checked {found.checked.with_commas()} of {site_pixels.with_commas()} pixels against an exhaustive search: "
  claim if found.misses == 0 {
    result == "{start}none missed its nearest tap."
  } else {
    result
      == "{start}{found.misses.with_commas()} missed the nearest tap, by at most {meters(found.worst_excess, grid)} m."
  }

  checked = "{found.checked.with_commas()} of {site_pixels.with_commas()} pixels"
  outcome = if found.misses == 0 {
    "none missed its nearest tap"
  } else {
    "{found.misses.with_commas()} missed the nearest tap, by at most {meters(found.worst_excess, grid)} m"
  }

  "Checked {checked} against an exhaustive search: {outcome}."
}

spec fn square_meters(pixels: Int, grid: Grid) -> Int {
  (pixels * grid.pixel_mm * grid.pixel_mm + 500_000) / 1_000_000
}

spec fn has_its_area(row: Row, site_area: Int, site_pixels: Int) -> Bool {
  (row.area * site_pixels - site_area * row.ground.pixels).abs() < site_pixels
    and (row.far_area * site_pixels - site_area * row.ground.far_pixels).abs() < site_pixels
}

spec fn is_total(total: Row, rows: [Row]) -> Bool {
  total.ground.pixels == rows.sum(row => row.ground.pixels)
    and total.ground.far_pixels == rows.sum(row => row.ground.far_pixels)
    and total.crowd.campers == rows.sum(row => row.crowd.campers)
    and total.crowd.far_campers == rows.sum(row => row.crowd.far_campers)
    and total.area == rows.sum(row => row.area)
    and total.far_area == rows.sum(row => row.far_area)
    and every row in rows { row.ground.farthest <= total.ground.farthest }
}

// Each count is in its own column of the line.
spec fn shows(line: [Text], name: Str, row: Row) -> Bool {
  line.size == headings.size
    and line[1] == name
    and line[2] == decimal_with_commas(row.ground.pixels)
    and line[3] == decimal_with_commas(row.area)
    and line[4] == decimal_with_commas(row.crowd.campers)
    and line[6] == decimal_with_commas(row.far_area)
    and line[7] == decimal_with_commas(row.crowd.far_campers)
}
