import ./catchments { assign }
import ./fixtures { pitched_plan, plan_of, rectangle, strip }
import ./plain
import ./plan { Camp, Point }
import ./runs { Rows }

fn report_of(plan: Plan, size: Int, limit: Limit) -> Text {
  write(plan, assign(plan, size), limit, 1000)
}

test "a whole report" {
  plan = strip([Camp { name: "Oak", campers: 2000, outline: rectangle(0.0, 0.0, 10.0, 2.0) }])
  expect report_of(plan, 10, 3) == """
    Fair
    10 x 2 pixels of 1 m, which can put a distance off by 1.42 m

    #  Tap         Pixels  Area m²  Campers  Farthest m  Too far m²  Campers too far
    1  T1               6        6      600        2.24           0                0
    2  T2              14       14    1,400        5.10           5              500
       Whole site      20       20    2,000        5.10           5              500

    25.0% of the ground is more than 3 m from a tap, with 500 of the campers.
    Checked 20 of 20 pixels against an exhaustive search: none missed its nearest tap.

    """
}

test "says so when all of the ground is near enough" {
  expect report_of(strip(), 10, 6).contains("No ground is more than 6 m from a tap.\n")
}

test "areas add up to the site's, though none is a whole number" {
  plan = plan_of(rectangle(0.0, 0.0, 7.5, 2.5), [(1.0, 1.0), (3.0, 1.0), (6.0, 1.0)])
  catchments = assign(plan, 3)
  rows = rows_of(catchments.grid, catchments.measure(0), [Crowd {}; 3])
  expect rows.map(row => row.area) == [7, 6, 6]  // Each is 6.25, and the site is 18.75.
}

test "a little that's too far at each of many taps still adds up" {
  // Each of the 8 taps has a quarter of a square meter that's too far, and a quarter of a camper.
  lane = rectangle(0.0, 0.0, 24.0, 0.5)
  taps: List<Point> = List.filled_by(8, i => (1.25 + 3.0 * F64(i), 0.25))
  plan = plan_of(lane, taps, [Camp { name: "Oak", campers: 12, outline: lane }])
  total = tabulate(plan, assign(plan, 48), 1).total
  expect (total.far_area, total.crowd.far_campers) == (2, 2)
}

// An amount before any rounding, and the part of it that's too far.
data Unrounded { all: F64 = 0.0, far: F64 = 0.0 }

// Spreads an amount evenly over the site's pixels that are in `area`, and adds each pixel's share
// to its tap's.
fn spread(amount: Int, area: Rows, catchments: Catchments, limit: Limit, edit sums: [Unrounded]) {
  grid = catchments.grid
  var pixels = List<(Int, Bool)>()
  for index, given in plain.pixel_taps(catchments) {
    tap = given else continue
    if plain.holds(area, index % grid.width, index / grid.width) {
      squared_mm = plain.squared_distance(catchments, index, tap) * grid.pixel_mm.pow(2)
      pixels.push((tap, squared_mm > (limit * 1000).pow(2)))
    }
  }

  for (tap, is_far) in pixels {
    sums[tap].all += F64(amount) / F64(pixels.size)
    if is_far { sums[tap].far += F64(amount) / F64(pixels.size) }
  }
}

// Each figure is rounded up or down, and the total that's too far to the nearest.
fn expect_rounded(figures: [(Int, Int)], sums: [Unrounded]) {
  slack = 0.0001  // For the floats.
  for tap, (all, far) in figures {
    expect (F64(all) - sums[tap].all).abs() < 1.0 + slack
    expect (F64(far) - sums[tap].far).abs() < 1.0 + slack
    expect 0 <= far <= all
  }

  far_total = figures.sum(figure => figure.1)
  expect (F64(far_total) - sums.sum(sum => sum.far)).abs() < 0.5 + slack
}

type ShortLimit = Int where 1 <= it <= 60
type AreaCount = Int where 0 <= it <= 30

test "however many areas and taps there are, every figure is only rounded once" (
  seed: u32,
  areas: AreaCount,
  most_campers: u8,
  limit: ShortLimit,
) {
  plan = pitched_plan(seed, areas, most_campers)
  catchments = assign(plan, 20)
  numbers = tabulate(plan, catchments, limit)

  var campers = List.filled(plan.taps.size, Unrounded {})
  for camp in plan.camps {
    spread(camp.campers, catchments.grid.cover(camp.outline), catchments, limit, edit campers)
  }

  expect_rounded(numbers.rows.map(row => (row.crowd.campers, row.crowd.far_campers)), campers)

  var ground = List.filled(plan.taps.size, Unrounded {})
  spread(numbers.total.area, catchments.site, catchments, limit, edit ground)
  expect_rounded(numbers.rows.map(row => (row.area, row.far_area)), ground)
}

test "the smallest miss is still reported" {
  grid = Grid { width: 1, height: 1, pixel_mm: 1, west_mm: 0, north_mm: 0 }
  expect audit_line(Audit { checked: 1000, misses: 1, worst_excess: 0.0001 }, grid, 2000)
    == "Checked 1,000 of 2,000 pixels against an exhaustive search: 1 missed the nearest tap, by at most 0.01 m."
}

test "names can't send escape codes to the terminal" {
  var plan = strip()
  plan.name = "\u{1b}[2J"
  plan.taps[0].name = "\u{1b}[2J"
  expect not report_of(plan, 10, 3).contains("\u{1b}")
}

test "reports a real miss of the flood" {
  plan = plan_of(rectangle(0.0, -16.0, 32.0, 0.0), [
    (20.5, -9.5),
    (26.5, -0.5),
    (12.5, -1.5),
    (20.5, -2.5),
  ])
  expect report_of(plan, 32, 100).ends_with(
    "Checked 512 of 512 pixels against an exhaustive search: 6 missed the nearest tap, by at most 1.79 m.\n"
  )
}
