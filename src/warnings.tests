import ./catchments { assign }
import ./fixtures { plan_of, rectangle, strip, tangled_plan }
import ./plain_choice
import ./plain_geometry
import ./report

// The lines between a report's table and its verdict.
fn warnings_of(plan: Plan, size: Int, limit: Limit) -> List<Text> {
  text = report.write(plan, assign(plan, size), limit, 1000)
  lines = text.cut_text("Whole site").1?.lines() else panic("a report has a table")
  lines[2..lines.size - 2].map(line => "{line}")
}

fn outline_at(origin: (Int, Int), corners: [(Int, Int)]) -> Outline {
  corners.map(((x, y)) => (F64(origin.0 + x), F64(origin.1 + y)))
}

test "explains a tap that has no catchment because it shares a pixel" {
  plan = plan_of(rectangle(0.0, 0.0, 4.0, 4.0), [(1.2, 1.2), (1.7, 1.7)])
  text = report.write(plan, assign(plan, 4), 100, 1000)
  expect text.contains("2  T2               0        0        0           -  ")
  expect text.contains("Tap 2 is on the same pixel as tap 1, whose row counts for both.\n")
}

test "names a camping area that's nearly all off the site" {
  camp = Camp { name: "Overflow", campers: 5000, outline: rectangle(399.0, 100.0, 700.0, 200.0) }
  var plan = plan_of(rectangle(0.0, 0.0, 400.0, 300.0), [(380.0, 150.0)], [camp])
  (plan.name, plan.taps[0].name) = ("Strip", "Gate")
  expect report.write(plan, assign(plan, 400), 100, 100_000) == """
    Strip
    400 x 300 pixels of 1 m, which can put a distance off by 1.42 m

    #  Tap          Pixels  Area m²  Campers  Farthest m  Too far m²  Campers too far
    1  Gate        120,000  120,000    5,000      408.54     100,420                0
       Whole site  120,000  120,000    5,000      408.54     100,420                0

    Only 100 of the 30,100 m² of camping area "Overflow" are mapped, and all its campers are counted there.
    83.7% of the ground is more than 100 m from a tap, with 0 of the campers.
    Checked 100,000 of 120,000 pixels against an exhaustive search: none missed its nearest tap.

    """
}

test "such areas come in the plan's order, between the shared pixels and the verdict" {
  var plan = plan_of(rectangle(0.0, 0.0, 200.0, 100.0), [(31.0, 51.0), (31.5, 51.0), (171.0, 51.0)])
  plan.name = "Edges"
  for i, name in ["Gate", "Twin", "Lane"] { plan.taps[i].name = name }
  plan.camps = [
    Camp { name: "West", campers: 300, outline: rectangle(-52.0, 0.0, 50.0, 40.0).reversed() },
    Camp { name: "Half", campers: 200, outline: rectangle(150.0, 0.0, 250.0, 40.0) },
    Camp { name: "Empty", campers: 0, outline: rectangle(190.0, 50.0, 400.0, 90.0) },
    Camp { name: "East", campers: 100, outline: rectangle(180.0, 60.0, 300.0, 100.0) },
  ]
  expect report.write(plan, assign(plan, 100), 50, 100_000) == """
    Edges
    100 x 50 pixels of 2 m, which can put a distance off by 2.83 m

    #  Tap         Pixels  Area m²  Campers  Farthest m  Too far m²  Campers too far
    1  Gate         2,550   10,200      300       86.03       3,400               28
    2  Twin             0        0        0           -           0                0
    3  Lane         2,450    9,800      300       84.41       3,164               25
       Whole site   5,000   20,000      600       86.03       6,564               53

    Tap 2 is on the same pixel as tap 1, whose row counts for both.
    Only 2,000 of the 4,080 m² of camping area "West" are mapped, and all its campers are counted there.
    Only 800 of the 4,800 m² of camping area "East" are mapped, and all its campers are counted there.
    32.9% of the ground is more than 50 m from a tap, with 53 of the campers.
    Checked 5,000 of 5,000 pixels against an exhaustive search: none missed its nearest tap.

    """
}

// The lines about one area on the strip, whose pixels are 10 cm here.
fn overhangs_of(outline: Outline, name: Str = "Oak") -> List<Text> {
  overhangs_in(warnings_of(strip([Camp { name, campers: 1, outline }]), 100, 3))
}

fn overhangs_in(lines: [Text]) -> List<Text> { lines.filter(line => line.starts_with("Only")) }

test "the areas are compared before they're rounded, and halves are rounded up" {
  expect overhangs_of(rectangle(-1.4, 0.0, 1.4, 1.0)) == []
  expect overhangs_of(rectangle(-1.501, 0.0, 1.5, 1.0))[0].starts_with("Only 2 of the 3 m²")
  expect overhangs_of(rectangle(-4.0, 0.0, 0.5, 1.0))[0].starts_with("Only 1 of the 5 m²")
  expect overhangs_of(rectangle(-4.099, 0.0, 0.4, 1.0))[0].starts_with("Only 0 of the 4 m²")
}

test "an outline whose area is too large for an Int is still named" {
  corners = rectangle(-1e8, -1e8, 1e8, 1e8)
  expect overhangs_of(List.filled_by(4 * 251, i => corners[i % 4]))[0]
    .starts_with("Only 20 of the 10,040,000,000,000,000,000 m²")
}

test "an area's name never breaks its line" {
  character = each("\n", "\r", "\u{1b}", "\u{85}", "\u{2028}", "\u{2029}")
  expect overhangs_of(rectangle(-2.0, 0.0, 1.0, 1.0), "A{character}B") == [
    "Only 1 of the 3 m² of camping area \"A\u{fffd}B\" are mapped, and all its campers are counted there.",
  ]
}

type Length = Int where 1 <= it <= 8
type Shift = Int where 0 <= it <= 16

// A rectangle that reaches `inside` meters into the site and `outside` meters out of its east side,
// and then a triangle that's `point` meters long.
data Field { inside: Length, outside: Shift, point: Shift, breadth: Length, is_clockwise: Bool }

test "an area is named just if it has campers and under half of it is mapped" (
  fields: List<(Field, u8)>,
  origin: (i16, i16),
) {
  at = (3000 * Int(origin.0), 3000 * Int(origin.1))
  var camps = List<Camp>(), expected = List<Text>()
  for i, (Field { inside, outside, point, breadth, is_clockwise }, campers) in fields {
    var outline =
      outline_at(at, [(-inside, 0), (outside + point, 0), (outside, breadth), (-inside, breadth)])
    if is_clockwise { outline.reverse() }
    camps.push(Camp { name: "F{i}", campers, outline })

    (mapped, whole) = (inside * breadth, F64(breadth) * (F64(inside + outside) + F64(point) / 2.0))
    if campers > 0 and F64(mapped) < whole / 2.0 {
      expected.push(
        "Only {mapped} of the {whole.round()} m² of camping area \"F{i}\" are mapped, and all its campers are counted there."
      )
    }
  }

  boundary = outline_at(at, [(-8, 0), (0, 0), (0, 8), (-8, 8)])
  expect overhangs_in(warnings_of(plan_of(boundary, [boundary[0]], camps), 16, 100)) == expected
}

// On so few places, edges often touch, overlap or have no length.
type Place = Int where 0 <= it <= 4
type Corners = List<(Place, Place)> where 3 <= it.size <= 9

// The lines that would be right for an outline, of which the report has to give one.
fn lines_for(subject: Str, outline: Outline) -> List<Text> {
  plain_geometry.crossings(outline).map(((i, j)) => {
    edges = "edge {i + 1}-{i + 2} meets edge {j + 1}-{(j + 1) % outline.size + 1}"
    "{subject} crosses itself where {edges}: check its corners."
  })
}

test "each outline that crosses itself gets one line, in order, and no other does" (
  drawn: Corners,
  areas: List<Corners>,
) {
  // The boundary goes on around a field to the south, so that the site is never empty.
  boundary = outline_at((0, 0), drawn.map(((x, y)) => (x, y)) + [(9, 0), (9, -9), (0, -9)])
  camps = List.filled_by(areas.size, i => Camp {
    name: "F{i}",
    campers: 0,
    outline: outline_at((0, 0), areas[i].map(((x, y)) => (x, y))),
  })

  var expected: List<List<Text>> = [lines_for("The boundary", boundary)]
  for camp in camps {
    expected.push(lines_for("Camping area \"{camp.name}\"", camp.outline))
  }

  expected.retain(choices => not choices.is_empty())

  lines = warnings_of(plan_of(boundary, [boundary[0]], camps), 13, 100)
  expect lines.size == expected.size
  for i, line in lines { expect expected[i].has(line) }
}

test "corners are numbered without commas, and an area's name never breaks that line" {
  outline = outline_at((0, 0), List.filled(1200, (0, 0)) + [(2, 0), (0, 2), (2, 2)])
  expect warnings_of(strip([Camp { name: "A\nB", campers: 0, outline }]), 10, 3) == [
    "Camping area \"A\u{fffd}B\" crosses itself where edge 1201-1202 meets edge 1203-1: check its corners.",
  ]
}

type ShortLimit = Int where 1 <= it <= 60

test "a tap is named just if it's beyond the limit from every pixel of the site" (
  seed: u32,
  limit: ShortLimit,
) {
  plan = tangled_plan(seed)
  catchments = assign(plan, 22)
  site_pixels = plain_choice.pixels_of(catchments, catchments.site).size
  var expected = List<Text>()
  for i, tap in catchments.taps {
    if plain_choice.dry_pixels(catchments, limit, [tap]).size == site_pixels {
      expected.push(
        "Tap {i + 1}, \"T{i + 1}\", is more than {limit} m from the site: check its position."
      )
    }
  }

  lines = warnings_of(plan, 22, limit)
  expect lines.filter(line => line.ends_with("check its position.")) == expected
}

test "a distant tap's name never breaks its line, and the limit has commas" {
  var plan = plan_of(rectangle(0.0, 0.0, 500.0, 500.0), [(3000.0, 0.0)])
  plan.taps[0].name = "A\nB"
  expect warnings_of(plan, 30, 2000)
    == ["Tap 1, \"A\u{fffd}B\", is more than 2,000 m from the site: check its position."]
}
