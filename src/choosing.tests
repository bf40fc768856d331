import random
import ./catchments { assign }
import ./fixtures { plan_of, rectangle, tangled_plan }
import ./plain_choice
import ./plain_geometry
import ./plan { Camp, Outline }

fn pixels_for(plan: Plan, size: Side, limit: Limit, most: Size = 1000) -> List<(Int, Int)> {
  choose(assign(plan, size), plan, limit, most).map(choice => (choice.pixel.x, choice.pixel.y))
}

// At size 100 a pixel is a meter. The tap is on the west end.
fn lane(camps: [Camp] = []) -> Plan {
  plan_of(rectangle(0.0, 0.0, 100.0, 1.0), [(0.5, 0.5)], camps)
}

test "of spots that gain the same, the farthest from a tap wins, and then the one to the west" {
  expect pixels_for(lane(), 100, 10) == [89, 44, 22, 66, 77, 11, 33, 55].map(x => (x, 0))
}

test "one camper counts for more than any ground" {
  tent = Camp { name: "Tent", campers: 1, outline: rectangle(11.0, 0.0, 12.0, 1.0) }
  expect pixels_for(lane([tent]), 100, 10, 1) == [(21, 0)]
}

test "no tap is added if no pixel is dry" {
  expect pixels_for(lane(), 100, each(99, 100_000_000)).is_empty()
  expect pixels_for(lane(), 100, 98).size == 1
}

test "if the site has no spot, the farthest dry pixel gets the tap" {
  // The tap puts the lane in row 1, and the spots are in the even rows.
  plan = plan_of(rectangle(0.0, 0.0, 100.0, 1.0), [(0.0, 2.0)])
  expect pixels_for(plan, 100, 20) == [(99, 1), (49, 1), (74, 1), (24, 1)]
}

// The first new tap at a limit of 2 m, on pixels of 0.2 m, where the boundary is 20 m long.
fn first_tap(boundary: Outline, tap: Point, camps: [Camp] = []) -> Choice {
  plan = plan_of(boundary, [tap], camps)
  choose(assign(plan, 100), plan, 2, 1)[0]
}

test "a tap's gain is counted from the pixel of its rounded position" {
  // The pixel that's chosen is 89, at 17.9 m, from where it would gain 21.
  expect first_tap(rectangle(0.0, -0.2, 20.0, 0.0), (0.0, 0.0))
    == Choice { at: (18.0, 0.0), pixel: Pixel { x: 90, y: 0 }, gain: Gain { pixels: 20 } }
}

test "a tap whose nearest whole meter would gain nothing takes the next" {
  // The lane has no spot, so the field's last is chosen, at 4.25 m. There's a tap at 4 m already.
  boundary: Outline = [(0.0, 0.1), (4.4, 0.1), (4.4, 0.0), (10.0, 0.0), (10.0, -0.1), (0.0, -0.1)]
  plan = plan_of(boundary, [(1.0, 0.0), (4.0, 0.0)])
  expect choose(assign(plan, 100), plan, 2, 1)
    == [Choice { at: (5.0, 0.0), pixel: Pixel { x: 50, y: 1 }, gain: Gain { pixels: 10 } }]
}

test "a tap whose nearest whole meter is beyond the grid takes the next" {
  // The pixel that's chosen is in the tent's row, at 0.7 m north, and the grid ends at 0.8 m.
  tent = Camp { name: "Tent", campers: 1, outline: rectangle(19.8, 0.6, 20.0, 0.8) }
  expect first_tap(rectangle(0.0, -0.2, 20.0, 0.8), (0.0, 0.0), [tent]).at == (18.0, 0.0)
}

test "a lane that has no whole meter keeps its taps at the centers of pixels" {
  // With the second tap, the grid contains the whole meters to the south, but the site doesn't.
  tap = each((0.0, 0.6), (0.0, -1.0))
  expect first_tap(rectangle(0.0, 0.4, 20.0, 0.6), tap).at == (17.9, 0.5)
}

// Invents a long site that has a field at each end, and a lane between them that may miss the
// spots. At size 90, it's several blocks long.
fn dumbbell(seed: Int) -> Plan {
  var rng = random.new(seed)
  (west, east) = (F64(rng.between(3, 30)), F64(rng.between(60, 87)))
  south = F64(rng.below(5))
  north = south + F64(rng.between(1, 2))
  boundary: Outline = [
    (0.0, 0.0),
    (west, 0.0),
    (west, south),
    (east, south),
    (east, 0.0),
    (90.0, 0.0),
    (90.0, 6.0),
    (east, 6.0),
    (east, north),
    (west, north),
    (west, 6.0),
    (0.0, 6.0),
  ]
  camps = List.filled_by(rng.below(3), _ => {
    from = F64(rng.below(88))
    outline = rectangle(from, 0.0, from + F64(rng.between(2, 40)), 6.0)
    Camp { name: "Oak", campers: u32(rng.below(20)), outline }
  })

  taps: List<Point> =
    List.filled_by(rng.between(1, 2), _ => (F64(rng.below(90)), F64(rng.below(7))))
  plan_of(boundary, taps, camps)
}

// The same plan, with each of its points moved.
fn moved(plan: Plan, move: fn(Point) -> Point) -> Plan {
  plan_of(
    plan.boundary.map(point => move(point)),
    plan.taps.map(tap => move(tap.at)),
    plan.camps.map(camp => Camp { ..camp, outline: camp.outline.map(point => move(point)) }),
  )
}

// The same plan, running from south to north.
fn turned(plan: Plan) -> Plan { moved(plan, ((x, y)) => (y, x)) }

type SmallLimit = Int where 10 <= it <= 32
type FewTaps = Int where 1 <= it <= 12

test "the choices are those of a search of every spot" (
  seed: u32,
  is_turned: Bool,
  limit: SmallLimit,
  most: FewTaps,
) {
  plan = if is_turned { turned(dumbbell(seed)) } else { dumbbell(seed) }
  catchments = assign(plan, 90)
  expect choose(catchments, plan, limit, most) == plain_choice.choose(catchments, plan, limit, most)
}

type Shift = Int where -999 <= it <= 999
type ShortLimit = Int where 3 <= it <= 9

test "on pixels of 0.3 m from any origin, the taps are those of the plain way" (
  seed: u32,
  is_turned: Bool,
  east_mm: Shift,
  north_mm: Shift,
  limit: ShortLimit,
  most: FewTaps,
) {
  plan = if is_turned { turned(dumbbell(seed)) } else { dumbbell(seed) }
  small =
    moved(plan, ((x, y)) => (0.3 * x + F64(east_mm) / 1000.0, 0.3 * y + F64(north_mm) / 1000.0))
  catchments = assign(small, 90)
  expect choose(catchments, small, limit, most)
    == plain_choice.choose(catchments, small, limit, most)
}

type Shrink = Int where 1 <= it <= 16

// The edges slope, so they cut through pixels, which are from 3 m wide down to 0.2 m.
test "whatever the boundary, no new tap is more than a millimeter outside it" (
  seed: u32,
  shrink: Shrink,
  shift: (Shift, Shift)?,
) {
  (east_mm, north_mm) = shift else (0, 0)
  tangled = tangled_plan(seed)
  plan = moved(
    plan_of(tangled.boundary, [tangled.boundary[0]]),
    ((x, y)) => (x / F64(shrink) + F64(east_mm) / 1000.0, y / F64(shrink) + F64(north_mm) / 1000.0),
  )
  catchments = assign(plan, 36)
  limit = (10 * catchments.grid.pixel_mm).ceil_div(1000)
  choices = choose(catchments, plan, limit, 1000)
  for choice in choices {
    expect plain_geometry.distance_outside(plan.boundary, choice.at) <= 1.0
  }

  expect choices == plain_choice.choose(catchments, plan, limit, 1000)
}
