import random
import ./catchments { assign }
import ./fixtures { plan_of, rectangle }
import ./plain_choice
import ./plan { Outline, Plan, Point }

fn pixels_for(plan: Plan, size: Side, limit: Limit, most: Size = 1000) -> List<(Int, Int)> {
  choose(assign(plan, size), plan.camps, limit, most)
    .map(choice => (choice.pixel.x, choice.pixel.y))
}

// At size 100 a pixel is a meter. The tap is on the west end.
fn lane(camps: [Camp] = []) -> Plan {
  plan_of(rectangle(0.0, 0.0, 100.0, 1.0), [(0.5, 0.5)], camps)
}

test "of spots that gain the same, the farthest from a tap wins, and then the one to the west" {
  expect pixels_for(lane(), 100, 10) == [89, 44, 22, 66, 77, 11, 33, 55].map(x => (x, 0))
}

test "one camper counts for more than any ground" {
  tent = Camp { name: "Tent", campers: 1, outline: rectangle(11.0, 0.0, 12.0, 1.0) }
  expect pixels_for(lane([tent]), 100, 10, 1) == [(21, 0)]
}

test "no tap is added if no pixel is dry" {
  expect pixels_for(lane(), 100, each(99, 100_000_000)).is_empty()
  expect pixels_for(lane(), 100, 98).size == 1
}

test "if the site has no spot, the farthest dry pixel gets the tap" {
  // The tap puts the lane in row 1, and the spots are in the even rows.
  plan = plan_of(rectangle(0.0, 0.0, 100.0, 1.0), [(0.0, 2.0)])
  expect pixels_for(plan, 100, 20) == [(99, 1), (49, 1), (74, 1), (24, 1)]
}

// Invents a long site that has a field at each end, and a lane between them that may miss the
// spots. At size 90, it's several blocks long.
fn dumbbell(seed: Int) -> Plan {
  var rng = random.new(seed)
  (west, east) = (F64(rng.between(3, 30)), F64(rng.between(60, 87)))
  south = F64(rng.below(5))
  north = south + F64(rng.between(1, 2))
  boundary: Outline = [
    (0.0, 0.0),
    (west, 0.0),
    (west, south),
    (east, south),
    (east, 0.0),
    (90.0, 0.0),
    (90.0, 6.0),
    (east, 6.0),
    (east, north),
    (west, north),
    (west, 6.0),
    (0.0, 6.0),
  ]
  camps = List.filled_by(rng.below(3), _ => {
    from = F64(rng.below(88))
    outline = rectangle(from, 0.0, from + F64(rng.between(2, 40)), 6.0)
    Camp { name: "Oak", campers: u32(rng.below(20)), outline }
  })

  taps: List<Point> =
    List.filled_by(rng.between(1, 2), _ => (F64(rng.below(90)), F64(rng.below(7))))
  plan_of(boundary, taps, camps)
}

// The same plan, running from south to north.
fn turned(plan: Plan) -> Plan {
  plan_of(
    plan.boundary.map(((x, y)) => (y, x)),
    plan.taps.map(tap => (tap.at.1, tap.at.0)),
    plan.camps.map(camp => Camp { ..camp, outline: camp.outline.map(((x, y)) => (y, x)) }),
  )
}

type SmallLimit = Int where 10 <= it <= 32
type FewTaps = Int where 1 <= it <= 12

test "the choices are those of a search of every spot" (
  seed: u32,
  is_turned: Bool,
  limit: SmallLimit,
  most: FewTaps,
) {
  plan = if is_turned { turned(dumbbell(seed)) } else { dumbbell(seed) }
  catchments = assign(plan, 90)
  expect choose(catchments, plan.camps, limit, most)
    == plain_choice.choose(catchments, plan.camps, limit, most)
}
