import ./catchments { assign }
import ./fixtures { pitched_plan, rectangle, strip }
import ./pixel { Pixel }
import ./plain_choice

// What a tap in the strip's north-east corner gains at a limit of 3 m, which is 5 of its 20 pixels.
fn corner_gain(crowds: [u32]) -> Gain {
  outline = rectangle(0.0, 0.0, 10.0, 2.0)
  plan = strip(crowds.map(campers => Camp { name: "Oak", campers, outline }))
  catchments = assign(plan, 10)
  Block { left: 9, top: 0, spacing: 1 }.gains(
    Dry(catchments, 3),
    camping_in(catchments, plan.camps),
  )[0]
}

test "the areas' shares are added together, and then rounded, halves up" {
  expect corner_gain([]) == Gain { campers: 0, pixels: 5 }
  expect corner_gain([1]).campers == 0
  expect corner_gain([2]).campers == 1
  expect corner_gain([1, 1, 1]).campers == 1
  expect corner_gain([2, 2, 0]).campers == 1
  expect corner_gain([u32.max_value(); 5]).campers == 5 * (1 << 30) - 1
}

test "the gain is the same however the campers on some ground are grouped" (groups: List<u8>) {
  together = u32(groups.sum(campers => Int(campers)))
  expect corner_gain(groups.map(campers => u32(campers))) == corner_gain([together])
}

type Corner = Int where 0 <= it < 20
type Spacing = Int where 1 <= it <= 4
type SmallLimit = Int where 1 <= it <= 40
type Areas = Int where 0 <= it <= 3

test "each spot gains what a count of the pixels gives" (
  seed: u32,
  areas: Areas,
  left: Corner,
  top: Corner,
  spacing: Spacing,
  limit: SmallLimit,
) {
  plan = pitched_plan(seed, areas, 255)
  catchments = assign(plan, 20)
  dry = plain_choice.dry_pixels(catchments, limit, catchments.taps)
  block = Block { left, top, spacing }
  for i, gain in block.gains(Dry(catchments, limit), camping_in(catchments, plan.camps)) {
    spot = Pixel { x: left + i % side * spacing, y: top + i / side * spacing }
    expect gain == plain_choice.gain_at(spot, dry, catchments, plan.camps, limit)
  }
}
