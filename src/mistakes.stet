// Finds the mistakes that would give a plan a misleading report.
import ./grid { Grid, bounds_of }
import ./plan { Limit, Outline, Plan }

// `stray_tap` is the index of the tap that's the likeliest to have been mistyped.
pub type Mistake = in_degrees | too_coarse(stray_tap: Int?)

pub fn check(plan: Plan, grid: Grid, limit: Limit) {
  claim fails == (is_under_a_meter(plan.boundary) or 10 * grid.pixel_mm > 1000 * limit)

  if is_under_a_meter(plan.boundary) { fail Mistake.in_degrees }
  if grid.pixel_mm > limit * 1000 / 10 { fail Mistake.too_coarse(stray_tap(plan)) }
}

fn is_under_a_meter(outline: Outline) -> Bool {
  bounds = bounds_of(outline)
  bounds.east - bounds.west < 1000 and bounds.north - bounds.south < 1000
}

// Returns the tap that's farthest outside the boundary's bounding rectangle, the earlier on a tie.
fn stray_tap(plan: Plan) -> Int? {
  site = bounds_of(plan.boundary)
  distances = plan.taps.map(tap => site.squared_distance(tap.at))
  farthest = try distances.max()
  if farthest > 0 { distances.find(farthest) } else { none }
}
