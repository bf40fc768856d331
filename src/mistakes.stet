// Finds the mistakes that would give a plan a misleading report.
import ./grid { Grid, bounds_of }
import ./plan { Limit, Plan }

// `stray_tap` is the index of the tap that's the likeliest to have been mistyped.
pub data TooCoarse { stray_tap: Int? }

pub fn check(plan: Plan, grid: Grid, limit: Limit) {
  claim fails == (10 * grid.pixel_mm > 1000 * limit)

  if grid.pixel_mm > limit * 1000 / 10 { fail TooCoarse { stray_tap: stray_tap(plan) } }
}

// Returns the tap that's farthest outside the boundary's bounding rectangle, the earlier on a tie.
fn stray_tap(plan: Plan) -> Int? {
  site = bounds_of(plan.boundary)
  distances = plan.taps.map(tap => site.squared_distance(tap.at))
  farthest = try distances.max()
  if farthest > 0 { distances.find(farthest) } else { none }
}
