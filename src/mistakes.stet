// Finds the mistakes that would give a plan a misleading report.
import ./grid { Grid, bounds_of, doubled_area }
import ./plan { Camp, Limit, Outline, Plan }

// `stray_tap` is the index of the tap that's the likeliest to have been mistyped.
pub type Mistake = in_degrees | too_coarse(stray_tap: Int?)

pub fn check(plan: Plan, grid: Grid, limit: Limit) {
  claim fails == (is_under_a_meter(plan.boundary) or 10 * grid.pixel_mm > 1000 * limit)

  if is_under_a_meter(plan.boundary) { fail Mistake.in_degrees }
  if grid.pixel_mm > limit * 1000 / 10 { fail Mistake.too_coarse(stray_tap(plan)) }
}

fn is_under_a_meter(outline: Outline) -> Bool {
  bounds = bounds_of(outline)
  bounds.east - bounds.west < 1000 and bounds.north - bounds.south < 1000
}

// Returns the tap that's farthest outside the boundary's bounding rectangle, the earlier on a tie.
fn stray_tap(plan: Plan) -> Int? {
  site = bounds_of(plan.boundary)
  distances = plan.taps.map(tap => site.squared_distance(tap.at))
  farthest = try distances.max()
  if farthest > 0 { distances.find(farthest) } else { none }
}

// The square meters of a camping area that are in the site, and those of its whole outline.
pub data Overhang { mapped: i128, whole: i128 }

// Returns an area's overhang if it has campers, and its `pixels` in the site are under half of it.
pub fn overhang(camp: Camp, pixels: Int, grid: Grid) -> Overhang? {
  mapped = i128(pixels) * grid.pixel_mm * grid.pixel_mm
  doubled = doubled_area(camp.outline)
  if camp.campers == 0 or 4 * mapped >= doubled { return none }
  Overhang { mapped: (mapped + 500_000) / 1_000_000, whole: (doubled + 1_000_000) / 2_000_000 }
}
