// Refuses a plan that can't be mapped, or whose map would mislead, and words the reason.
import ./catchments { Catchments }
import ./failure { Failure }
import ./geometry { bounds_of }
import ./grid { Grid, fit }
import ./pixel { Side }
import ./plan { Limit, Outline, Plan }

// Returns the plan's catchments, or fails with the first reason to refuse it.
pub fn assign_or_refuse(plan: Plan, size: Side, limit: Limit) -> Catchments {
  claim catchments.assign.calls.size == if check_scale returned _ { 1 } else { 0 }

  check_scale(plan, fit(plan, size), limit)
  catchments.assign(plan, size) catch e {
    fail Failure.bad_plan(match e {
      catchments.EmptySite(_) => "the boundary encloses no pixel: check the plan, or raise --size"
      catchments.StrandedCamp(camp) => "the camping area \"{camp.name}\" covers no pixel of the site: check its outline, or raise --size"
    })
  }
}

fn check_scale(plan: Plan, grid: Grid, limit: Limit) {
  claim fails == (is_under_a_meter(plan.boundary) or 10 * grid.pixel_mm > 1000 * limit)

  if is_under_a_meter(plan.boundary) {
    fail Failure.bad_plan("the boundary is under 1 m across: points are meters, not degrees")
  }

  if grid.pixel_mm > limit * 1000 / 10 {
    fail Failure.bad_plan(too_coarse_message(plan, grid, limit))
  }
}

fn is_under_a_meter(outline: Outline) -> Bool {
  bounds = bounds_of(outline)
  bounds.east - bounds.west < 1000 and bounds.north - bounds.south < 1000
}

fn too_coarse_message(plan: Plan, grid: Grid, limit: Limit) -> Text {
  var message =
    "pixels of {grid.pixel_meters()} m are too coarse for a limit of {limit.with_commas()} m"
  message.add(": raise --size until they're at most a tenth of it")
  if outermost_tap(plan) is some(i) {
    message.add(", or check tap {i + 1}, \"{plan.taps[i].name}\", which is outside the boundary")
  }

  message
}

// Returns the tap that's farthest outside the boundary's bounding rectangle, the earlier on a tie.
// It's the likeliest to have been mistyped.
fn outermost_tap(plan: Plan) -> Int? {
  bounds = bounds_of(plan.boundary)
  distances = plan.taps.map(tap => bounds.squared_distance(tap.at))
  farthest = try distances.max()
  if farthest > 0 { distances.find(farthest) } else { none }
}
