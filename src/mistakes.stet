// Finds the mistakes that would give a plan a misleading report.
import ./catchments { Catchments }
import ./dry { half_width, reach_of }
import ./grid { Grid, bounds_of, doubled_area }
import ./pixel { Pixel, max_side }
import ./plan { Camp, Limit, Outline, Plan }
import ./runs { Run, covers, is_ordered }

// `stray_tap` is the index of the tap that's the likeliest to have been mistyped.
pub type Mistake = in_degrees | too_coarse(stray_tap: Int?)

pub fn check(plan: Plan, grid: Grid, limit: Limit) {
  claim fails == (is_under_a_meter(plan.boundary) or 10 * grid.pixel_mm > 1000 * limit)

  if is_under_a_meter(plan.boundary) { fail Mistake.in_degrees }
  if grid.pixel_mm > limit * 1000 / 10 { fail Mistake.too_coarse(stray_tap(plan)) }
}

fn is_under_a_meter(outline: Outline) -> Bool {
  bounds = bounds_of(outline)
  bounds.east - bounds.west < 1000 and bounds.north - bounds.south < 1000
}

// Returns the tap that's farthest outside the boundary's bounding rectangle, the earlier on a tie.
fn stray_tap(plan: Plan) -> Int? {
  site = bounds_of(plan.boundary)
  distances = plan.taps.map(tap => site.squared_distance(tap.at))
  farthest = try distances.max()
  if farthest > 0 { distances.find(farthest) } else { none }
}

// The square meters of a camping area that are in the site, and those of its whole outline.
pub data Overhang { mapped: i128, whole: i128 }

// Returns an area's overhang if it has campers, and its `pixels` in the site are under half of it.
pub fn overhang(camp: Camp, pixels: Int, grid: Grid) -> Overhang? {
  mapped = i128(pixels) * grid.pixel_mm * grid.pixel_mm
  doubled = doubled_area(camp.outline)
  if camp.campers == 0 or 4 * mapped >= doubled { return none }
  Overhang { mapped: (mapped + 500_000) / 1_000_000, whole: (doubled + 1_000_000) / 2_000_000 }
}

pub fn is_far_from_site(tap: Pixel, catchments: Catchments, limit: Limit) -> Bool {
  // It's beyond the limit from every pixel of the site.
  claim result == every y: Int {
    every x: Int {
      if covers(catchments.site.row(y), x) {
        tap.squared_distance_to(x, y) > catchments.grid.reach(limit * 1000)
      }
    }
  }

  // Most taps are on the site, so their own row settles it.
  (site, reach) = (catchments.site, reach_of(catchments.grid, limit))
  if reaches_row(tap, reach, site.row(tap.y), tap.y) { return false }

  radius = reach.isqrt()
  (top, bottom) = (max(tap.y - radius, Int(site.top)), min(tap.y + radius + 1, site.bottom()))

  // Capping the reach changes nothing on a grid, and the rows that the loop skips are too far.
  prove every y: Int {
    every x: Int {
      if covers(site.row(y), x) {
        tap.squared_distance_to(x, y) < 1 << 29
          and (top <= y < bottom or tap.squared_distance_to(x, y) > reach)
      }
    }
  } by {
    // Without these steps, the proof takes a long search.
    prove if covers(site.row(y), x) { 0 <= x < max_side and 0 <= y < max_side }
    distance_bounds(tap, x, y, reach, radius)
  }

  for y in top..bottom {
    invariant every above in top..y {
      every x: Int {
        if covers(site.row(above), x) { tap.squared_distance_to(x, above) > reach }
      }
    }

    if reaches_row(tap, reach, site.row(y), y) { return false }
  }

  true
}

fn reaches_row(tap: Pixel, reach: Size, runs: [Run], y: Int) -> Bool {
  proved require is_ordered(runs)
  claim result == any x: Int { covers(runs, x) and tap.squared_distance_to(x, y) <= reach }

  half = half_width(reach, y - tap.y)
  first = runs.get(runs.partition_point(run => run.to <= tap.x - half)) else return false
  spec x = max(first.from, tap.x - half)
  prove if first.from <= tap.x + half { covers(runs, x) and tap.squared_distance_to(x, y) <= reach }
  first.from <= tap.x + half
}

proof fn distance_bounds(tap: Pixel, x: Int, y: Int, reach: Size, radius: Size) {
  require reach < (radius + 1) * (radius + 1)
  claim if 0 <= x < max_side and 0 <= y < max_side { tap.squared_distance_to(x, y) < 1 << 29 }
  claim tap.y - radius <= y <= tap.y + radius or tap.squared_distance_to(x, y) > reach
}
