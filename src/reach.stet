// Which pixels are within a tap's reach. A *reach* is the largest squared distance, in pixels,
// that's within some distance on the ground.
import ./catchments { Catchments }
import ./grid { Grid }
import ./pixel { Pixel, beyond_any_grid, max_side }
import ./plan { Limit }
import ./runs { Run, covers, is_ordered }

// Caps the grid's exact reach, which keeps it small and changes nothing for any pixel.
pub fn reach_of(grid: Grid, mm: Size) -> Size { Int(min(grid.reach(mm), beyond_any_grid)) }

// How many rows or columns a tap reaches on each side of its own.
pub fn radius_of(reach: Size) -> Size {
  claim every down: Int { (down * down <= reach) == (-result <= down <= result) }

  reach.isqrt()
}

// How many columns a tap reaches on each side of its own, in a row that's `down` from it.
pub fn half_width(reach: Size, down: Int) -> Size {
  claim every across: Int {
    (across * across + down * down <= reach) == (-result <= across <= result)
  }

  (reach - down * down).isqrt()
}

pub fn is_far_from_site(tap: Pixel, catchments: Catchments, limit: Limit) -> Bool {
  // It's beyond the limit from every pixel of the site.
  claim result == every y: Int {
    every x: Int {
      if covers(catchments.site.row(y), x) {
        tap.squared_distance_to(x, y) > catchments.grid.reach(limit * 1000)
      }
    }
  }

  // Most taps are on the site, so their own row settles it.
  (site, reach) = (catchments.site, reach_of(catchments.grid, limit * 1000))
  if reaches_row(tap, reach, site.row(tap.y), tap.y) { return false }

  radius = radius_of(reach)
  (top, bottom) = (max(tap.y - radius, Int(site.top)), min(tap.y + radius + 1, site.bottom()))

  // Capping the reach changes nothing on a grid, and the rows that the loop skips are too far.
  prove every y: Int {
    every x: Int {
      if covers(site.row(y), x) {
        tap.squared_distance_to(x, y) < beyond_any_grid
          and (top <= y < bottom or tap.squared_distance_to(x, y) > reach)
      }
    }
  } by {
    // Without these steps, the proof takes a long search.
    prove if covers(site.row(y), x) { 0 <= x < max_side and 0 <= y < max_side }
    reach_ends_at_radius(tap, x, y, reach, radius)
  }

  for y in top..bottom {
    invariant every above in top..y {
      every x: Int {
        if covers(site.row(above), x) { tap.squared_distance_to(x, above) > reach }
      }
    }

    if reaches_row(tap, reach, site.row(y), y) { return false }
  }

  true
}

fn reaches_row(tap: Pixel, reach: Size, runs: [Run], y: Int) -> Bool {
  proved require is_ordered(runs)
  claim result == any x: Int { covers(runs, x) and tap.squared_distance_to(x, y) <= reach }

  half = half_width(reach, y - tap.y)
  first = runs.get(runs.partition_point(run => run.to <= tap.x - half)) else return false
  spec x = max(first.from, tap.x - half)
  prove if first.from <= tap.x + half { covers(runs, x) and tap.squared_distance_to(x, y) <= reach }
  first.from <= tap.x + half
}

proof fn reach_ends_at_radius(tap: Pixel, x: Int, y: Int, reach: Size, radius: Size) {
  require reach < (radius + 1) * (radius + 1)
  claim tap.y - radius <= y <= tap.y + radius or tap.squared_distance_to(x, y) > reach
}
