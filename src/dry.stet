// The pixels of the site that are beyond the limit of every tap. The flood plays no part in this.
import ./catchments { Catchments }
import ./pixel { Pixel, beyond_any_grid }
import ./plan { Limit }
import ./reach { half_width, radius_of, reach_of }
import ./runs { Run, covers }

pub type Dry {
  pub readonly catchments: read Catchments,
  pub readonly taps: List<Pixel>,  // The plan's, and then any that have been added.
  pub readonly reach: Size,        // The largest squared distance that's within the limit.
  pub readonly rows: List<List<Run>>,
}
  claim @rows.size == @catchments.grid.height
  claim every row in @rows { has_no_empty_run(row) }
  claim every y, row in @rows {
    every x: Int { holds(row, x) == @has(x, y) }
  }

// Whether a pixel is dry.
pub spec fn Dry.has(self, x: Int, y: Int) -> Bool {
  covers(@catchments.site.row(y), x)
    and every tap in @taps { tap.squared_distance_to(x, y) > @reach }
}

// Whether a tap at this place would gain a pixel.
pub spec fn Dry.is_reached_from(self, tap_x: Int, tap_y: Int) -> Bool {
  any y: Int {
    any x: Int {
      @has(x, y) and (x - tap_x) * (x - tap_x) + (y - tap_y) * (y - tap_y) <= @reach
    }
  }
}

pub spec fn holds(runs: [Run], x: Int) -> Bool {
  any run in runs { run.from <= x < run.to }
}

spec fn has_no_empty_run(runs: [Run]) -> Bool {
  every run in runs { run.from < run.to }
}

pub fn Dry.new(catchments: Catchments, limit: Limit) -> Dry {
  claim identical(result.catchments, catchments) and result.taps == catchments.taps
  claim result.reach == min(catchments.grid.reach(limit * 1000), beyond_any_grid)

  var dry = Dry {
    catchments,
    taps: [],
    reach: reach_of(catchments.grid, limit * 1000),
    rows: List.filled_by(catchments.grid.height, y => copy catchments.site.row(y)),
  }

  for tap in catchments.taps { dry.add_tap(tap) }
  dry
}

pub fn Dry.is_empty(self) -> Bool {
  claim if result {
    every y: Int {
      every x: Int { not @has(x, y) }
    }
  }

  @rows.all(row => row.is_empty())
}

pub fn Dry.add_tap(edit self, tap: Pixel) {
  claim @taps == old @taps + [tap]
  claim identical(@catchments, old @catchments) and @reach == old @reach

  // The tap reaches no pixel in the rows that the loop leaves alone.
  radius = radius_of(@reach)
  prove every y: Int {
    every x: Int {
      tap.y - radius <= y <= tap.y + radius or tap.squared_distance_to(x, y) > @reach
    }
  }

  for y in max(tap.y - radius, 0)..min(tap.y + radius + 1, @rows.size) {
    @rows[y] = beyond(@rows[y], y, tap, @reach)
  }

  @taps.push(tap)
}

// Returns the parts of row `y`'s runs that are beyond the tap's reach.
fn beyond(runs: [Run], y: Int, tap: Pixel, reach: Size) -> List<Run> {
  proved require has_no_empty_run(runs)
  claim has_no_empty_run(result)
  claim every x: Int {
    holds(result, x) == (holds(runs, x) and tap.squared_distance_to(x, y) > reach)
  }

  half = half_width(reach, y - tap.y)
  (from, to) = (tap.x - half, tap.x + half + 1)
  var kept = List<Run>()
  for i, run in runs {
    invariant every x: Int {
      holds(kept, x) == (holds(runs[..i], x) and not (from <= x < to))
    }

    if run.from < from {
      kept.push(Run { from: run.from, to: u16(min(Int(run.to), from)) })
    }

    if run.to > to {
      kept.push(Run { from: u16(max(Int(run.from), to)), to: run.to })
    }
  }

  kept
}
