// The pixels of the site that are beyond the limit of every tap. The flood plays no part in this.
import ./catchments { Catchments }
import ./pixel { Pixel }
import ./plan { Limit }
import ./runs { Run }

pub type Dry {
  pub readonly catchments: read Catchments,
  pub readonly taps: List<Pixel>,  // The plan's, and then any that have been added.
  pub readonly reach: Size,        // The largest squared distance that's within the limit.
  pub readonly rows: List<List<Run>>,
}

// No two pixels are this far apart, as a squared distance.
const beyond_any_grid = 1 << 29

pub fn Dry.new(catchments: Catchments, limit: Limit) -> Dry {
  var dry = Dry {
    catchments,
    taps: [],
    reach: Int(min(catchments.grid.reach(limit * 1000), beyond_any_grid)),
    rows: List.filled_by(catchments.grid.height, y => copy catchments.site.row(y)),
  }

  for tap in catchments.taps { dry.add_tap(tap) }
  dry
}

pub fn Dry.is_empty(self) -> Bool { @rows.all(row => row.is_empty()) }

// How many rows or columns a tap reaches on each side of its own.
pub fn Dry.radius(self) -> Size { @reach.isqrt() }

// How many columns a tap reaches on each side of its own, in a row that's `down` from it.
pub fn Dry.half_width(self, down: Int) -> Size { (@reach - down * down).isqrt() }

pub fn Dry.add_tap(edit self, tap: Pixel) {
  radius = @radius()
  for y in max(tap.y - radius, 0)..min(tap.y + radius + 1, @rows.size) {
    half = @half_width(y - tap.y)
    @rows[y] = without(@rows[y], tap.x - half, tap.x + half + 1)
  }

  @taps.push(tap)
}

// Returns the parts of the runs that are outside the columns `from..to`.
fn without(runs: [Run], from: Int, to: Int) -> List<Run> {
  var kept = List<Run>()
  for run in runs {
    if run.from < from {
      kept.push(Run { from: run.from, to: u16(min(Int(run.to), from)) })
    }

    if run.to > to {
      kept.push(Run { from: u16(max(Int(run.from), to)), to: run.to })
    }
  }

  kept
}
