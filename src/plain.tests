// The plain way to find each pixel's tap and distance, for tests to compare with.
import ./catchments { Catchments }
import ./flood
import ./pixel { Pixel }
import ./runs { Rows }

// Returns the tap of each pixel that's in the site, row by row.
pub fn pixel_taps(catchments: Catchments) -> List<Int?> {
  (width, height) = (catchments.grid.width, catchments.grid.height)
  nearest = flood.nearest_taps(width, height, catchments.taps)
  List.filled_by(width * height, i => {
    if holds(catchments.site, i % width, i / width) { Int(nearest[i]) } else { none }
  })
}

pub fn holds(rows: Rows, x: Int, y: Int) -> Bool { rows.row(y).any(run => run.from <= x < run.to) }

pub fn squared_distance(catchments: Catchments, index: Int, tap: Int) -> Int {
  width = catchments.grid.width
  Pixel { x: index % width, y: index / width }.squared_distance(catchments.taps[tap])
}
