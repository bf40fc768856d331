// Works out what a new tap would gain, for a block of spots at a time.
import ./catchments { Catchments }
import ./dry { Dry, holds }
import ./pixel { Coordinate, Pixel, Side }
import ./plan { Camp }
import ./reach { half_width, radius_of }
import ./runs { Rows, Run, each_within }

pub data Gain { campers: Int = 0, pixels: Int = 0 }

// Shares are added up in fractions of a camper. Each pixel's is rounded up, so that an exact half
// goes up too. That adds under 2^-36 of a camper for a whole area, which has at most 2^28 pixels,
// and so is too little to change how one area's share is rounded.
const one_camper: i128 = 1 << 64

// The part of a camping area that's in the site, and the share of its campers on each pixel.
pub type Camping { area: read Rows, density: i128 }

// Leaves out the areas that have no campers, which may have no pixels either.
pub fn camping_in(catchments: Catchments, camps: [Camp]) -> List<Camping> {
  var camping = List<Camping>()
  for i, camp in camps {
    area = catchments.camps[i]
    if camp.campers > 0 {
      pixels = area.pixels()
      camping.push(Camping { area, density: (one_camper * camp.campers + pixels - 1) / pixels })
    }
  }

  camping
}

// A block is a square with this many spots on each side, which may go beyond the grid.
pub const side = 32

pub data Block { left: Coordinate, top: Coordinate, spacing: Side }

pub fn Block.x(self, column: Int) -> Int { @left + column * @spacing }
pub fn Block.y(self, row: Int) -> Int { @top + row * @spacing }

// Visits the block's columns that are in one of the runs, from west to east.
pub inline fn Block.each_column(self, runs: [Run], visit: fn(Int)) {
  for run in near(runs, @left, @x(side)) {
    first = max(Int(run.from) - @left, 0).ceil_div(@spacing)
    for column in first..min((Int(run.to) - @left).ceil_div(@spacing), side) {
      prove run.from <= @x(column) < run.to and holds(runs, @x(column))
      visit(column)
    }
  }
}

pub fn at(pixel: Pixel, dry: Dry, camping: [Camping]) -> Gain {
  Block { left: pixel.x, top: pixel.y, spacing: 1 }.gains(dry, camping)[0]
}

// Returns the gain of each spot, row by row.
pub fn Block.gains(self, dry: Dry, camping: [Camping]) -> List<Gain> {
  claim every i, gain in result {
    if gain.pixels > 0 { dry.is_reached_from(@x(i % side), @y(i / side)) }
  }

  ground = @count(dry, dry.catchments.site) else return List.filled(side * side, Gain {})
  var shares = List.filled(ground.size, i128(0))
  for camp in camping {
    counts = @count(dry, camp.area) else continue
    for i, pixels in counts { shares[i] += camp.density * pixels }
  }

  List.filled_by(ground.size, i => Gain {
    campers: Int((shares[i] + one_camper / 2) / one_camper),
    pixels: ground[i],
  })
}

// Returns how many of an area's dry pixels each spot reaches, or none if there are none nearby.
simd fn Block.count(self, dry: Dry, area: Rows) -> List<i32>? {
  claim if result is some(found) { @counts_only_dry(found, dry) }

  radius = radius_of(dry.reach)
  (west, east) = (@left - radius, @x(side - 1) + radius + 1)
  (north, south) = (@top - radius, @y(side - 1) + radius + 1)
  var counts = List<i32>()
  for y in max(north, Int(area.top))..min(south, area.bottom()) {
    invariant @counts_only_dry(counts, dry)

    each_within(near(dry.rows[y], west, east), area.row(y), run => {
      counts.grow_to(side * side, 0)
      first = max(y - radius - @top, 0).ceil_div(@spacing)
      for row in first..min((y + radius - @top) / @spacing + 1, side) {
        half = half_width(dry.reach, y - @y(row))
        prove every column in 0..side {
          if overlaps(run, @x(column), half) { dry.is_reached_from(@x(column), @y(row)) }
        } by {
          overlap_is_reached(dry, run, y, @x(column), @y(row), half)
        }

        @add_run(edit counts.chunk(row, side), run, half)
      }
    })
  }

  if counts.is_empty() { none } else { counts }
}

// Returns the runs that have a pixel in the columns `west..east`.
fn near(runs: [Run], west: Int, east: Int) -> [Run] {
  claim every run in result { runs.has(run) }

  rest = runs[runs.partition_point(run => run.to <= west)..]
  rest[..rest.partition_point(run => run.from < east)]
}

// For each spot in a row, counts the run's pixels that are at most `half` columns from it.
inline fn Block.add_run(self, edit counts: [i32], run: Run, half: Int) {
  claim every column in 0..counts.size {
    counts[column] == (old counts)[column] or overlaps(run, @x(column), half)
  }

  (left, spacing, reach) = (i32(@left), i32(@spacing), i32(half))
  for column in 0..side {
    x = left + i32(column) * spacing
    counts[column] += max(min(i32(run.to), x + reach + 1) - max(i32(run.from), x - reach), 0)
  }
}

spec fn Block.counts_only_dry(self, counts: [i32], dry: Dry) -> Bool {
  every i, count in counts {
    if count > 0 { dry.is_reached_from(@x(i % side), @y(i / side)) }
  }
}

// Some pixel of the run is at most `half` columns from `x`.
spec fn overlaps(run: Run, x: Int, half: Int) -> Bool {
  max(run.from, x - half) < min(run.to, x + half + 1)
}

proof fn overlap_is_reached(dry: Dry, run: Run, y: Int, tap_x: Int, tap_y: Int, half: Int) {
  require 0 <= y < dry.rows.size, every x in Int(run.from)..run.to { holds(dry.rows[y], x) }
  require half * half + (y - tap_y) * (y - tap_y) <= dry.reach
  claim if overlaps(run, tap_x, half) { dry.is_reached_from(tap_x, tap_y) }

  if overlaps(run, tap_x, half) {
    spec x = max(run.from, tap_x - half)
    prove holds(dry.rows[y], x) and dry.has(x, y)
  }
}
