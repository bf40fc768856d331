// Works out what a new tap would gain, for a block of spots at a time.
import ./catchments { Catchments }
import ./dry { Dry }
import ./pixel { Coordinate, Pixel, Side }
import ./plan { Camp }
import ./runs { Rows, Run, each_within }

pub data Gain { campers: Int = 0, pixels: Int = 0 }

// The part of a camping area that's in the site.
pub type Camping { area: read Rows, pixels: Int, campers: u32 }

// Leaves out the areas that have no campers, which may have no pixels either.
pub fn camping_in(catchments: Catchments, camps: [Camp]) -> List<Camping> {
  var camping = List<Camping>()
  for i, camp in camps {
    area = catchments.camps[i]
    if camp.campers > 0 {
      camping.push(Camping { area, pixels: area.pixels(), campers: camp.campers })
    }
  }

  camping
}

// A block is a square with this many spots on each side, which may go beyond the grid.
pub const side = 32

pub data Block { left: Coordinate, top: Coordinate, spacing: Side }

pub fn Block.x(self, column: Int) -> Int { @left + column * @spacing }
pub fn Block.y(self, row: Int) -> Int { @top + row * @spacing }

// Visits the block's columns that are in one of the runs, from west to east.
pub inline fn Block.each_column(self, runs: [Run], visit: fn(Int)) {
  for run in near(runs, @left, @x(side)) {
    first = max(Int(run.from) - @left, 0).ceil_div(@spacing)
    for column in first..min((Int(run.to) - @left).ceil_div(@spacing), side) { visit(column) }
  }
}

pub fn at(pixel: Pixel, dry: Dry, camping: [Camping]) -> Gain {
  Block { left: pixel.x, top: pixel.y, spacing: 1 }.gains(dry, camping)[0]
}

// Returns the gain of each spot, row by row.
pub fn Block.gains(self, dry: Dry, camping: [Camping]) -> List<Gain> {
  ground = @count(dry, dry.catchments.site) else return List.filled(side * side, Gain {})
  var gains = ground.map(pixels => Gain { pixels })
  for camp in camping {
    counts = @count(dry, camp.area) else continue
    for i, pixels in counts {
      gains[i].campers += (2 * Int(camp.campers) * pixels + camp.pixels) / (2 * camp.pixels)
    }
  }

  gains
}

// Returns how many of an area's dry pixels each spot reaches, or none if there are none nearby.
simd fn Block.count(self, dry: Dry, area: Rows) -> List<i32>? {
  radius = dry.radius()
  (west, east) = (@left - radius, @x(side - 1) + radius + 1)
  (north, south) = (@top - radius, @y(side - 1) + radius + 1)
  var counts = List<i32>()
  for y in max(north, Int(area.top))..min(south, area.bottom()) {
    each_within(near(dry.rows[y], west, east), area.row(y), run => {
      counts.grow_to(side * side, 0)
      first = max(y - radius - @top, 0).ceil_div(@spacing)
      for row in first..min((y + radius - @top) / @spacing + 1, side) {
        @add_run(edit counts.chunk(row, side), run, dry.half_width(y - @y(row)))
      }
    })
  }

  if counts.is_empty() { none } else { counts }
}

// Returns the runs that have a pixel in the columns `west..east`.
fn near(runs: [Run], west: Int, east: Int) -> [Run] {
  rest = runs[runs.partition_point(run => run.to <= west)..]
  rest[..rest.partition_point(run => run.from < east)]
}

// For each spot in a row, counts the run's pixels that are at most `half` columns from it.
inline fn Block.add_run(self, edit counts: [i32], run: Run, half: Int) {
  (left, spacing, reach) = (i32(@left), i32(@spacing), i32(half))
  for column in 0..side {
    x = left + i32(column) * spacing
    counts[column] += max(min(i32(run.to), x + reach + 1) - max(i32(run.from), x - reach), 0)
  }
}
