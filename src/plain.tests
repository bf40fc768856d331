// The plain way to count and to draw, a pixel at a time, for tests to compare with.
import random
import ./catchments { Catchments }
import ./fixtures { plan_of, rectangle }
import ./flood
import ./pixel { Pixel }
import ./plan { Camp, Outline, Plan, Point }
import ./runs { Rows }

// Returns the tap of each pixel that's in the site, row by row.
pub fn pixel_taps(catchments: Catchments) -> List<Int?> {
  (width, height) = (catchments.grid.width, catchments.grid.height)
  nearest = flood.nearest_taps(width, height, catchments.taps)
  List.filled_by(width * height, i => {
    if holds(catchments.site, i % width, i / width) { Int(nearest[i]) } else { none }
  })
}

pub fn holds(rows: Rows, x: Int, y: Int) -> Bool { rows.row(y).any(run => run.from <= x < run.to) }

pub fn squared_distance(catchments: Catchments, index: Int, tap: Int) -> Int {
  width = catchments.grid.width
  Pixel { x: index % width, y: index / width }.squared_distance(catchments.taps[tap])
}

// Invents a plan about 100 m across, whose outlines cross themselves and each other.
pub fn tangled_plan(seed: Int) -> Plan {
  var rng = random.new(seed)
  boundary: Outline = [(0.0, 0.0), (100.0, 0.0), (60.0, 30.0)] + points(edit rng, 0)
  camps = List.filled_by(rng.below(4), _ => Camp {
    name: "Oak",
    campers: 0,  // With any, an area that misses the site would be refused.
    outline: points(edit rng, 3),
  })

  plan_of(boundary, points(edit rng, 1) + points(edit rng, 0), camps)
}

// Invents a plan whose camping areas overlap, and each cover some of the site at a size of 20.
pub fn pitched_plan(seed: Int, areas: Size, most_campers: u8) -> Plan {
  var rng = random.new(seed)
  camps = List.filled_by(areas, _ => {
    (west, south) = (F64(rng.below(90)), F64(rng.below(90)))
    (east, north) = (west + F64(rng.between(6, 60)), south + F64(rng.between(6, 60)))
    campers = u32(rng.between(0, most_campers))
    Camp { name: "Oak", campers, outline: rectangle(west, south, east, north) }
  })

  plan_of(rectangle(0.0, 0.0, 100.0, 100.0), points(edit rng, 1 + rng.below(30)), camps)
}

fn points(edit rng: random.Rng, fewest: Int) -> List<Point> {
  List.filled_by(fewest + rng.below(6), _ => (F64(rng.below(110)), F64(rng.below(110))))
}
