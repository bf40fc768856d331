// The plans that several modules' tests use, both fixed and invented from a seed.
import random
import ./plan { Camp, Outline, Plan, Point, Tap }

pub fn rectangle(west: F64, south: F64, east: F64, north: F64) -> Outline {
  [(west, south), (east, south), (east, north), (west, north)]
}

pub fn plan_of(boundary: Outline, taps: [Point], camps: [Camp] = []) -> Plan {
  Plan {
    name: "Fair",
    boundary,
    camps: copy camps,
    taps: List.filled_by(taps.size, i => Tap { name: "T{i + 1}", at: taps[i] }),
  }
}

// At size 10 a pixel is a meter. The first tap serves columns 0 to 2, and the second 3 to 9.
pub fn strip(camps: [Camp] = []) -> Plan {
  plan_of(rectangle(0.0, 0.0, 10.0, 2.0), [(0.5, 1.5), (4.5, 1.5)], camps)
}

// Invents a plan about 100 m across, whose outlines cross themselves and each other.
pub fn tangled_plan(seed: Int) -> Plan {
  var rng = random.new(seed)
  boundary: Outline = [(0.0, 0.0), (100.0, 0.0), (60.0, 30.0)] + points(edit rng, 0)
  camps = List.filled_by(rng.below(4), _ => Camp {
    name: "Oak",
    campers: 0,  // With any, an area that misses the site would be refused.
    outline: points(edit rng, 3),
  })

  plan_of(boundary, points(edit rng, 1) + points(edit rng, 0), camps)
}

// Invents a plan whose camping areas overlap, and each cover some of the site at a size of 20.
pub fn pitched_plan(seed: Int, areas: Size, most_campers: u8) -> Plan {
  var rng = random.new(seed)
  camps = List.filled_by(areas, _ => {
    (west, south) = (F64(rng.below(90)), F64(rng.below(90)))
    (east, north) = (west + F64(rng.between(6, 60)), south + F64(rng.between(6, 60)))
    campers = u32(rng.between(0, most_campers))
    Camp { name: "Oak", campers, outline: rectangle(west, south, east, north) }
  })

  plan_of(rectangle(0.0, 0.0, 100.0, 100.0), points(edit rng, 1 + rng.below(30)), camps)
}

fn points(edit rng: random.Rng, fewest: Int) -> List<Point> {
  List.filled_by(fewest + rng.below(6), _ => (F64(rng.below(110)), F64(rng.below(110))))
}
