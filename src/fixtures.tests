// Small plans that several modules' tests use.
import ./plan { Camp, Outline, Plan, Point, Tap }

pub fn rectangle(west: F64, south: F64, east: F64, north: F64) -> Outline {
  [(west, south), (east, south), (east, north), (west, north)]
}

pub fn plan_of(boundary: Outline, taps: [Point], camps: [Camp] = []) -> Plan {
  Plan {
    name: "Fair",
    boundary,
    camps: copy camps,
    taps: List.filled_by(taps.size, i => Tap { name: "T{i + 1}", at: taps[i] }),
  }
}

// At size 10 a pixel is a meter. The first tap serves columns 0 to 2, and the second 3 to 9.
pub fn strip(camps: [Camp] = []) -> Plan {
  plan_of(rectangle(0.0, 0.0, 10.0, 2.0), [(0.5, 1.5), (4.5, 1.5)], camps)
}
