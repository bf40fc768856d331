// Invents a festival site that's about 2 km across, with a few hundred taps.
//
// The site is laid out as a square of fields, from (0, 0) to (1, 1), and then bent out of shape. So
// whatever is inside the square ends up inside the boundary.
import math { tau }
import random { Rng }
import ./plan { Camp, Outline, Plan, Point, Tap }

const fields_a_side = 7
const field_size = 1.0 / F64(fields_a_side)

// A field has between `fewest` and `most` taps in each direction.
table Use | fewest: Int | most: Int {
  arena   | 3           | 3
  camping | 2           | 3
  parking | 1           | 2
}

// The phases of the waves that bend the square.
type Bend = [F64; 4]

pub fn invent(seed: Int) -> Plan {
  var rng = random.new(seed), camps = List<Camp>(), taps = List<Tap>()
  bend: Bend = [rng.float(), rng.float(), rng.float(), rng.float()]
  for row in 0..fields_a_side {
    for column in 0..fields_a_side {
      name = "{Char(u8('A' + column))}{row + 1}"
      (u, v) = (F64(column) * field_size, F64(row) * field_size)
      use = choose_use(edit rng, column, row)
      if use is :camping {
        lane = field_size * (0.05 + 0.05 * rng.float())
        outline = square(bend, u + lane, v + lane, field_size - 2.0 * lane, 3)
        camps.push(Camp { name: "Field {name}", campers: u32(50 * rng.between(50, 140)), outline })
      }

      for i, (du, dv) in scatter(edit rng, use) {
        at = place(bend, u + du * field_size, v + dv * field_size)
        taps.push(Tap { name: "{name} {use.name} {i + 1}", at })
      }
    }
  }

  Plan { name: "Sample festival {seed}", boundary: square(bend, 0.0, 0.0, 1.0, 21), camps, taps }
}

// The arena is in the middle, and some of the outermost fields are for parking.
fn choose_use(edit rng: Rng, column: Int, row: Int) -> Use {
  middle = fields_a_side / 2
  (across, down) = ((column - middle).abs(), (row - middle).abs())
  if across + down <= 1 { return :arena }
  if max(across, down) == middle and rng.chance(0.3) { :parking } else { :camping }
}

// Returns places for a field's taps, in rough rows, as fractions of its size.
fn scatter(edit rng: Rng, use: Use) -> List<(F64, F64)> {
  (columns, rows) = (rng.between(use.fewest, use.most), rng.between(use.fewest, use.most))
  List.filled_by(
    columns * rows,
    i => (
      (F64(i % columns) + 0.15 + 0.7 * rng.float()) / F64(columns),
      (F64(i / columns) + 0.15 + 0.7 * rng.float()) / F64(rows),
    ),
  )
}

// Returns a bent square, with each side cut into `pieces`.
fn square(bend: Bend, u: F64, v: F64, size: F64, pieces: Int) -> Outline {
  List.filled_by(4 * pieces, i => {
    along = size * F64(i % pieces) / F64(pieces)
    match i / pieces {
      0 => place(bend, u + along, v)
      1 => place(bend, u + size, v + along)
      2 => place(bend, u + size - along, v + size)
      else => place(bend, u, v + size - along)
    }
  })
}

// Rounds off the square's corners and makes it wavy. The result is to the nearest 10 cm.
fn place(bend: Bend, u: F64, v: F64) -> Point {
  (x, y) = (2.0 * u - 1.0, 1.0 - 2.0 * v)
  east =
    x * (1.0 - 0.14 * y * y) + 0.06 * wave(1.1 * v + bend[0]) + 0.02 * wave(2.7 * v + u + bend[1])
  north =
    y * (1.0 - 0.14 * x * x) + 0.06 * wave(1.2 * u + bend[2]) + 0.02 * wave(2.3 * u - v + bend[3])
  ((10_000.0 + 9600.0 * east).round() / 10.0, (10_000.0 + 9600.0 * north).round() / 10.0)
}

fn wave(turns: F64) -> F64 { (tau * turns).sin() }
