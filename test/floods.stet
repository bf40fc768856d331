// Compares the flood of runs with the flood of pixels, at real sizes and on real vector
// instructions.
//
// A slip in the flood of runs only shows where jump flooding misses the nearest tap, or where a
// correction pass mends a miss. So these layouts are chosen to make it miss.
import math { tau }
import random { Rng }
import /src/flood
import /src/layers
import /src/pixel { Pixel, Side, max_side }
import /src/runs { Rows }

// So much effort that it never gives up.
const stubborn = 1 << 20

type Layout { width: Side, height: Side, taps: List<Pixel> }

data Mismatch { layout: Text, y: Int }
data TooFewMisses { layouts_that_miss: Int }

// Fails unless every pixel gets the same tap from both floods. Returns each pixel's tap.
fn compare(name: Str, layout: Layout) -> List<u32> {
  Layout { width, height, taps } = layout
  var everywhere = Rows(0)
  for _ in 0..height {
    everywhere.add_span(0, u16(width))
    everywhere.end_row()
  }

  expected = flood.nearest_taps(width, height, taps)
  layer = layers.nearest_taps(width, height, taps, stubborn)
  rows = layer.rows(0, height, everywhere, layer.numbers(taps))
  for y in 0..height {
    var pixels = List<u32>()
    for run in rows.row(y) { pixels.grow_by(run.to - run.from, run.region) }
    if pixels != expected.chunk(y, width) { fail Mismatch { layout: name, y } }
  }

  expected
}

fn has_miss(layout: Layout, given: [u32]) -> Bool {
  for index, tap in given {
    pixel = Pixel { x: index % layout.width, y: index / layout.width }
    distance = pixel.squared_distance(layout.taps[tap])
    if layout.taps.any(other => pixel.squared_distance(other) < distance) { return true }
  }

  false
}

// Spaces taps along `turns` of an ellipse in the middle of the grid, `share` of the way across it.
fn arc(width: Side, height: Side, count: Int, share: F64, start: F64, turns: F64) -> Layout {
  taps = List.filled_by(count, i => {
    angle = tau * (start + turns * F64(i) / F64(count))
    Pixel {
      x: (F64(width) * (1.0 + share * angle.cos()) / 2.0).to_int_clamped(0, width - 1),
      y: (F64(height) * (1.0 + share * angle.sin()) / 2.0).to_int_clamped(0, height - 1),
    }
  })

  Layout { width, height, taps }
}

// Puts taps within `spread` of a few centers, on a lattice of `spacing`, where pixels are tied.
fn clusters(edit rng: Rng, width: Side, height: Side, spread: Int, spacing: Int) -> Layout {
  var taps = List<Pixel>()
  for _ in 0..rng.between(1, 5) {
    (x, y) = (rng.below(width), rng.below(height))
    for _ in 0..rng.between(2, 40) {
      taps.push(Pixel {
        x: (x + rng.between(-spread, spread)).clamp(0, width - 1) / spacing * spacing,
        y: (y + rng.between(-spread, spread)).clamp(0, height - 1) / spacing * spacing,
      })
    }
  }

  Layout { width, height, taps }
}

fn invent(edit rng: Rng, width: Side, height: Side) -> Layout {
  if rng.chance(0.5) {
    return clusters(edit rng, width, height, 1 << rng.between(1, 8), rng.between(1, 4))
  }

  arc(width, height, rng.between(3, 200), rng.float(), rng.float(), 0.1 + rng.float())
}

fn main() {
  _ = compare("the ring", arc(2000, 2000, 628, 0.9, 0.0, 1.0))
  _ = compare("the wide ring", arc(max_side, 701, 400, 0.99, 0.0, 1.0))
  _ = compare("the tall ring", arc(701, max_side, 400, 0.99, 0.0, 1.0))

  var rng = random.new(1), layouts_that_miss = 0
  for i in 0..30 {
    (width, height) = (rng.between(1000, 2100), rng.between(1000, 2100))
    _ = compare("large layout {i}", invent(edit rng, width, height))
  }

  for i in 0..1000 {
    (width, height) = (rng.between(20, 300), rng.between(20, 300))
    layout = invent(edit rng, width, height)
    layouts_that_miss += Int(has_miss(layout, compare("small layout {i}", layout)))
  }

  // Layouts that are too easy would pass without testing the misses. About a tenth of these miss.
  if layouts_that_miss < 80 { fail TooFewMisses { layouts_that_miss } }
}
