import random
import ./grid { fit }
import ./pixel { max_side }
import ./plain_flood { plain_flood, plain_pass, scatter }
import ./sample

// So much effort that it never gives up.
const stubborn = 1 << 20

// Returns each pixel's index in `taps`, row by row.
fn Layer.pixels(self, taps: [Pixel]) -> List<u32> {
  var everywhere = Rows(0), pixels = List<u32>()
  for _ in 0..@height {
    everywhere.add_span(0, u16(@width))
    everywhere.end_row()
  }

  rows = @rows(0, @height, everywhere, @numbers(taps))
  for y in 0..@height {
    for run in rows.row(y) {
      if pixels.size != y * @width + run.from { panic("the runs leave a gap or overlap") }
      pixels.grow_by(run.to - run.from, run.region)
    }
  }

  pixels
}

fn flooded(width: Side, height: Side, taps: [Pixel]) -> List<u32> {
  nearest_taps(width, height, taps, stubborn).pixels(taps)
}

type SmallSide = Int where 1 <= it <= 48
type Spacing = Int where 1 <= it <= 6

test "matches the plain flood" (
  width: SmallSide,
  height: SmallSide,
  count: SmallSide,
  spacing: Spacing,
  seed: u32,
) {
  taps = scatter(width, height, count, spacing, seed)
  expect flooded(width, height, taps) == plain_flood(width, height, taps)
}

// Taps in a tight cluster have long, thin catchments, which the flood often misses.
fn cluster(width: Side, height: Side, count: Size, seed: Int) -> List<Pixel> {
  var rng = random.new(seed)
  (across, down) = (rng.between(1, min(width, 12)), rng.between(1, min(height, 12)))
  (x, y) = (rng.between(0, width - across), rng.between(0, height - down))
  scatter(across, down, count, 1, seed).map(tap => Pixel { x: x + tap.x, y: y + tap.y })
}

test "matches it where the catchments are thin" (
  width: SmallSide,
  height: SmallSide,
  count: SmallSide,
  seed: u32,
) {
  taps = cluster(width + 20, height + 20, count, seed)
  expect flooded(width + 20, height + 20, taps) == flood.nearest_taps(width + 20, height + 20, taps)
}

// The correction passes mend most of an earlier one's mistakes.
test "matches it before the correction passes" (width: SmallSide, height: SmallSide, seed: u32) {
  var taps = (cluster(width, height, 8, seed) + scatter(width, height, 8, 1, seed)).sorted_by(
    tap => (tap.x, tap.y)
  )
  taps.dedup()
  var grid: List<Int?> = List.filled(width * height, none)
  for i, tap in taps { grid[tap.y * width + tap.x] = i }
  for step in [32, 16, 8, 4, 2, 1] { grid = plain_pass(grid, width, height, taps, step) }
  expect halving_passes(width, height, taps, stubborn).pixels(taps).map(tap => some(Int(tap)))
    == grid
}

test "misses the nearest tap just where the plain flood does" {
  taps = [(20, 9), (26, 0), (12, 1), (20, 2)].map(((x, y)) => Pixel { x, y })
  nearest = flooded(32, 16, taps)
  expect nearest == plain_flood(32, 16, taps)
  expect nearest[15 * 32 + 9] == 2  // Tap 0 is nearer.
}

test "matches the flood of pixels along the longest side" {
  (width, height) = each((max_side, 3), (3, max_side))
  taps = scatter(width, height, each(1, 9), 1, 3) + [Pixel { x: width - 1, y: height - 1 }]
  expect flooded(width, height, taps) == flood.nearest_taps(width, height, taps)
}

test "an invented site is flooded without giving up, and matches the flood of pixels" {
  site = sample.invent(each(1, 2))
  grid = fit(site, 400)
  taps = site.taps.map(tap => grid.pixel_at(tap.at))
  expect nearest_taps(grid.width, grid.height, taps, 2).pixels(taps)
    == flood.nearest_taps(grid.width, grid.height, taps)
}

test "gives up on a crowd of taps" {
  expect nearest_taps(50, 50, scatter(50, 50, 500, 1, 1), 2) fails TooTangled {}
}
