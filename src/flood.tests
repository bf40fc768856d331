import random
import ./plain_flood { plain_flood, plain_pass, scatter }

type SmallSide = Int where 1 <= it <= 48
type Spacing = Int where 1 <= it <= 6

test "matches the plain flood" (
  width: SmallSide,
  height: SmallSide,
  count: SmallSide,
  spacing: Spacing,
  seed: u32,
) {
  taps = scatter(width, height, count, spacing, seed)
  expect nearest_taps(width, height, taps) == plain_flood(width, height, taps)
}

// Later passes mend most of an earlier one's mistakes, so this looks at one pass alone.
test "a pass matches the plain one, from any state" (
  width: SmallSide,
  height: SmallSide,
  step: SmallSide,
  seed: u32,
) {
  taps = scatter(width, height, 40, 1, seed)
  var rng = random.new(seed), next = List.filled(width * height, no_tap)
  grid: List<Int?> =
    List.filled_by(width * height, _ => if rng.chance(0.3) { none } else { rng.below(40) })
  jump(cells_of(grid, taps), width, step, edit next, proof_only(last_pass(width, height, taps)))
  expect next == cells_of(plain_pass(grid, width, height, taps, step), taps)
}

fn cells_of(grid: [Int?], taps: [Pixel]) -> List<Cell> {
  grid.map(index => if index is some(i) { cell_of(taps[i]) } else { no_tap })
}

test "misses the nearest tap just where the plain flood does" {
  taps = [(20, 9), (26, 0), (12, 1), (20, 2)].map(((x, y)) => Pixel { x, y })
  nearest = nearest_taps(32, 16, taps)
  expect nearest == plain_flood(32, 16, taps)
  expect nearest[15 * 32 + 9] == 2  // Tap 0 is nearer.
}

test "matches the plain flood where one tap has to reach across the longest side" {
  (width, height) = each((max_side, 2), (2, max_side))
  taps = [Pixel { x: width - 1, y: height - 1 }]
  expect nearest_taps(width, height, taps) == plain_flood(width, height, taps)
}

test "matches the plain flood on a larger grid with hundreds of taps" {
  taps = scatter(257, 130, 300, each(1, 4), 7)
  expect nearest_taps(257, 130, taps) == plain_flood(257, 130, taps)
}

test "a tie goes to the north, and then to the west, whichever is listed first" {
  (north_east, south_west) = (Pixel { x: 1, y: 0 }, Pixel { x: 0, y: 1 })
  expect nearest_taps(2, 2, [north_east, south_west]) == [0, 0, 1, 0]
  expect nearest_taps(2, 2, [south_west, north_east]) == [1, 1, 0, 1]
  expect nearest_taps(3, 1, [Pixel { x: 2, y: 0 }, Pixel { x: 0, y: 0 }]) == [1, 1, 0]
}

test "the first of the taps on one pixel serves it" {
  expect nearest_taps(2, 1, [Pixel { x: 1, y: 0 }, Pixel { x: 1, y: 0 }]) == [0, 0]
}

test "a tap beats an empty cell, even from the opposite corner of the largest grid" {
  last = i32(max_side - 1)
  (x, y) = (each(0, last), each(0, last))
  tap = cell_of(Pixel { x: last - x, y: last - y })
  expect nearest_of_three(no_tap, tap, no_tap, x, y).cell == tap
}

expect steps_for(2000, 900) == [1024, 512, 256, 128, 64, 32, 16, 8, 4, 2, 1, 2, 1]
