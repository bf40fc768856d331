import random

// A plain jump flood, a pixel at a time. It shares no code with the vector one.
fn plain_flood(width: Int, height: Int, taps: [Pixel]) -> List<u32> {
  var grid: List<Int?> = List.filled(width * height, none)
  for index, tap in taps {
    if grid[tap.y * width + tap.x] is none { grid[tap.y * width + tap.x] = index }
  }

  var steps: List<Int> = [2, 1], longest = 1
  while longest < width or longest < height {
    steps.insert(0, longest)
    longest *= 2
  }

  for step in steps {
    before = copy grid
    for y in 0..height {
      for x in 0..width {
        var best: (Int, Int, Int)? = none
        for from_y in [y - step, y, y + step] {
          for from_x in [x - step, x, x + step] {
            if not (0 <= from_x < width and 0 <= from_y < height) { continue }
            index = before[from_y * width + from_x] else continue
            tap = taps[index]
            rank: (Int, Int, Int) = ((tap.x - x).pow(2) + (tap.y - y).pow(2), tap.y, tap.x)
            if best is some(so_far) and so_far <= rank { continue }
            best = rank
            grid[y * width + x] = index
          }
        }
      }
    }
  }

  grid.map(index => u32(index else panic("a pixel has no tap")))
}

// A `spacing` above 1 puts the taps on a lattice, where many pixels are tied.
fn scatter(width: Side, height: Side, count: Size, spacing: Side, seed: Int) -> List<Pixel> {
  var rng = random.new(seed)
  List.filled_by(count, _ => Pixel {
    x: rng.below(width) / spacing * spacing,
    y: rng.below(height) / spacing * spacing,
  })
}

type SmallSide = Int where 1 <= it <= 48
type Spacing = Int where 1 <= it <= 6

test "matches the plain flood" (
  width: SmallSide,
  height: SmallSide,
  count: SmallSide,
  spacing: Spacing,
  seed: u32,
) {
  taps = scatter(width, height, count, spacing, seed)
  expect nearest_taps(width, height, taps) == plain_flood(width, height, taps)
}

test "matches the plain flood where one tap has to reach across the longest side" {
  (width, height) = each((max_side, 2), (2, max_side))
  taps = [Pixel { x: width - 1, y: height - 1 }]
  expect nearest_taps(width, height, taps) == plain_flood(width, height, taps)
}

test "matches the plain flood on a larger grid with hundreds of taps" {
  taps = scatter(257, 130, 300, each(1, 4), 7)
  expect nearest_taps(257, 130, taps) == plain_flood(257, 130, taps)
}

test "a tie goes to the north, and then to the west, whichever is listed first" {
  (north_east, south_west) = (Pixel { x: 1, y: 0 }, Pixel { x: 0, y: 1 })
  expect nearest_taps(2, 2, [north_east, south_west]) == [0, 0, 1, 0]
  expect nearest_taps(2, 2, [south_west, north_east]) == [1, 1, 0, 1]
  expect nearest_taps(3, 1, [Pixel { x: 2, y: 0 }, Pixel { x: 0, y: 0 }]) == [1, 1, 0]
}

test "the first of the taps on one pixel serves it" {
  expect nearest_taps(2, 1, [Pixel { x: 1, y: 0 }, Pixel { x: 1, y: 0 }]) == [0, 0]
}

test "a tap beats an empty cell, even from the opposite corner of the largest grid" {
  last = i32(max_side - 1)
  (x, y) = (each(0, last), each(0, last))
  tap = cell_of(Pixel { x: last - x, y: last - y })
  expect nearest_of_three(no_tap, tap, no_tap, x, y).cell == tap
}

expect steps_for(2000, 900) == [1024, 512, 256, 128, 64, 32, 16, 8, 4, 2, 1, 2, 1]
