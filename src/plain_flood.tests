import random
import ./pixel { Pixel, Side }

// A plain jump flood, a pixel at a time. It shares no code with the vector one.
pub fn plain_flood(width: Int, height: Int, taps: [Pixel]) -> List<u32> {
  var grid: List<Int?> = List.filled(width * height, none)
  for index, tap in taps {
    if grid[tap.y * width + tap.x] is none { grid[tap.y * width + tap.x] = index }
  }

  var steps: List<Int> = [2, 1], longest = 1
  while longest < width or longest < height {
    steps.insert(0, longest)
    longest *= 2
  }

  for step in steps { grid = plain_pass(grid, width, height, taps, step) }
  grid.map(index => u32(index else panic("a pixel has no tap")))
}

pub fn plain_pass(grid: [Int?], width: Int, height: Int, taps: [Pixel], step: Int) -> List<Int?> {
  var after: List<Int?> = List.filled(grid.size, none)
  for y in 0..height {
    for x in 0..width {
      var best: (Int, Int, Int)? = none
      for from_y in [y - step, y, y + step] {
        for from_x in [x - step, x, x + step] {
          if not (0 <= from_x < width and 0 <= from_y < height) { continue }
          index = grid[from_y * width + from_x] else continue
          tap = taps[index]
          rank: (Int, Int, Int) = ((tap.x - x).pow(2) + (tap.y - y).pow(2), tap.y, tap.x)
          if best is some(so_far) and so_far <= rank { continue }
          best = rank
          after[y * width + x] = index
        }
      }
    }
  }

  after
}

// A `spacing` above 1 puts the taps on a lattice, where many pixels are tied.
pub fn scatter(width: Side, height: Side, count: Size, spacing: Side, seed: Int) -> List<Pixel> {
  var rng = random.new(seed)
  List.filled_by(count, _ => Pixel {
    x: rng.below(width) / spacing * spacing,
    y: rng.below(height) / spacing * spacing,
  })
}
