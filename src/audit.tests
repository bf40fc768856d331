import ./catchments { assign }
import ./fixtures { plan_of, rectangle, strip, tangled_plan }
import ./flood { tap_of }
import ./plain

fn Audit.numbers(self) -> (Int, Int, F64) { (@checked, @misses, @worst_excess) }

// Returns the sampled pixels' indexes in the grid, with their taps.
fn sample(catchments: Catchments, count: Size, most: Size) -> List<(Int, Int?)> {
  var sampler = Sampler(catchments.site.pixels(), count), picked = List<(Int, Int?)>()
  while sampler.left > 0 {
    spots = locate(catchments, catchments.pixels_before_rows(), sampler.draw(most))
    for i, cell in spots.pixels {
      (pixel, tap) = (tap_of(cell), tap_of(spots.taps[i]))
      picked.push((pixel.y * catchments.grid.width + pixel.x, catchments.taps.find(tap)))
    }
  }

  picked
}

// Draws the sample in one go, a pixel at a time.
fn plain_sample(taps: [Int?], count: Size) -> List<(Int, Int?)> {
  var inside = List<(Int, Int?)>(), rng = random.new(0)
  for index, tap in taps {
    if tap is not none { inside.push((index, tap)) }
  }

  stretches = min(count, inside.size)
  List.filled_by(
    stretches,
    stretch => inside[
      rng.between(stretch * inside.size / stretches, (stretch + 1) * inside.size / stretches - 1)
    ],
  )
}

test "a sample has different pixels, all in the site, and as many as were asked for" (
  seed: u32,
  count: u8,
  most: u8,
) {
  catchments = assign(tangled_plan(seed), 20)
  taps = plain.pixel_taps(catchments)
  picked = sample(catchments, count, Int(most) + 1)
  expect picked.size == min(Int(count), taps.count(tap => tap is not none))
  expect Set.of(picked.map(spot => spot.0)).size == picked.size
  expect picked.all(((index, _)) => taps[index] is not none)
  expect picked == plain_sample(taps, count)
}

test "a sample is spread over the whole site" {
  catchments = assign(plan_of(rectangle(0.0, 0.0, 100.0, 10.0), [(1.0, 1.0)]), 100)
  expect sample(catchments, 10, 3).map(spot => spot.0 / 100) == List.filled_by(10, i => i)
}

test "every round and batch is checked" {
  catchments = assign(plan_of(rectangle(0.0, 0.0, 200.0, 200.0), [(1.0, 1.0)]), 200)
  count = round_size + batch_size + 1
  expect check(catchments, count).numbers() == (count, 0, 0.0)
}

test "counts the pixels that were given a farther tap, and finds the worst" {
  catchments = assign(strip(), 10)
  expect check(catchments, 100).numbers() == (20, 0, 0.0)

  (west, east) = (cell_of(catchments.taps[0]), cell_of(catchments.taps[1]))
  var spots = locate(catchments, [0, 10, 20], List.filled_by(20, rank => Rank(rank)))
  spots.taps[1] = east  // This is 3 from its tap in place of 1.
  spots.taps[2] = east  // This is a tie, and so no miss.
  spots.taps[0] = east  // This is 4 in place of 0.
  spots.taps[3] = west  // This is 3 in place of 1.
  expect compare(spots, catchments.taps, catchments.taps.map(tap => terms_of(tap))).numbers()
    == (20, 3, 4.0)
}

test "the search finds the least distance, anywhere on the largest grid" (
  pixels: List<Pixel>,
  first: Pixel,
  others: List<Pixel>,
) {
  taps = others + [first]
  leasts = least_squared_distances(
    pixels.map(pixel => cell_of(pixel)),
    taps.map(tap => terms_of(tap)),
    proof_only(taps),
  )
  expect leasts.size == pixels.size
  for i, pixel in pixels {
    expect taps.map(tap => pixel.squared_distance(tap)).min() == Int(leasts[i])
  }
}
