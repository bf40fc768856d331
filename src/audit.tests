import ./catchments { assign }
import ./fixtures { plan_of, rectangle, strip }
import ./plain

// Returns the sampled pixels' indexes in the grid, with their taps.
fn sample(catchments: Catchments, count: Size, batch_size: Size) -> List<(Int, Int?)> {
  row_ranks = catchments.site.pixels_before_rows()
  batches_of(catchments.site.pixels(), count, batch_size)
    .flat_map(batch => draw(catchments, row_ranks, batch))
    .map(spot => (Int(spot.y) * catchments.grid.width + spot.x, some(Int(spot.tap))))
}

// Draws the sample in one go, a pixel at a time.
fn plain_sample(taps: [Int?], count: Size) -> List<(Int, Int?)> {
  var inside = List<(Int, Int?)>(), rng = random.new(0)
  for index, tap in taps {
    if tap is not none { inside.push((index, tap)) }
  }

  stretches = min(count, inside.size)
  List.filled_by(
    stretches,
    stretch => inside[
      rng.between(stretch * inside.size / stretches, (stretch + 1) * inside.size / stretches - 1)
    ],
  )
}

test "a sample has different pixels, all in the site, and as many as were asked for" (
  seed: u32,
  count: u8,
  batch_size: u8,
) {
  catchments = assign(plain.tangled_plan(seed), 20)
  taps = plain.pixel_taps(catchments)
  picked = sample(catchments, count, Int(batch_size) + 1)
  expect picked.size == min(Int(count), taps.count(tap => tap is not none))
  expect Set.of(picked.map(spot => spot.0)).size == picked.size
  expect picked.all(((index, _)) => taps[index] is not none)
  expect picked == plain_sample(taps, count)
}

test "a sample is spread over the whole site" {
  catchments = assign(plan_of(rectangle(0.0, 0.0, 100.0, 10.0), [(1.0, 1.0)]), 100)
  expect sample(catchments, 10, 3).map(spot => spot.0 / 100) == List.filled_by(10, i => i)
}

test "every batch is checked" {
  catchments = assign(plan_of(rectangle(0.0, 0.0, 70.0, 70.0), [(1.0, 1.0)]), 70)
  expect check(catchments, 2 * spots_per_batch + 1) == Audit { checked: 2 * spots_per_batch + 1 }
}

test "counts the pixels that were given a farther tap, and finds the worst" {
  catchments = assign(strip(), 10)
  expect check(catchments, 100) == Audit { checked: 20, misses: 0, worst_excess: 0.0 }

  var spots = draw(catchments, [0, 10, 20], batches_of(20, 100, 100)[0])
  spots[1].tap = 1  // This is 3 from its tap in place of 1.
  spots[2].tap = 1  // This is a tie, and so no miss.
  spots[0].tap = 1  // This is 4 in place of 0.
  spots[3].tap = 0  // This is 3 in place of 1.
  expect compare(spots, catchments.taps, catchments.taps.map(tap => terms_of(tap)))
    == Audit { checked: 20, misses: 3, worst_excess: 4.0 }
}

test "the search finds the least distance, anywhere on the largest grid" (
  pixels: List<Pixel>,
  first: Pixel,
  others: List<Pixel>,
) {
  taps = others + [first]
  spots = pixels.first_items(lanes).map(pixel => Spot { x: u16(pixel.x), y: u16(pixel.y), tap: 0 })
  leasts = least_squared_distances(spots, taps.map(tap => terms_of(tap)))
  for k in 0..spots.size {
    expect taps.map(tap => pixels[k].squared_distance(tap)).min() == Int(leasts[k])
  }
}
