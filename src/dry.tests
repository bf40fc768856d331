import ./catchments { assign }
import ./fixtures { plan_of, rectangle, strip, tangled_plan }
import ./plain_choice

fn Dry.pixels(self) -> List<Pixel> {
  var pixels = List<Pixel>()
  for y, row in @rows {
    for run in row {
      for x in run.from..run.to { pixels.push(Pixel { x, y }) }
    }
  }

  pixels
}

test "a pixel that's exactly at the limit isn't dry" {
  catchments = assign(strip(), 10)
  var dry = Dry(catchments, 3)
  expect dry.rows == [[Run { from: 8, to: 10 }], [Run { from: 7, to: 10 }]]
  dry.add_tap(Pixel { x: 6, y: 1 })
  expect dry.pixels() == [Pixel { x: 9, y: 0 }] and not dry.is_empty()
  dry.add_tap(Pixel { x: 6, y: 0 })
  expect dry.is_empty()
}

test "the largest limit reaches across the finest grid" {
  catchments = assign(plan_of(rectangle(0.0, 0.0, 1.0, 0.002), [(0.0, 0.0)]), 1000)
  expect Dry(catchments, 100_000_000).is_empty()
}

type SmallSide = Int where 20 <= it <= 50
type SmallLimit = Int where 1 <= it <= 60

test "the dry pixels are those that are beyond the limit of every tap" (
  seed: u32,
  size: SmallSide,
  limit: SmallLimit,
) {
  catchments = assign(tangled_plan(seed), size)
  expected = plain_choice.dry_pixels(catchments, limit, catchments.taps)
  dry = Dry(catchments, limit)
  expect dry.pixels() == expected and dry.is_empty() == expected.is_empty()
}
