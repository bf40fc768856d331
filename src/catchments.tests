import ./fixtures { plan_of, rectangle, strip, tangled_plan }
import ./plain

test "measures each tap's ground, and ground at the limit isn't too far" {
  catchments = assign(strip(), 10)
  expect catchments.measure(catchments.grid.reach(3000)) == [
    Ground { pixels: 6, far_pixels: 0, farthest: 5 },
    Ground { pixels: 14, far_pixels: 5, farthest: 26 },
  ]
}

test "ground outside the boundary isn't counted, though a tap there may serve the site" {
  plan = plan_of(
    [(0.0, 0.0), (4.0, 0.0), (4.0, 2.0), (2.0, 2.0), (2.0, 4.0), (0.0, 4.0)],
    [(0.5, 0.5), (3.5, 3.5)],
  )
  expect assign(plan, 4).measure(99).map(ground => ground.pixels) == [6, 6]
}

test "a boundary with no ground in it is refused" {
  expect assign(
    plan_of(rectangle(0.0, 0.0, each(0.0, 9.0), 0.0), [(0.0, 0.0)]),
    10,
  ) fails EmptySite {}
}

type SmallSide = Int where 20 <= it <= 80

test "measuring runs matches measuring each pixel" (seed: u32, size: SmallSide, reach: u8) {
  catchments = assign(tangled_plan(seed), size)
  var expected = List.filled(catchments.taps.size, Ground {})
  for index, given in plain.pixel_taps(catchments) {
    tap = given else continue
    distance = plain.squared_distance(catchments, index, tap)
    expected[tap].pixels += 1
    expected[tap].far_pixels += Int(distance > reach)
    expected[tap].farthest = max(expected[tap].farthest, distance)
  }

  expect catchments.measure(reach) == expected
}

test "a crowd of taps gets the flood of pixels, with the same runs" {
  taps = List.filled_by(300, i => Pixel { x: i * 7 % 23, y: i * 5 % 19 })
  plan = plan_of(
    rectangle(0.0, -19.0, 23.0, 0.0),
    taps.map(tap => (F64(tap.x) + 0.5, -0.5 - F64(tap.y))),
  )
  expect layers.nearest_taps(23, 19, taps, effort) fails TooTangled {}

  catchments = assign(plan, 23)
  layer = layers.nearest_taps(23, 19, taps, 1 << 20)
  expect catchments.strips == strips_of(catchments.grid, layer, taps, catchments.site)
}
