import ./fixtures { plan_of, rectangle, strip }

test "measures each tap's ground, and ground at the limit isn't too far" {
  catchments = assign(strip(), 10)
  expect catchments.measure(catchments.grid.reach(3000)) == [
    Ground { pixels: 6, far_pixels: 0, farthest: 5 },
    Ground { pixels: 14, far_pixels: 5, farthest: 26 },
  ]
}

test "ground outside the boundary isn't counted, though a tap there may serve the site" {
  plan = plan_of(
    [(0.0, 0.0), (4.0, 0.0), (4.0, 2.0), (2.0, 2.0), (2.0, 4.0), (0.0, 4.0)],
    [(0.5, 0.5), (3.5, 3.5)],
  )
  expect assign(plan, 4).measure(99).map(ground => ground.pixels) == [6, 6]
}

test "a boundary with no ground in it is refused" {
  expect assign(
    plan_of(rectangle(0.0, 0.0, each(0.0, 9.0), 0.0), [(0.0, 0.0)]),
    10,
  ) fails EmptySite {}
}
