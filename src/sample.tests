import ./grid { fit }
import ./plan

test "any seed gives about 2,000 pixels a side, and a few hundred taps inside the boundary" (
  seed: Int,
) {
  site = invent(seed)
  grid = fit(site, 2000)
  expect min(grid.width, grid.height) >= 1800
  expect 200 <= site.taps.size <= 400 and site.camps.size >= 20

  cover = grid.cover(site.boundary)
  for tap in site.taps {
    at = grid.pixel_at(tap.at)
    expect cover.row(at.y).any(span => span.from <= at.x < span.to)
  }
}

test "a seed always gives the same site, and its saved plan reads back" {
  expect plan.parse(plan.to_json(invent(1))) == invent(1)
  expect invent(1).taps != invent(2).taps
}
