type Place = Int where 0 <= it < 300
type SmallLimit = Int where 1 <= it <= 400

test "a run has its pixels' bands, near its tap or far from it, and paper around it" (
  tap: (Place, Place),
  ends: (Place, Place),
  rise: i8,
  limit: SmallLimit,
) {
  grid = Grid { width: 300, height: 500, pixel_mm: 1000, west_mm: 0, north_mm: 0 }
  (at, y) = (Pixel { x: tap.0, y: tap.1 }, (tap.1 + rise).abs())
  run = Run { from: u16(min(ends.0, ends.1)), to: u16(max(ends.0, ends.1) + 1) }
  var row = List.filled(300 + block, Color.paper.ink())
  Shading(grid, limit, 1).shade(edit row, y, [run], [at])
  for x, ink in row {
    squared = Pixel { x, y }.squared_distance(at)
    band = [1, 2, 3, 4, 5, 6, 7].count(quarters => 16 * squared > (quarters * limit).pow(2))
    expect ink == if run.from <= x < run.to { u8(band) } else { Color.paper.ink() }
  }
}
