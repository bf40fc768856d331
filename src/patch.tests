// The order in which the flood prefers taps.
fn preference(tap: Pixel, pixel: Pixel) -> (Int, Int, Int) {
  (tap.squared_distance(pixel), tap.y, tap.x)
}

fn wins(tap: Pixel, rivals: [Pixel], x: Int, y: Int) -> Bool {
  rivals.all(rival => preference(tap, Pixel { x, y }) <= preference(rival, Pixel { x, y }))
}

// Makes a pass for a tap that has already reached the whole of its coarser grid.
fn won(side: Int, tap: Pixel, rivals: [Pixel]) -> Patch {
  var territory = Territory(side)
  territory.reset(tap, Rect { left: 0, top: 0, right: side, bottom: side })
  for rival in rivals { territory.add_rival(rival) }
  territory.jump(Patch.whole(side / 2, side / 2))
}

type Near = Int where 0 <= it < 40

test "a tap wins just the pixels that no rival is nearer to, ties included" (
  at: (Near, Near),
  others: List<(Near, Near)>,
) {
  tap = Pixel { x: at.0, y: at.1 }
  rivals = others.first_items(8).map(((x, y)) => Pixel { x, y })
  patch = won(40, tap, rivals)
  for y in -1..=40 {
    (from, to) = patch.run(y)
    for x in 0..40 {
      expect (from <= x < to) == (0 <= y < 40 and wins(tap, rivals, x, y))
    }
  }
}

test "a border is exact in every row of the largest grid" (tap: Pixel, rival: Pixel) {
  patch = won(max_side, tap, [rival])
  for y in 0..max_side {
    (from, to) = patch.run(y)
    for x in [0, from - 1, from, to - 1, to, max_side - 1] {
      if 0 <= x < max_side { expect (from <= x < to) == wins(tap, [rival], x, y) }
    }
  }
}

test "a patch spreads by one step, and a row that's reached twice keeps the longer run" {
  var territory = Territory(20)
  territory.reset(Pixel { x: 5, y: 4 }, Rect { left: 0, top: 3, right: 20, bottom: 10 })
  patch = territory.jump(patch_of(2, [2, 3, 6], [3, 4, 9]))
  expect List.filled_by(7, i => patch.run(3 + i))
    == [(4, 7), (4, 7), (4, 9), (6, 9), (12, 19), (12, 19), (12, 19)]
  expect patch.bounds == Rect { left: 4, top: 3, right: 19, bottom: 10 }
}
