// Each pixel is in no region, or in one of a few.
type Region = u32 where it <= 2

fn rows_of(pixels: [Region?]) -> Rows {
  var rows = Rows(5)
  for x, pixel in pixels {
    if pixel is some(region) { rows.add(Run { from: u16(x), to: u16(x + 1), region }) }
  }

  rows.end_row()
  rows
}

test "runs of one region are joined within a row, and not across rows" {
  var rows = Rows(3)
  for (from, to) in [(0, 4), (1, 2), (4, 6), (7, 7)] { rows.add_span(u16(from), u16(to)) }

  rows.end_row()
  rows.add(Run { from: 6, to: 7 })
  rows.add(Run { from: 7, to: 8 })
  rows.add(Run { from: 8, to: 9, region: 1 })
  rows.end_row()
  expect rows.row(3) == [Run { from: 0, to: 6 }]
  expect rows.row(4) == [Run { from: 6, to: 8 }, Run { from: 8, to: 9, region: 1 }]
  expect rows.row(2).is_empty() and rows.row(5).is_empty() and rows.pixels() == 9
}

test "each_within visits just the pixels that are in both rows" (pixels: List<(Region?, Region?)>) {
  (runs, spans) = (rows_of(pixels.map(pair => pair.0)), rows_of(pixels.map(pair => pair.1)))
  var visited = List<(Int, u32)>(), expected = List<(Int, u32)>()
  each_within(runs.row(5), spans.row(5), run => {
    expect run.from < run.to
    for x in run.from..run.to { visited.push((x, run.region)) }
  })

  for x, pair in pixels {
    if pair is (some(region), some(_)) { expected.push((x, region)) }
  }

  expect visited == expected
}
