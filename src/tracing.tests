import ./runs { Rows }

type Region = u32 where it <= 2
type Row = List<Region?>

fn parts_of(row: Row) -> List<Part> {
  var rows = Rows(0), parts = List<Part>()
  for x, pixel in row {
    if pixel is some(region) { rows.add(Run { from: u16(x), to: u16(x + 1), region }) }
  }

  rows.end_row()
  cut(rows.row(0), edit parts)
  parts
}

fn region_at(row: Row, x: Int) -> Region? {
  if 0 <= x < row.size { row[x] } else { none }
}

test "an edge is a pixel that differs from the one above or to the west" (above: Row, here: Row) {
  var is_edge = List.filled(max(above.size, here.size) + 1, false)
  each_edge(parts_of(above), parts_of(here), (from, to) => is_edge[from..to].fill(true))
  for x, found in is_edge {
    own = region_at(here, x)
    expect found == (own != region_at(above, x) or own != region_at(here, x - 1))
  }
}
