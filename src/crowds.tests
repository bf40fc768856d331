import ./catchments { StrandedCamp, assign }
import ./fixtures { rectangle, strip, tangled_plan }
import ./plain

// A camping area across the strip, between two distances from its west end.
fn camp(campers: u32, west: F64, east: F64) -> Camp {
  Camp { name: "Oak", campers, outline: rectangle(west, 0.0, east, 2.0) }
}

// Ground that's more than 3 m from a tap is too far. That's 5 of the second tap's 14 pixels.
fn crowds_of(camps: [Camp]) -> List<(Int, Int)> {
  expected(assign(strip(camps), 10), camps, 9).map(crowd => (crowd.campers, crowd.far_campers))
}

test "campers go to the taps that serve their area, in proportion" {
  expect crowds_of([]) == [(0, 0), (0, 0)]
  expect crowds_of([camp(200, 0.0, 10.0)]) == [(60, 0), (140, 50)]
  expect crowds_of([camp(7, 8.0, 10.0)]) == [(0, 0), (7, 7)]
}

test "an odd camper isn't lost or split" {
  expect crowds_of([camp(3, 2.0, 4.0)]) == [(2, 0), (1, 0)]
}

test "overlapping areas add up" {
  expect crowds_of([camp(200, 0.0, 10.0), camp(5, 0.0, 1.0)]) == [(65, 0), (140, 50)]
}

test "many small areas give the same crowds as one large one" {
  expect crowds_of([camp(60, 0.0, 10.0)]) == [(18, 0), (42, 15)]
  expect crowds_of(List.filled(60, camp(1, 0.0, 10.0))) == [(18, 0), (42, 15)]
}

test "an area that crosses the boundary has all of its campers on the part that's inside" {
  expect crowds_of([camp(40, -50.0, 4.0)]) == [(30, 0), (10, 0)]
}

test "campers with no ground in the site are refused, and not dropped" {
  (west, east) = each((20.0, 30.0), (0.6, 1.4))
  expect crowds_of([camp(1, west, east)]) fails StrandedCamp { name: "Oak" }
  expect crowds_of([camp(0, west, east)]) == [(0, 0), (0, 0)]
}

type Column = Int where 0 <= it <= 9

test "each tap's crowd is within one camper of its exact share" (
  campers: u32,
  a: Column,
  b: Column,
) {
  (west, east) = (min(a, b), max(a, b) + 1)
  crowds = crowds_of([camp(campers, F64(west), F64(east))])
  first_columns = max(min(east, 3) - west, 0)
  for tap, columns in [first_columns, east - west - first_columns] {
    (crowd, far) = crowds[tap]
    expect (crowd * (east - west) - campers * columns).abs() < east - west
    expect 0 <= far <= crowd
  }
}

test "an area's pieces match a count of each pixel, in the same order" (seed: u32, reach: u8) {
  plan = tangled_plan(seed)
  catchments = assign(plan, 40)
  taps = plain.pixel_taps(catchments)
  for i, each_camp in plan.camps {
    cover = catchments.grid.cover(each_camp.outline)
    var counts = Map<Int, (Int, Int)>()
    for index, given in taps {
      tap = given else continue
      if not plain.holds(cover, index % catchments.grid.width, index / catchments.grid.width) {
        continue
      }

      edit count = counts.get_or_insert(tap, (0, 0))
      count = (count.0 + 1, count.1 + Int(plain.squared_distance(catchments, index, tap) > reach))
    }

    pieces = pieces_of(catchments, catchments.camps[i], reach)
    expect pieces.map(piece => Int(piece.tap)) == counts.keys()
    expect pieces.map(piece => (Int(piece.ground.pixels), Int(piece.ground.far_pixels)))
      == counts.values()
  }
}
