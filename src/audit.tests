import ./catchments { assign }
import ./fixtures { strip }

test "a sample has different pixels, all in the site, and as many as were asked for" (
  is_inside: List<Bool>,
  count: u8,
) {
  picked = sample(is_inside, count)
  expect picked.size == min(Int(count), is_inside.count(each => each))
  expect Set.of(picked).size == picked.size and picked.all(index => is_inside[index])
}

test "a sample is spread over the whole site" {
  expect sample(List.filled(1000, true), 10).map(index => index / 100) == List.filled_by(10, i => i)
}

test "counts the pixels that were given a farther tap, and finds the worst" {
  var catchments = assign(strip(), 10)
  everywhere = sample(catchments.is_inside, 100)
  expect check(catchments, everywhere) == Audit { checked: 20, misses: 0, worst_excess: 0.0 }

  catchments.nearest[1] = 1  // This is 3 from its tap in place of 1.
  catchments.nearest[2] = 1  // This is a tie, and so no miss.
  catchments.nearest[0] = 1  // This is 4 in place of 0.
  catchments.nearest[3] = 0  // This is 3 in place of 1.
  expect check(catchments, everywhere) == Audit { checked: 20, misses: 3, worst_excess: 4.0 }
}
