fn rounded_tenths(amounts: [(Int, Int)]) -> List<(Int, Int)> {
  round(amounts.map(((all, far)) => Exact { all, far }), 10).map(share => (share.all, share.far))
}

test "the largest remainders are rounded up, and of equal ones the earliest" {
  expect rounded_tenths([(22, 3), (24, 4), (24, 4)]) == [(2, 0), (3, 1), (2, 0)]
  expect rounded_tenths([]) == []
}

test "a camper who's too far is counted, though other taps have larger remainders" {
  expect rounded_tenths([(4, 4), (3, 3), (3, 3), (7, 0), (7, 0), (6, 0)])
    == [(1, 1), (0, 0), (0, 0), (1, 0), (1, 0), (0, 0)]
}
