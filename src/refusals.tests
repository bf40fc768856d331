import ./fixtures { plan_of }
import ./plan { Point }

// The bounding rectangle is 40 m by 30 m, and half of it is outside the boundary.
fn outermost_among(taps: [Point]) -> Int? {
  outermost_tap(plan_of([(0.0, 0.0), (40.0, 0.0), (0.0, 30.0)], taps))
}

test "a tap that's in the bounding rectangle, or on its edge, isn't named" {
  expect outermost_among([(1.0, 1.0), (39.0, 29.0), (40.0, 30.0), (0.0, 0.0)]) is none
}

test "a tap is named on any side, however near or far" {
  at: Point = each((-0.001, 9.0), (40.001, 9.0), (9.0, -0.001), (9.0, 30.001), (1e8, -1e8))
  expect outermost_among([(1.0, 1.0), at]) == 1
}

test "the one that's named is the farthest from the rectangle in a straight line, the earlier on a tie" {
  expect outermost_among([(49.0, 15.0), (20.0, -10.0)]) == 1
  expect outermost_among([(43.0, 34.0), (-5.001, 9.0)]) == 1
  expect outermost_among([(43.0, 34.0), (-5.0, 9.0)]) == 0
  expect outermost_among([(-5.0, 9.0), (43.0, 34.0)]) == 0
}
