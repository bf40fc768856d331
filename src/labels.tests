import ./catchments { assign }
import ./fixtures { plan_of, rectangle }
import ./plan { Point }

// Dots are 9 pixels wide, and digits are 5 by 7 with an edge of 1.
const usual = Style { radius: 3, scale: 1 }

// Returns the top left corner of each tap's digits, in a frame of 100 pixels a side.
fn corners(pixels: [(Int, Int)], style: Style = usual) -> List<(Int, Int)?> {
  taps: List<Point> = pixels.map(((x, y)) => (F64(x), -F64(y)))
  catchments = assign(plan_of(rectangle(0.0, -100.0, 100.0, 0.0), taps), 100)
  labels = place(catchments, style, Rect(0, 0, 100, 100))
  List.filled_by(taps.size, i => {
    labels
      .first_where(label => label.number == "{i + 1}")
      .map(label => (label.digits.left, label.digits.top))
  })
}

test "a number goes below, above, right or left, and is left off if later dots take all four" {
  expect corners([(50, 50)])[0] == (48, 56)
  expect corners([(50, 50), (50, 62)])[0] == (48, 38)
  expect corners([(50, 50), (50, 62), (50, 38)])[0] == (56, 47)
  expect corners([(50, 50), (50, 62), (50, 38), (62, 50)])[0] == (40, 47)
  expect corners([(50, 50), (50, 62), (50, 38), (62, 50), (38, 50)])[0] is none
}

test "a number's edge may touch another dot, but not overlap it" {
  expect corners([(50, 50), (50, 68)])[0] == (48, 56)
  expect corners([(50, 50), (50, 67)])[0] == (48, 38)
}

test "the later of two numbers moves unless there's a digit's width between their edges" {
  expect corners([(50, 50), (62, 50)]) == [(48, 56), (60, 56)]
  expect corners([(50, 50), (61, 50)]) == [(48, 56), (59, 38)]
  expect corners([(61, 50), (50, 50)]) == [(59, 56), (48, 38)]
}

test "a number stays in the frame, with its edge" {
  expect corners([(50, 86)]) == [(48, 92)]
  expect corners([(50, 87)]) == [(48, 75)]
  expect corners([(2, 50), (97, 50), (0, 0)]) == [(8, 47), (87, 47), none]
}

test "only the first tap on a pixel is numbered" {
  expect corners([(50, 50), (50, 50)]) == [(48, 56), none]
}

test "the smallest dot still has its number below it" {
  expect corners([(50, 50)], Style { radius: 1, scale: 1 }) == [(48, 52)]
}
