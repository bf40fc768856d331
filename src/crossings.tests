import random
import ./plain_geometry

fn outline_of(corners: [(Int, Int)], meters: F64 = 1.0) -> Outline {
  corners.map(((x, y)) => (F64(x) * meters, F64(y) * meters))
}

fn crossing_of(corners: [(Int, Int)]) -> (Int, Int)? {
  find(outline_of(corners)).map(found => (found.earlier, found.later))
}

test "touching, retracing and repeating a corner aren't crossing" {
  expect crossing_of([(0, 0), (4, 0), (4, 4), (2, 0), (0, 4)]) is none
  expect crossing_of([(0, 0), (4, 0), (1, 0), (3, 0), (3, 3)]) is none
  expect crossing_of([(0, 0), (4, 0), (4, 0), (4, 4), (0, 0)]) is none
  expect crossing_of([(0, 0), (2, 2), (4, 4), (4, 0), (0, 4)]) is none
  expect crossing_of([(1, 1), (1, 1), (1, 1)]) is none
}

test "two edges cross even where a corner lies between them" {
  expect crossing_of([(0, 0), (4, 4), (4, 0), (0, 4), (-1, 0), (1, -1), (2, 2), (1, 0)]) == (0, 2)
}

test "a millimeter decides it, even at the largest size" {
  far = 100_000_000.0
  for (north, crosses) in [(-0.001, true), (-0.0004, false), (0.0, false), (0.001, false)] {
    outline: Outline = [(-far, -far), (far, far), (0.0, far), (0.0, north), (-far, far)]
    expect (find(outline) is not none) == crosses
  }
}

fn expect_plain_answer(outline: Outline) {
  pairs = plain_geometry.crossings(outline)
  match find(outline) {
    some(found) => expect pairs.has((found.earlier, found.later))
    none => expect pairs.is_empty()
  }
}

test "any outline has a crossing just if some pair of its edges does" (outline: Outline) {
  expect_plain_answer(outline)
}

type Places = Int where 2 <= it <= 9

// An outline that's drawn at random soon crosses itself, which ends the sweep. This one only keeps
// the corners that leave it uncrossed, so it fills up with edges that touch and overlap.
test "so does an outline that's a corner away from having none" (seed: u32, places: Places) {
  var rng = random.new(seed), corners: List<(Int, Int)> = [(0, 0), (0, 1), (1, 0)]
  for _ in 0..80 {
    at = rng.below(corners.size)
    corners.insert(at, (rng.below(places), rng.below(places)))
    outline = outline_of(corners, 0.001)
    expect_plain_answer(outline)
    if find(outline) is not none { corners.remove(at) }
  }
}
