// Why the flood of runs may take its shortcuts. These are facts about the plain jump flood.
import ../flood { no_tap }
import ../jumping { Pass, distance, is_cell, is_tap, nearest, one_pass, rank }
import ../pixel { Pixel, max_side }

// Both have the same grid and the same places with taps, in whatever order.
pub spec fn has_same_taps(a: Pass, b: Pass) -> Bool {
  a.width == b.width
    and a.height == b.height
    and (every tap in a.taps { b.taps.has(tap) })
    and every tap in b.taps { a.taps.has(tap) }
}

// The order of the taps makes no difference, and nor does a repeat.
pub proof fn order_is_ignored(a: Pass, b: Pass) {
  require has_same_taps(a, b), a.step == b.step, a.is_correction == b.is_correction
  decreases (
    if not a.is_correction { 0 } else if a.step == 1 { 2 } else { 1 },
    max(max(a.width, a.height) - a.step, 0),
  )
  claim every y in 0..max_side {
    every x in 0..max_side { a.at(x, y) == b.at(x, y) }
  } by {
    unfold a.at(x, y)
    unfold b.at(x, y)
  }

  if not a.is_start() { order_is_ignored(a.previous(), b.previous()) }
}

// A cell of a quarter, as a cell of the whole grid. The quarter's corner is at (left, top).
pub spec fn doubled(cell: Int, left: Int, top: Int) -> Int {
  if cell == no_tap { no_tap } else { 2 * cell + top * 65_536 + left }
}

// `part` is the flood of every other row and column of `whole`, with steps of half the length.
pub spec fn is_quarter(part: Pass, whole: Pass, left: Int, top: Int) -> Bool {
  0 <= left <= 1
    and 0 <= top <= 1
    and 0 <= whole.width <= max_side
    and 0 <= whole.height <= max_side
    and part.width == (whole.width + 1 - left) / 2
    and part.height == (whole.height + 1 - top) / 2
    and part.step > 0
    and whole.step == 2 * part.step
    and not part.is_correction
    and not whole.is_correction
    and are_halved(part.taps, whole.taps, left, top)
}

pub spec fn are_halved(part: [Pixel], whole: [Pixel], left: Int, top: Int) -> Bool {
  opaque
  (every half in part {
    any tap in whole { tap.x == 2 * half.x + left and tap.y == 2 * half.y + top }
  })
    and every tap in whole {
      if tap.x % 2 == left and tap.y % 2 == top {
        any half in part { half.x == tap.x / 2 and half.y == tap.y / 2 }
      }
    }
}

// While the steps are even, each quarter of the grid is a flood of its own.
pub proof fn quarters_are_apart(part: Pass, whole: Pass, left: Int, top: Int, x: Int, y: Int) {
  require is_quarter(part, whole, left, top)
  decreases max(max(whole.width, whole.height) - whole.step, 0)
  claim whole.at(2 * x + left, 2 * y + top) == doubled(part.at(x, y), left, top)

  spec (big_x, big_y, step) = (2 * x + left, 2 * y + top, part.step)
  if part.has_pixel(x, y) and not whole.is_start() {
    spec before = part.previous()
    prove every v in [y - step, y, y + step] {
      every u in [x - step, x, x + step] {
        whole.previous().at(2 * u + left, 2 * v + top) == doubled(before.at(u, v), left, top)
      }
    } by {
      quarters_are_apart(before, whole.previous(), left, top, u, v)
    }

    one_pass(part, x, y)
    one_pass(whole, big_x, big_y)
    row_doubles(before, whole.previous(), left, top, step, x, y, y - step)
    row_doubles(before, whole.previous(), left, top, step, x, y, y)
    row_doubles(before, whole.previous(), left, top, step, x, y, y + step)
    nearest_doubles(
      row_at(before, step, x, y, y - step),
      row_at(before, step, x, y, y),
      row_at(before, step, x, y, y + step),
      left,
      top,
      x,
      y,
    )
  }
}

// The nearest to (x, y) of its three candidates in one row.
spec fn row_at(before: Pass, step: Int, x: Int, y: Int, row: Int) -> Int {
  nearest(before.at(x - step, row), before.at(x, row), before.at(x + step, row), x, y)
}

proof fn row_doubles(
  part: Pass,
  whole: Pass,
  left: Int,
  top: Int,
  step: Int,
  x: Int,
  y: Int,
  row: Int,
) {
  require 0 <= left <= 1,
    0 <= top <= 1,
    part.width <= max_side / 2,
    part.height <= max_side / 2,
    part.has_pixel(x, y)
  require every u in [x - step, x, x + step] {
    whole.at(2 * u + left, 2 * row + top) == doubled(part.at(u, row), left, top)
  }

  claim is_half_cell(row_at(part, step, x, y, row))
  claim row_at(whole, 2 * step, 2 * x + left, 2 * y + top, 2 * row + top)
    == doubled(row_at(part, step, x, y, row), left, top)

  nearest_doubles(part.at(x - step, row), part.at(x, row), part.at(x + step, row), left, top, x, y)
}

spec fn is_half_cell(cell: Int) -> Bool {
  cell == no_tap or (cell >= 0 and cell % 65_536 < max_side / 2 and cell / 65_536 < max_side / 2)
}

proof fn nearest_doubles(a: Int, b: Int, c: Int, left: Int, top: Int, x: Int, y: Int) {
  require is_half_cell(a), is_half_cell(b), is_half_cell(c)
  require 0 <= left <= 1, 0 <= top <= 1, 0 <= x < max_side / 2, 0 <= y < max_side / 2

  spec big_a = doubled(a, left, top)
  claim nearest(big_a, doubled(b, left, top), doubled(c, left, top), 2 * x + left, 2 * y + top)
    == doubled(nearest(a, b, c, x, y), left, top)

  order_doubles(b, a, left, top, x, y)
  order_doubles(c, a, left, top, x, y)
  order_doubles(c, b, left, top, x, y)
}

proof fn order_doubles(a: Int, b: Int, left: Int, top: Int, x: Int, y: Int) {
  require is_half_cell(a), is_half_cell(b)
  require 0 <= left <= 1, 0 <= top <= 1, 0 <= x < max_side / 2, 0 <= y < max_side / 2
  claim (rank(a, x, y) < rank(b, x, y))
    == (rank(doubled(a, left, top), 2 * x + left, 2 * y + top)
      < rank(doubled(b, left, top), 2 * x + left, 2 * y + top))

  distance_doubles(a, left, top, x, y)
  distance_doubles(b, left, top, x, y)
}

proof fn distance_doubles(cell: Int, left: Int, top: Int, x: Int, y: Int) {
  require is_half_cell(cell), 0 <= left <= 1, 0 <= top <= 1

  spec big = doubled(cell, left, top)
  claim cell == no_tap
    or (is_tap(big) and distance(big, 2 * x + left, 2 * y + top) == 4 * distance(cell, x, y))
}

// The halving passes bring some tap to each pixel that's a whole number of steps from one.
pub proof fn taps_spread(pass: Pass, tap: Pixel, across: Int, down: Int, x: Int, y: Int) {
  require not pass.is_correction, pass.step > 0, pass.taps.has(tap), pass.has_pixel(tap.x, tap.y)
  require pass.has_pixel(x, y), x == tap.x + across * pass.step, y == tap.y + down * pass.step
  decreases max(max(pass.width, pass.height) - pass.step, 0)
  claim pass.at(x, y) != no_tap

  if not pass.is_start() {
    spec u = one_step_back(tap.x, across, pass.step)
    spec v = one_step_back(tap.y, down, pass.step)
    taps_spread(pass.previous(), tap, across / 2, down / 2, u, v)
    takes_the_best(pass, x, y, u, v)  // That neighbor had a tap, and any tap beats none.
  }
}

spec fn one_step_back(start: Int, steps: Int, step: Int) -> Int {
  require step > 0
  claim is_neighbor(result, start + steps * step, step) by {
    cases steps % 2 == 0
    cases steps > 0
  }

  claim start <= result <= start + steps * step or start + steps * step <= result <= start

  start + (steps / 2) * (2 * step)
}

pub spec fn is_neighbor(u: Int, x: Int, step: Int) -> Bool {
  u == x - step or u == x or u == x + step
}

proof fn takes_the_best(pass: Pass, x: Int, y: Int, u: Int, v: Int) {
  require pass.has_pixel(x, y),
    pass.step > 0,
    is_neighbor(u, x, pass.step),
    is_neighbor(v, y, pass.step)
  claim rank(pass.at(x, y), x, y) <= rank(pass.previous().at(u, v), x, y)

  one_pass(pass, x, y)
}

// No pixel within `reach` of (x, y) holds a tap that (x, y) would prefer to this one.
pub spec fn is_unbeaten(pass: Pass, cell: Int, x: Int, y: Int, reach: Int) -> Bool {
  every v in y - reach..=y + reach {
    every u in x - reach..=x + reach { rank(cell, x, y) <= rank(pass.at(u, v), x, y) }
  }
}

proof fn stays_unbeaten(pass: Pass, cell: Int, x: Int, y: Int, reach: Int) {
  require pass.step > 0,
    pass.has_pixel(x, y),
    is_cell(cell),
    is_unbeaten(pass.previous(), cell, x, y, reach + pass.step)
  claim is_unbeaten(pass, cell, x, y, reach)

  prove every v in y - reach..=y + reach {
    every u in x - reach..=x + reach { rank(cell, x, y) <= rank(pass.at(u, v), x, y) }
  } by {
    if pass.has_pixel(u, v) { one_pass(pass, u, v) }
  }
}

// A pixel has this tap after the halving passes, and keeps it through both correction passes.
pub spec fn is_settled(halved: Pass, cell: Int, x: Int, y: Int) -> Bool {
  halved.at(x, y) == cell
    and Pass { ..halved, step: 2, is_correction: true }.at(x, y) == cell
    and Pass { ..halved, step: 1, is_correction: true }.at(x, y) == cell
}

// The last three passes carry a tap 1 + 2 + 1 pixels at most. So if a tap is next to a pixel
// before them, and beats every tap that's within 4, the pixel is settled.
pub proof fn settles(halved: Pass, cell: Int, x: Int, y: Int, u: Int, v: Int) {
  require halved.step == 1, not halved.is_correction, halved.has_pixel(x, y)
  require is_neighbor(u, x, 1), is_neighbor(v, y, 1), halved.previous().at(u, v) == cell
  require is_unbeaten(halved.previous(), cell, x, y, 4)
  claim is_settled(halved, cell, x, y)

  spec first = Pass { ..halved, step: 2, is_correction: true }
  spec second = Pass { ..halved, step: 1, is_correction: true }
  prove identical(first.previous(), halved) and identical(second.previous(), first)
  stays_unbeaten(halved, cell, x, y, 3)
  takes_the_best(halved, x, y, u, v)
  prove halved.at(x, y) == cell
  stays_unbeaten(first, cell, x, y, 1)
  takes_the_best(first, x, y, x, y)
  prove first.at(x, y) == cell
  stays_unbeaten(second, cell, x, y, 0)
  takes_the_best(second, x, y, x, y)
}

// A lone tap ends up with the whole grid.
pub proof fn lone_tap_settles(halved: Pass, tap: Pixel, x: Int, y: Int) {
  require halved.step == 1, not halved.is_correction, halved.taps == [tap]
  require halved.has_pixel(x, y), halved.has_pixel(tap.x, tap.y)
  claim is_settled(halved, tap.cell(), x, y)

  spec first = Pass { ..halved, step: 2, is_correction: true }
  spec second = Pass { ..halved, step: 1, is_correction: true }
  prove identical(first.previous(), halved) and identical(second.previous(), first)
  taps_spread(halved, tap, x - tap.x, y - tap.y, x, y)
  takes_the_best(first, x, y, x, y)
  takes_the_best(second, x, y, x, y)
}
