// The pixels that hold one tap during the flood, as a run in each row, and what a pass does to
// them.
import ./jumping { distance, rank }
import ./pixel { Coordinate, Pixel, max_side }
import ./rects { Rect }

// The first half of `ends` has where each row's run begins, and the second where it ends. In each
// half, `padding` empty rows come before the row `top`, and at least as many after the last.
pub type Patch { pub readonly bounds: Rect, ends: List<i16> }
  claim @ends.size % (4 * lanes) == 0 and 0 <= @bounds.top <= @bounds.bottom
  claim @bounds.bottom - @bounds.top + 2 * padding <= @ends.size / 2
  claim every at in 0..@ends.size / 2 {
    is_empty(@ends[at], @ends[@ends.size / 2 + at])
      or (@bounds.top <= @bounds.top + at - padding < @bounds.bottom
        and 0 <= @ends[at] < @ends[@ends.size / 2 + at]
        and @bounds.left <= @ends[at]
        and @ends[@ends.size / 2 + at] <= @bounds.right)
  }

// A pass works on this many rows at once, one in each lane. They come from half as many.
const lanes = 32
pub const padding = lanes / 2

// An empty row has these ends, which never widen a patch's bounds.
const empty_from: i16 = max_side - 1
const empty_to: i16 = 0

pub fn Patch.whole(width: Size, height: Size) -> Patch {
  proved require width > 0
  claim result.bounds == Rect { left: 0, top: 0, right: width, bottom: height }
  claim every y in 0..height { result.from(y) == 0 and result.to(y) == width }

  var ends = empty_rows(height)
  ends[padding..][..height].fill(0)
  ends[ends.size / 2 + padding..][..height].fill(i16(width))
  Patch { bounds: Rect { left: 0, top: 0, right: width, bottom: height }, ends }
}

inline fn patch_of(top: Int, froms: [i16], tos: [i16]) -> Patch {
  proved require top >= 0, froms.size == tos.size
  proved require every i in 0..froms.size { is_run(froms[i], tos[i]) }
  claim result.bounds.top == top and result.bounds.bottom == top + froms.size
  claim every y in top..top + froms.size {
    result.from(y) == froms[y - top] and result.to(y) == tos[y - top]
  }

  var ends = empty_rows(froms.size), wests = [empty_from; lanes], easts = [empty_to; lanes]
  half = ends.size / 2
  ends[padding..][..froms.size].copy_from(froms)
  ends[half + padding..][..tos.size].copy_from(tos)
  for at in 0..half by lanes {
    invariant every i in 0..min(at, half) {
      wests[i % lanes] <= ends[i] and ends[half + i] <= easts[i % lanes]
    }

    (some_froms, some_tos) = (ends[at..at + lanes], ends[half + at..][..lanes])
    for k in 0..lanes { wests[k] = min(wests[k], some_froms[k]) }
    for k in 0..lanes { easts[k] = max(easts[k], some_tos[k]) }
    prove every i in at..at + lanes {
      i % lanes == i - at and wests[i - at] <= ends[i] and ends[half + i] <= easts[i - at]
    }
  }

  var west = empty_from, east = empty_to
  for k in 0..lanes { west = min(west, wests[k]) }
  for k in 0..lanes { east = max(east, easts[k]) }

  Patch { bounds: Rect { left: west, top, right: east, bottom: top + froms.size }, ends }
}

// Each half is a whole number of vectors.
inline fn empty_rows(rows: Size) -> List<i16> {
  claim result.size % (4 * lanes) == 0 and result.size / 2 >= rows + 2 * padding
  claim every i in 0..result.size {
    result[i] == if i < result.size / 2 { empty_from } else { empty_to }
  }

  half = (rows + 2 * padding).round_up(2 * lanes)
  var ends = List.filled(2 * half, empty_to)
  ends[..half].fill(empty_from)
  ends
}

// Returns where a row's run begins and ends. If it has none, the first isn't below the second.
pub inline fn Patch.run(self, y: Int) -> (i16, i16) {
  claim result.0 == @from(y) and result.1 == @to(y)

  at = max(min(y, @bounds.bottom) - @bounds.top, -1) + padding
  (@ends[at], @ends[@ends.size / 2 + at])
}

// Does the same for `count` rows from `first`, which may reach into the padding.
pub inline fn Patch.runs(self, first: Int, count: Size) -> ([i16], [i16]) {
  claim result.0.size == count and result.1.size == count
  claim every k in 0..count {
    result.0[k] == @from(first + k) and result.1[k] == @to(first + k)
  }

  at = first - @bounds.top + padding
  (@ends[at..][..count], @ends[@ends.size / 2 + at..][..count])
}

// Adds each run's size to its row's count, which can't pass the grid's width. `counts` has
// `padding` more after the last row's.
pub simd fn Patch.count_pixels(self, edit counts: [i16]) {
  claim every y in 0..counts.size { counts[y] == @counted((old counts)[y], y) }

  for y in @bounds.top..@bounds.bottom by padding {
    invariant every row in 0..counts.size {
      counts[row] == if row < y { @counted((old counts)[row], row) } else { (old counts)[row] }
    }

    (froms, tos) = @runs(y, padding)
    edit rows = counts[y..y + padding]
    for k in 0..padding { rows[k] = rows[k] +% max(tos[k] -% froms[k], 0) }
  }
}

// The line between two taps. In the row that's `down` below the first tap, the first column to its
// east is `column + slope * down`, rounded down.
type Border { column: F64, slope: F64 }
  claim -1e10 <= @column <= 1e10 and -1e5 <= @slope <= 1e5

// The ground where a tap is nearer than all of its rivals.
pub type Territory {
  pub readonly tap: Pixel = Pixel { x: 0, y: 0 },
  limits: Rect = Rect { left: 0, top: 0, right: 0, bottom: 0 },
  west: List<Border> = [],
  east: List<Border> = [],

  // Scratch space, in which row `y` is at `y + lanes`.
  froms: List<i16>,
  tos: List<i16>,
}
  claim @limits.left == 0
    and 0 <= @limits.right <= max_side
    and 0 <= @limits.top
    and @limits.bottom <= max_side

pub fn Territory.new(height: Size) -> Territory {
  Territory {
    froms: List.filled(height + 2 * lanes, i16(0)),
    tos: List.filled(height + 2 * lanes, i16(0)),
  }
}

// Starts again with another tap, and no rivals.
pub inline fn Territory.reset(edit self, tap: Pixel, limits: Rect) {
  proved require limits.left == 0,
    0 <= limits.right <= max_side,
    0 <= limits.top,
    limits.bottom <= max_side
  claim @tap == tap
  claim every y in 0..max_side {
    every x in 0..max_side {
      if @holds(x, y) { limits.holds(x, y) }
    }
  }

  (@tap, @limits) = (tap, limits)
  @west.clear()
  @east.clear()
}

// The tap wins at an offset of (a, b) if `2 * (a * dx + b * dy) < dx * dx + dy * dy`. Moving that
// by a half settles ties, and keeps the line at least 2^-16 from every whole column. That's
// hundreds of times the rounding error, so the floats always give the exact answer.
pub inline fn Territory.add_rival(edit self, rival: Pixel) {
  claim @is_part_of(old self) and @beats(rival)

  (dx, dy) = (rival.x - @tap.x, rival.y - @tap.y)
  if dx == 0 {
    if dy > 0 { @limits.bottom = min(@limits.bottom, @tap.y + dy / 2 + 1) }
    if dy < 0 { @limits.top = max(@limits.top, @tap.y - (-dy - 1) / 2) }
    prove every y in 0..max_side {
      every x in 0..max_side {
        if @holds(x, y) { rank(@tap.cell(), x, y) <= rank(rival.cell(), x, y) }
      }
    } by {
      wins_in_column(@tap, rival, y)
    }

    return
  }

  border = border_between(@tap, rival)
  if dx < 0 { @west.push(border) } else { @east.push(border) }
}

inline fn border_between(tap: Pixel, rival: Pixel) -> Border {
  proved require tap.x != rival.x
  claim every y in 0..max_side {
    every x in 0..max_side {
      if result.is_east_of(x, y - tap.y) == (rival.x > tap.x) {
        rank(tap.cell(), x, y) <= rank(rival.cell(), x, y)
      }
    }
  }

  (dx, dy) = (rival.x - tap.x, rival.y - tap.y)
  wins_ties = (dy > 0) | ((dy == 0) & (dx > 0))
  level = 2 * (dx * dx + dy * dy + Int(wins_ties)) - 1
  border_at(tap.x, dx, dy, level)
}

type Offset = Int where -max_side < it < max_side
type Level = Int where 0 <= it <= 1 << 31

// The line where `4 * (a * dx + b * dy) == level`, at an offset of (a, b) from a tap in `tap_x`.
inline fn border_at(tap_x: Coordinate, dx: Offset, dy: Offset, level: Level) -> Border {
  require dx != 0

  // The floats put each pixel on the same side of it as exact arithmetic does.
  claim every down in 1 - max_side..max_side {
    every x in 0..max_side {
      if result.is_east_of(x, down) == (dx > 0) { 4 * dx * (x - tap_x) <= level - 4 * down * dy }
    }
  } by {
    // The rounding error is far less than the gap between two whole numbers.
    rounding_is_harmless(tap_x, dx, dy, level, x, down, result.column, result.slope)
  }

  inverse = 1.0 / F64(dx)
  Border { column: F64(tap_x + 1) + F64(level) * 0.25 * inverse, slope: F64(-dy) * inverse }
}

// About how many vector steps `jump` will take.
pub fn Territory.cost(self) -> Int {
  (@west.size + @east.size) * ((@limits.bottom - @limits.top) / lanes + 1)
}

// Makes a pass for one tap. `before` is its patch on the grid of every other row and column, which
// spreads a step in each direction, and is then cut back to the territory.
pub simd fn Territory.jump(edit self, before: Patch) -> Patch {
  proved require before.is_half_size()
  claim result.bounds.bottom <= max_side
  claim every y in 0..max_side { (old self).may_have(before, y, result.from(y), result.to(y)) }

  var bottom = @tap.y, top = @tap.y
  while bottom < @limits.bottom {
    has_ended = @jump_rows(before, bottom, lanes - 1)
    bottom += lanes
    if has_ended { break }
  }

  while top > @limits.top {
    invariant every y in top..bottom { @has_row(before, y) }

    top -= lanes
    if @jump_rows(before, top, 0) { break }
  }

  // The tap's own row is never empty.
  var first = max(top, @limits.top) + lanes, last = min(bottom, @limits.bottom) + lanes - 1
  while @tos[first] == empty_to { first += 1 }
  while @tos[last] == empty_to { last -= 1 }
  patch_of(first - lanes, @froms[first..last + 1], @tos[first..last + 1])
}

// Compares the tap with each rival along the whole of `lanes` rows from `top`. Returns whether the
// territory has come to its end by the row in the lane `outermost`.
inline fn Territory.jump_rows(edit self, before: Patch, top: Int, outermost: Size) -> Bool {
  proved require before.is_half_size(), (top - @tap.y) % 2 == 0, -lanes <= top < max_side
  claim @is_same_ground(old self)
  claim every y in top..top + lanes { @has_row(before, y) }
  claim every y in -lanes..max_side + lanes {
    if (old self).has_row(before, y) { @has_row(before, y) }
  }

  (wests, easts) = @columns(top)
  (old_froms, old_tos) = before.runs(top >> 1, padding + 1)
  (froms, tos) = spread(old_froms, old_tos, i16(@tap.x & 1))
  var won_froms = [i16(0); lanes], won_tos = [i16(0); lanes]
  for k in 0..lanes {
    invariant every j in 0..k {
      is_cut(won_froms[j], won_tos[j], froms[j], tos[j], wests[j], easts[j])
    }

    (won_froms[k], won_tos[k]) = cut(froms[k], tos[k], wests[k], easts[k])
  }

  prove every k in 0..lanes { @is_row(before, top + k, won_froms[k], won_tos[k]) } by {
    prove every x in Int(won_froms[k])..won_tos[k] { before.reaches(@tap, x, top + k) } by {
      prove froms[k] <= x < tos[k]
      prove (top + k - @tap.y % 2) >> 1 == (top >> 1) + k / 2
      prove (top + k - @tap.y % 2 + 1) >> 1 == (top >> 1) + (k + 1) / 2
    }

    prove every x in Int(won_froms[k])..won_tos[k] { @spans(x, top + k) } by {
      prove wests[k] < F64(x + 1) <= easts[k]
    }
  }

  @froms[top + lanes..][..lanes].copy_from(won_froms)
  @tos[top + lanes..][..lanes].copy_from(won_tos)
  wests[outermost] > easts[outermost] + 1.0
}

// Returns where the territory begins and ends in each of `lanes` rows from `top`.
inline fn Territory.columns(self, top: Int) -> ([F64; lanes], [F64; lanes]) {
  proved require -lanes <= top < max_side
  claim every k in 0..lanes {
    every x in 0..max_side {
      if result.0[k] < F64(x + 1) <= result.1[k] { @spans(x, top + k) }
    }
  }

  claim every k in 0..lanes { is_finite(result.0[k]) and is_finite(result.1[k]) }

  var downs = [0.0; lanes], wests = [F64(@limits.left); lanes], easts = [F64(@limits.right); lanes]
  for k in 0..lanes { downs[k] = F64(top - @tap.y) + F64(k) }
  prove every k in 0..lanes {
    identical(downs[k], F64(top + k - @tap.y)) and -40_000.0 <= downs[k] <= 40_000.0
  }

  for i, border in @west {
    invariant every k in 0..lanes {
      is_finite(wests[k]) and every j in 0..i { @west[j].at(downs[k]) <= wests[k] }
    }

    spec before = wests
    for k in 0..lanes {
      invariant every j in 0..lanes {
        if j < k {
          is_finite(wests[j]) and before[j] <= wests[j] and border.at(downs[j]) <= wests[j]
        } else {
          identical(wests[j], before[j])
        }
      }

      column = border.at(downs[k])
      wests[k] = if wests[k] > column { wests[k] } else { column }
    }
  }

  for i, border in @east {
    invariant every k in 0..lanes {
      is_finite(easts[k])
        and easts[k] <= F64(@limits.right)
        and every j in 0..i { easts[k] <= @east[j].at(downs[k]) }
    }

    spec before = easts
    for k in 0..lanes {
      invariant every j in 0..lanes {
        if j < k {
          is_finite(easts[j]) and easts[j] <= before[j] and easts[j] <= border.at(downs[j])
        } else {
          identical(easts[j], before[j])
        }
      }

      column = border.at(downs[k])
      easts[k] = if easts[k] < column { easts[k] } else { column }
    }
  }

  (wests, easts)
}

inline fn Border.at(self, down: F64) -> F64 {
  claim if -40_000.0 <= down <= 40_000.0 { is_finite(result) }

  down.mul_add(@slope, @column)
}

// Returns the part of a run that's between two borders.
inline fn cut(from: i16, to: i16, west: F64, east: F64) -> (i16, i16) {
  proved require is_finite(west), is_finite(east)
  claim is_cut(result.0, result.1, from, to, west, east)

  first = max(from, i16(west.to_int_clamped(0, max_side)))
  last = min(to, i16(east.to_int_clamped(0, max_side)))
  (if first < last { first } else { empty_from }, if first < last { last } else { empty_to })
}

// Returns runs that the tap reaches in one step. A row between two of the old ones is reached from
// both, and if their runs don't touch it gets just the longer. The old columns are at most 2^13, or
// `empty_from`, so nothing wraps.
inline fn spread(froms: [i16], tos: [i16], parity: i16) -> ([i16; lanes], [i16; lanes]) {
  require froms.size == padding + 1, tos.size == padding + 1
  proved require 0 <= parity <= 1,
    every k in 0..=padding { is_run(froms[k], tos[k]) and tos[k] <= max_side / 2 }
  claim every k in 0..lanes {
    every x in Int(result.0[k])..result.1[k] {
      is_next_to(froms[k / 2], tos[k / 2], parity, x)
        or is_next_to(froms[(k + 1) / 2], tos[(k + 1) / 2], parity, x)
    }
  }

  var own_froms = [i16(0); padding], own_tos = [i16(0); padding]
  var between_froms = [i16(0); padding], between_tos = [i16(0); padding]
  for k in 0..padding {
    invariant every j in 0..k {
      every x in Int(between_froms[j])..between_tos[j] {
        is_next_to(froms[j], tos[j], parity, x) or is_next_to(froms[j + 1], tos[j + 1], parity, x)
      }
    }

    (a_from, a_to) = (2 *% froms[k] -% 1 +% parity, 2 *% tos[k] +% parity)
    (b_from, b_to) = (2 *% froms[k + 1] -% 1 +% parity, 2 *% tos[k + 1] +% parity)
    do_touch = max(a_from, b_from) <= min(a_to, b_to)
    is_a_longer = a_to -% a_from >= b_to -% b_from
    (from, to) = (if is_a_longer { a_from } else { b_from }, if is_a_longer { a_to } else { b_to })
    (own_froms[k], own_tos[k]) = (a_from, a_to)
    between_froms[k] = if do_touch { min(a_from, b_from) } else { from }
    between_tos[k] = if do_touch { max(a_to, b_to) } else { to }
  }

  (interleave(own_froms, between_froms), interleave(own_tos, between_tos))
}

inline fn interleave(evens: [i16; padding], odds: [i16; padding]) -> [i16; lanes] {
  claim every k in 0..lanes {
    result[k] == if k % 2 == 0 { evens[k / 2] } else { odds[k / 2] }
  }

  var both = [i16(0); lanes]
  for k in 0..lanes {
    both[k] = if k % 2 == 0 { evens[k / 2] } else { odds[k / 2] }
  }

  both
}

// Where the run of row `y` begins and ends.
pub spec fn Patch.from(self, y: Int) -> Int {
  if @bounds.top <= y < @bounds.bottom { @ends[y - @bounds.top + padding] } else { empty_from }
}

pub spec fn Patch.to(self, y: Int) -> Int {
  opaque

  claim is_run(@from(y), result) and result < 1 << 15
  claim @from(y) >= result
    or (@bounds.top <= y < @bounds.bottom and @bounds.left <= @from(y) and result <= @bounds.right)

  if @bounds.top <= y < @bounds.bottom {
    @ends[@ends.size / 2 + y - @bounds.top + padding]
  } else {
    empty_to
  }
}

pub spec fn Patch.holds(self, x: Int, y: Int) -> Bool { @from(y) <= x < @to(y) }

pub spec fn Patch.counted(self, count: i16, y: Int) -> i16 {
  count +% i16(max(@to(y) - @from(y), 0))
}

pub spec fn Patch.is_half_size(self) -> Bool {
  every y in @bounds.top..@bounds.bottom { @to(y) <= max_side / 2 }
}

// Whether (x, y) is within a step of this patch, which is on the tap's quarter of the grid.
pub spec fn Patch.reaches(self, tap: Pixel, x: Int, y: Int) -> Bool {
  (above, below) = ((y - tap.y % 2) >> 1, (y - tap.y % 2 + 1) >> 1)
  is_next_to(@from(above), @to(above), tap.x % 2, x)
    or is_next_to(@from(below), @to(below), tap.x % 2, x)
}

// One of the patch's pixels that (x, y) is reached from.
pub spec fn Patch.source(self, tap: Pixel, x: Int, y: Int) -> (Int, Int) {
  opaque

  claim if @reaches(tap, x, y) {
    @holds(result.0, result.1)
      and -1 <= 2 * result.0 + tap.x % 2 - x <= 1
      and -1 <= 2 * result.1 + tap.y % 2 - y <= 1
  }

  (above, below) = ((y - tap.y % 2) >> 1, (y - tap.y % 2 + 1) >> 1)
  row = if is_next_to(@from(above), @to(above), tap.x % 2, x) { above } else { below }
  (max((x - tap.x % 2) >> 1, @from(row)), row)
}

spec fn is_next_to(from: Int, to: Int, parity: Int, x: Int) -> Bool {
  from < to and 2 * from - 1 + parity <= x < 2 * to + parity
}

spec fn is_empty(from: Int, to: Int) -> Bool { from == empty_from and to == empty_to }

spec fn is_run(from: Int, to: Int) -> Bool { is_empty(from, to) or 0 <= from < to }

spec fn is_finite(column: F64) -> Bool { -1e11 <= column <= 1e11 }

spec fn is_cut(first: Int, last: Int, from: Int, to: Int, west: F64, east: F64) -> Bool {
  is_run(first, last)
    and last <= max_side
    and every x in first..last { from <= x < to and west < F64(x + 1) <= east }
}

spec fn Border.is_east_of(self, x: Int, down: Int) -> Bool {
  opaque
  F64(x + 1) <= @at(F64(down))
}

pub spec fn Territory.holds(self, x: Int, y: Int) -> Bool {
  opaque

  @limits.top <= y < @limits.bottom and @spans(x, y)
}

pub spec fn Territory.is_part_of(self, other: Territory) -> Bool {
  @tap == other.tap and every y in 0..max_side {
    every x in 0..max_side {
      if @holds(x, y) { other.holds(x, y) }
    }
  }
}

// The tap is preferred to this rival all over its territory.
pub spec fn Territory.beats(self, rival: Pixel) -> Bool {
  every y in 0..max_side {
    every x in 0..max_side {
      if @holds(x, y) { rank(@tap.cell(), x, y) <= rank(rival.cell(), x, y) }
    }
  }
}

// The same as `holds`, but for the limits to the north and south.
spec fn Territory.spans(self, x: Int, y: Int) -> Bool {
  0 <= x < @limits.right
    and (every border in @west { not border.is_east_of(x, y - @tap.y) })
    and every border in @east { border.is_east_of(x, y - @tap.y) }
}

// Each pixel of this run is in the territory, and within a step of the patch.
pub spec fn Territory.may_have(self, before: Patch, y: Int, from: Int, to: Int) -> Bool {
  every x in from..to { x < max_side and @holds(x, y) and before.reaches(@tap, x, y) }
}

spec fn Territory.is_row(self, before: Patch, y: Int, from: Int, to: Int) -> Bool {
  is_run(from, to) and every x in from..to { @spans(x, y) and before.reaches(@tap, x, y) }
}

spec fn Territory.has_row(self, before: Patch, y: Int) -> Bool {
  0 <= y + lanes < min(@froms.size, @tos.size)
    and @is_row(before, y, @froms[y + lanes], @tos[y + lanes])
}

spec fn Territory.is_same_ground(self, other: Territory) -> Bool {
  @tap == other.tap
    and @limits == other.limits
    and identical(@west, other.west)
    and identical(@east, other.east)
}

proof fn wins_if(tap: Pixel, rival: Pixel, x: Int, y: Int) {
  spec dx = rival.x - tap.x
  spec dy = rival.y - tap.y
  claim if 2 * ((x - tap.x) * dx + (y - tap.y) * dy)
      < dx * dx + dy * dy + Int(tap.cell() <= rival.cell()) {
    rank(tap.cell(), x, y) <= rank(rival.cell(), x, y)
  }
}

proof fn wins_in_column(tap: Pixel, rival: Pixel, y: Int) {
  spec dy = rival.y - tap.y
  claim every x in 0..max_side {
    if tap.x == rival.x
        and (dy <= 0 or 2 * (y - tap.y) <= dy)
        and (dy >= 0 or 2 * (y - tap.y) > dy) {
      rank(tap.cell(), x, y) <= rank(rival.cell(), x, y)
    }
  } by {
    wins_if(tap, rival, x, y)
  }
}

proof fn rounding_is_harmless(
  tap_x: Coordinate,
  dx: Offset,
  dy: Offset,
  level: Level,
  x: Coordinate,
  down: Offset,
  column: F64,
  slope: F64,
) {
  require dx != 0
  require identical(column, F64(tap_x + 1) + F64(level) * 0.25 * (1.0 / F64(dx))),
    identical(slope, F64(-dy) * (1.0 / F64(dx)))

  spec border = F64(down).mul_add(slope, column)
  claim if (F64(x + 1) <= border) == (dx > 0) { 4 * dx * (x - tap_x) <= level - 4 * down * dy } by {
    cases dx > 0
  }

  // Scaled up to whole numbers, the border is within a hundredth of the exact one.
  prove ((border - F64(tap_x + 1)) * 4.0 * F64(dx) - (F64(level) - 4.0 * F64(down) * F64(dy))).abs()
      <= 0.01 by {
    cases dx > 0
  }
}
