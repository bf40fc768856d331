// The pixels that hold one tap during the flood, as a run in each row, and what a pass does to
// them.
import ./pixel { Pixel, max_side }

// A rectangle of pixels. `east` and `bottom` are just beyond it.
pub data Bounds { west: Int, east: Int, top: Int, bottom: Int }

// The first half of `ends` has where each row's run begins, and the second where it ends. In each
// half, `padding` empty rows come before the row `top`, and at least as many after the last.
pub type Patch { pub readonly bounds: Bounds, ends: List<i16> }

// A pass works on this many rows at once, one in each lane. They come from half as many.
const lanes = 32
pub const padding = lanes / 2

// An empty row has these ends, which never widen a patch's bounds.
const empty_from: i16 = max_side - 1
const empty_to: i16 = 0

pub fn Patch.whole(width: Size, height: Size) -> Patch {
  var ends = empty_rows(height)
  ends[padding..][..height].fill(0)
  ends[ends.size / 2 + padding..][..height].fill(i16(width))
  Patch { bounds: Bounds { west: 0, east: width, top: 0, bottom: height }, ends }
}

inline fn patch_of(top: Int, froms: [i16], tos: [i16]) -> Patch {
  var ends = empty_rows(froms.size), wests = [empty_from; lanes], easts = [empty_to; lanes]
  half = ends.size / 2
  ends[padding..][..froms.size].copy_from(froms)
  ends[half + padding..][..tos.size].copy_from(tos)
  for at in 0..half by lanes {
    (some_froms, some_tos) = (ends[at..at + lanes], ends[half + at..][..lanes])
    for k in 0..lanes { wests[k] = min(wests[k], some_froms[k]) }
    for k in 0..lanes { easts[k] = max(easts[k], some_tos[k]) }
  }

  var west = empty_from, east = empty_to
  for k in 0..lanes { west = min(west, wests[k]) }
  for k in 0..lanes { east = max(east, easts[k]) }
  Patch { bounds: Bounds { west, east, top, bottom: top + froms.size }, ends }
}

// Each half is a whole number of vectors.
inline fn empty_rows(rows: Size) -> List<i16> {
  half = (rows + 2 * padding).round_up(2 * lanes)
  var ends = List.filled(2 * half, empty_to)
  ends[..half].fill(empty_from)
  ends
}

// Returns where a row's run begins and ends. If it has none, the first isn't below the second.
pub inline fn Patch.run(self, y: Int) -> (i16, i16) {
  at = max(min(y, @bounds.bottom) - @bounds.top, -1) + padding
  (@ends[at], @ends[@ends.size / 2 + at])
}

// Does the same for `count` rows from `first`, which may reach into the padding.
pub inline fn Patch.runs(self, first: Int, count: Size) -> ([i16], [i16]) {
  at = first - @bounds.top + padding
  (@ends[at..][..count], @ends[@ends.size / 2 + at..][..count])
}

// Adds each run's size to its row's count, which can't pass the grid's width. `counts` has
// `padding` more after the last row's.
pub simd fn Patch.count_pixels(self, edit counts: [i16]) {
  for y in @bounds.top..@bounds.bottom by padding {
    (froms, tos) = @runs(y, padding)
    edit rows = counts[y..y + padding]
    for k in 0..padding { rows[k] = rows[k] +% max(tos[k] -% froms[k], 0) }
  }
}

// The line between two taps. In the row that's `down` below the first tap, the first column to its
// east is `column + slope * down`, rounded down.
type Border { column: F64, slope: F64 }

// The ground where a tap is nearer than all of its rivals.
pub type Territory {
  tap: Pixel = Pixel { x: 0, y: 0 },
  limits: Bounds = Bounds { west: 0, east: 0, top: 0, bottom: 0 },
  west: List<Border> = [],
  east: List<Border> = [],

  // Scratch space, in which row `y` is at `y + lanes`.
  froms: List<i16>,
  tos: List<i16>,
}

pub fn Territory.new(height: Size) -> Territory {
  Territory {
    froms: List.filled(height + 2 * lanes, i16(0)),
    tos: List.filled(height + 2 * lanes, i16(0)),
  }
}

// Starts again with another tap, and no rivals.
pub inline fn Territory.reset(edit self, tap: Pixel, limits: Bounds) {
  (@tap, @limits) = (tap, limits)
  @west.clear()
  @east.clear()
}

// The tap wins at an offset of (a, b) if `2 * (a * dx + b * dy) < dx * dx + dy * dy`. Moving that
// by a half settles ties, and keeps the line at least 2^-16 from every whole column. That's
// hundreds of times the rounding error, so the floats always give the exact answer.
pub inline fn Territory.add_rival(edit self, rival: Pixel) {
  (dx, dy) = (rival.x - @tap.x, rival.y - @tap.y)
  if dx == 0 {
    if dy > 0 { @limits.bottom = min(@limits.bottom, @tap.y + dy / 2 + 1) }
    if dy < 0 { @limits.top = max(@limits.top, @tap.y - (-dy - 1) / 2) }
    return
  }

  wins_ties = (dy > 0) | ((dy == 0) & (dx > 0))
  inverse = 1.0 / F64(dx)
  border = Border {
    column: F64(@tap.x + 1) + F64(2 * (dx * dx + dy * dy + Int(wins_ties)) - 1) * 0.25 * inverse,
    slope: F64(-dy) * inverse,
  }

  if dx < 0 { @west.push(border) } else { @east.push(border) }
}

// About how many vector steps `jump` will take.
pub fn Territory.cost(self) -> Int {
  (@west.size + @east.size) * ((@limits.bottom - @limits.top) / lanes + 1)
}

// Makes a pass for one tap. `before` is its patch on the grid of every other row and column, which
// spreads a step in each direction, and is then cut back to the territory.
pub simd fn Territory.jump(edit self, before: Patch) -> Patch {
  var bottom = @tap.y, top = @tap.y
  while bottom < @limits.bottom {
    has_ended = @jump_rows(before, bottom, lanes - 1)
    bottom += lanes
    if has_ended { break }
  }

  while top > @limits.top {
    top -= lanes
    if @jump_rows(before, top, 0) { break }
  }

  // The tap's own row is never empty.
  var first = max(top, @limits.top) + lanes, last = min(bottom, @limits.bottom) + lanes - 1
  while @tos[first] == empty_to { first += 1 }
  while @tos[last] == empty_to { last -= 1 }
  patch_of(first - lanes, @froms[first..last + 1], @tos[first..last + 1])
}

// Compares the tap with each rival along the whole of `lanes` rows from `top`. Returns whether the
// territory has come to its end by the row in the lane `outermost`.
inline fn Territory.jump_rows(edit self, before: Patch, top: Int, outermost: Size) -> Bool {
  var downs = [0.0; lanes], wests = [F64(@limits.west); lanes], easts = [F64(@limits.east); lanes]
  for k in 0..lanes { downs[k] = F64(top - @tap.y) + F64(k) }
  for border in @west {
    for k in 0..lanes {
      column = downs[k].mul_add(border.slope, border.column)
      wests[k] = if wests[k] > column { wests[k] } else { column }
    }
  }

  for border in @east {
    for k in 0..lanes {
      column = downs[k].mul_add(border.slope, border.column)
      easts[k] = if easts[k] < column { easts[k] } else { column }
    }
  }

  (old_froms, old_tos) = before.runs(top >> 1, padding + 1)
  (froms, tos) = spread(old_froms, old_tos, i16(@tap.x & 1))
  var won_froms = [i16(0); lanes], won_tos = [i16(0); lanes]
  for k in 0..lanes {
    from = max(froms[k], i16(wests[k].to_int_clamped(0, max_side)))
    to = min(tos[k], i16(easts[k].to_int_clamped(0, max_side)))
    won_froms[k] = if from < to { from } else { empty_from }
    won_tos[k] = if from < to { to } else { empty_to }
  }

  @froms[top + lanes..][..lanes].copy_from(won_froms)
  @tos[top + lanes..][..lanes].copy_from(won_tos)
  wests[outermost] > easts[outermost] + 1.0
}

// Returns runs that the tap reaches in one step. A row between two of the old ones is reached from
// both, and if their runs don't touch it gets just the longer. The old columns are at most 2^13, or
// `empty_from`, so nothing wraps.
inline fn spread(froms: [i16], tos: [i16], parity: i16) -> ([i16; lanes], [i16; lanes]) {
  require froms.size == padding + 1, tos.size == padding + 1

  var own_froms = [i16(0); padding], own_tos = [i16(0); padding]
  var between_froms = [i16(0); padding], between_tos = [i16(0); padding]
  for k in 0..padding {
    (a_from, a_to) = (2 *% froms[k] -% 1 +% parity, 2 *% tos[k] +% parity)
    (b_from, b_to) = (2 *% froms[k + 1] -% 1 +% parity, 2 *% tos[k + 1] +% parity)
    do_touch = max(a_from, b_from) <= min(a_to, b_to)
    is_a_longer = a_to -% a_from >= b_to -% b_from
    (from, to) = (if is_a_longer { a_from } else { b_from }, if is_a_longer { a_to } else { b_to })
    (own_froms[k], own_tos[k]) = (a_from, a_to)
    between_froms[k] = if do_touch { min(a_from, b_from) } else { from }
    between_tos[k] = if do_touch { max(a_to, b_to) } else { to }
  }

  (interleave(own_froms, between_froms), interleave(own_tos, between_tos))
}

inline fn interleave(evens: [i16; padding], odds: [i16; padding]) -> [i16; lanes] {
  var both = [i16(0); lanes]
  for k in 0..lanes {
    both[k] = if k % 2 == 0 { evens[k / 2] } else { odds[k / 2] }
  }

  both
}
