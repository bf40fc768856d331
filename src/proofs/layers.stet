// What it means for a layer to be right, and the lemmas that show that it is.
part of layers

// The plain flood of this layer's taps, after the halving passes.
spec fn Layer.halved(self) -> Pass {
  Pass { width: @width, height: @height, taps: @taps, step: 1 }
}

spec fn Layer.corrected(self, step: Int) -> Pass { Pass { ..@halved(), step, is_correction: true } }

spec fn Layer.is_last_three(self, pass: Pass) -> Bool {
  identical(pass, @halved()) or identical(pass, @corrected(2)) or identical(pass, @corrected(1))
}

// The taps are on the grid, in order, and none is there twice.
spec fn are_taps(taps: [Pixel], width: Int, height: Int) -> Bool {
  width <= max_side
    and height <= max_side
    and (every tap in taps { tap.x < width and tap.y < height })
    and every j in 0..taps.size {
      every i in 0..j { is_before(taps[i], taps[j]) }
    }
}

spec fn is_before(a: Pixel, b: Pixel) -> Bool { a.x < b.x or (a.x == b.x and a.y < b.y) }

spec fn Layer.has_grid(self, width: Int, height: Int, taps: [Pixel]) -> Bool {
  @width == width and @height == height and identical(@taps, taps)
}

spec fn Layer.has_same_grid(self, other: Layer) -> Bool {
  @has_grid(other.width, other.height, other.taps)
}

// Each of the patch's pixels has its tap from the halving passes on.
spec fn is_patch_of(patch: Patch, tap: Pixel, halved: Pass) -> Bool {
  opaque
  every y in patch.bounds.top..patch.bounds.bottom {
    every x in patch.from(y)..patch.to(y) { is_settled(halved, tap.cell(), x, y) }
  }
}

spec fn Layer.has_patches(self) -> Bool {
  are_taps(@taps, @width, @height)
    and @patches.size == @taps.size
    and every i in 0..@taps.size { is_patch_of(@patches[i], @taps[i], @halved()) }
}

// These are the patches of the taps `first..last`.
spec fn Layer.are_patches(self, patches: [Patch], first: Int, last: Int) -> Bool {
  0 <= first
    and last <= @taps.size
    and patches.size == last - first
    and every i in first..last { is_patch_of(patches[i - first], @taps[i], @halved()) }
}

spec fn is_listed(runs: [Run], x: Int) -> Bool {
  any run in runs { run.from <= x < run.to }
}

spec fn Stray.holds(self, x: Int, y: Int) -> Bool { @y == y and @run.from <= x < @run.to }

spec fn in_strays(strays: [Stray], x: Int, y: Int) -> Bool {
  any stray in strays { stray.holds(x, y) }
}

spec fn in_patches(patches: [Patch], x: Int, y: Int) -> Bool {
  any patch in patches { patch.holds(x, y) }
}

// The runs are on the grid, and go from north to south.
spec fn are_in_rows(strays: [Stray], width: Int, height: Int) -> Bool {
  (every stray in strays {
    0 <= stray.y < height and stray.run.from < stray.run.to <= width
  })
    and every j in 0..strays.size {
      every i in 0..j { strays[i].y <= strays[j].y }
    }
}

// Each stray has the tap that the plain flood gives its pixels.
spec fn are_strays_of(strays: [Stray], pass: Pass) -> Bool {
  are_in_rows(strays, pass.width, pass.height)
    and every stray in strays { is_run_of(stray.run, stray.y, pass) }
}

spec fn is_run_of(run: Run, y: Int, pass: Pass) -> Bool {
  run.region < pass.taps.size
    and every x in Int(run.from)..run.to { pass.at(x, y) == pass.taps[run.region].cell() }
}

// Every pixel is in a patch or one of the runs.
spec fn Layer.is_filled_by(self, strays: [Stray]) -> Bool {
  every y in 0..@height {
    every x in 0..@width { in_patches(@patches, x, y) or in_strays(strays, x, y) }
  }
}

spec fn Layer.bounds_patches(self) -> Bool {
  @bounds.size == @patches.size
    and every i in 0..@patches.size { @patches[i].bounds.is_within(@bounds[i]) }
}

spec fn bounds_strays(bounds: [Rect], strays: [Stray]) -> Bool {
  every stray in strays {
    bounds.get(stray.run.region) is some(box)
      and box.left <= stray.run.from
      and stray.run.to <= box.right
      and box.top <= stray.y < box.bottom
  }
}

// The layer holds just what the plain flood does after this pass, which is one of its last three.
spec fn Layer.is_after(self, pass: Pass) -> Bool {
  @is_last_three(pass)
    and @has_patches()
    and @bounds_patches()
    and are_strays_of(@strays, pass)
    and (@taps.is_empty() or @is_filled_by(@strays))
}

spec fn Layer.is_halved(self) -> Bool {
  opaque
  @is_after(@halved()) and bounds_strays(@bounds, @strays)
}

proof fn patches_are_right(layer: Layer, pass: Pass, i: Int, x: Int, y: Int) {
  require layer.has_patches(), 0 <= i < layer.taps.size
  require layer.is_last_three(pass)
  claim if layer.patches[i].holds(x, y) {
    pass.at(x, y) == layer.taps[i].cell() and pass.has_pixel(x, y)
  }
}

// A tap's bounds hold all of its pixels.
proof fn bounds_are_right(layer: Layer, i: Int, x: Int, y: Int) {
  require layer.is_halved(),
    0 <= i < layer.taps.size,
    layer.halved().at(x, y) == layer.taps[i].cell()
  claim i < layer.bounds.size and layer.bounds[i].holds(x, y)

  unfold layer.is_halved()
  prove layer.halved().has_pixel(x, y)
  prove every j in 0..layer.taps.size { j == i or layer.taps[j].cell() != layer.taps[i].cell() }
  prove every j in 0..layer.taps.size { j == i or not layer.patches[j].holds(x, y) } by {
    patches_are_right(layer, layer.halved(), j, x, y)
  }

  prove every stray in layer.strays { stray.run.region == i or not stray.holds(x, y) }
}

// The quarters

// How many of these taps are in a quarter.
spec fn count_in_quarter(taps: [Pixel], number: Int) -> Int {
  taps.count(tap => tap.x % 2 + 2 * (tap.y % 2) == number)
}

spec fn are_quarter_taps(part: [Pixel], whole: [Pixel], number: Int) -> Bool {
  opaque
  every i, tap in whole {
    if tap.x % 2 + 2 * (tap.y % 2) == number {
      part.get(count_in_quarter(whole[..i], number)) is some(half)
        and half.x == tap.x / 2
        and half.y == tap.y / 2
    }
  }
}

spec fn Layer.has_quarter(self, quarter: Layer, number: Int) -> Bool {
  quarter.is_halved()
    and is_quarter(quarter.halved(), @halved().previous(), number % 2, number / 2)
    and are_quarter_taps(quarter.taps, @taps, number)
}

spec fn Layer.has_quarters(self, quarters: [Layer]) -> Bool {
  are_taps(@taps, @width, @height)
    and quarters.size == 4
    and every number in 0..4 { @has_quarter(quarters[number], number) }
}

proof fn quarter_is_half_size(layer: Layer, quarter: Layer, number: Int, index: Int) {
  require layer.has_quarter(quarter, number), 0 <= index < quarter.patches.size

  spec patch = quarter.patches[index]
  claim patch.is_half_size()
}

// `index` is the tap's place in its quarter.
spec fn is_tap_in(quarters: [Layer], tap: Pixel, index: Int) -> Bool {
  quarters.get(tap.x % 2 + 2 * (tap.y % 2)) is some(quarter)
    and quarter.taps.get(index) is some(half)
    and half.x == tap.x / 2
    and half.y == tap.y / 2
}

// The reaches

// The box holds each pixel of the grid that's next to one of the tap's.
spec fn is_reach_of(box: Rect, tap: Pixel, before: Pass) -> Bool {
  opaque
  every y in 0..before.height {
    every x in 0..before.width {
      if before.at(x, y) == tap.cell() {
        box.left <= max(x - 1, 0)
          and min(x + 2, before.width) <= box.right
          and box.top <= max(y - 1, 0)
          and min(y + 2, before.height) <= box.bottom
      }
    }
  }
}

spec fn Reaches.box(self, i: Int) -> Rect {
  Rect {
    left: @lefts.get(i) else 0,
    top: @tops.get(i) else 0,
    right: @rights.get(i) else 0,
    bottom: @bottoms.get(i) else 0,
  }
}

spec fn Layer.has_reaches(self, quarters: [Layer], reaches: Reaches, count: Int) -> Bool {
  count <= @taps.size
    and reaches.indexes.size == @taps.size
    and reaches.lefts.size >= @taps.size
    and every i in 0..count {
      is_tap_in(quarters, @taps[i], reaches.indexes[i])
        and is_reach_of(reaches.box(i), @taps[i], @halved().previous())
    }
}

proof fn reach_is_right(
  layer: Layer,
  quarters: [Layer],
  tap: Pixel,
  index: Int,
  old_box: Rect,
  box: Rect,
) {
  spec number = tap.x % 2 + 2 * (tap.y % 2)

  require layer.has_quarters(quarters),
    is_tap_in(quarters, tap, index),
    quarters[number].bounds.get(index) == old_box
  require box.left <= max(2 * old_box.left + tap.x % 2 - 1, 0),
    box.right >= min(2 * old_box.right + tap.x % 2, layer.width)
  require box.top <= max(2 * old_box.top + tap.y % 2 - 1, 0),
    box.bottom >= min(2 * old_box.bottom + tap.y % 2, layer.height)

  claim is_reach_of(box, tap, layer.halved().previous())

  spec before = layer.halved().previous()
  prove every y in 0..before.height {
    every x in 0..before.width {
      if before.at(x, y) == tap.cell() {
        x % 2 == tap.x % 2 and y % 2 == tap.y % 2 and old_box.holds(x / 2, y / 2)
      }
    }
  } by {
    if before.at(x, y) == tap.cell() {
      spec quarter = quarters[x % 2 + 2 * (y % 2)]
      quarters_are_apart(quarter.halved(), before, x % 2, y % 2, x / 2, y / 2)
      doubles_to(quarter.halved().at(x / 2, y / 2), x % 2, y % 2, tap)
      bounds_are_right(quarter, index, x / 2, y / 2)
    }
  }
}

proof fn doubles_to(cell: Int, left: Int, top: Int, tap: Pixel) {
  require is_cell(cell), 0 <= left <= 1, 0 <= top <= 1, doubled(cell, left, top) == tap.cell()
  claim left == tap.x % 2 and top == tap.y % 2 and cell == (tap.y / 2) * 65_536 + tap.x / 2
}

// The rivals

// Whether two taps can come within the correction passes' reach of each other.
spec fn are_near(a: Rect, b: Rect) -> Bool {
  b.left < a.right + 3 and b.right > a.left - 3 and b.top < a.bottom + 3 and b.bottom > a.top - 3
}

spec fn Layer.beats_rivals(
  self,
  territory: Territory,
  reaches: Reaches,
  i: Int,
  count: Int,
) -> Bool {
  every k in 0..min(count, @taps.size) {
    if are_near(reaches.box(i), reaches.box(k)) { territory.beats(@taps[k]) }
  }
}

// If a tap was next to a pixel, and beats all of its rivals there, the pixel is settled.
proof fn rivals_are_enough(
  layer: Layer,
  quarters: [Layer],
  reaches: Reaches,
  i: Int,
  x: Int,
  y: Int,
  u: Int,
  v: Int,
) {
  spec before = layer.halved().previous()

  require layer.has_reaches(quarters, reaches, layer.taps.size),
    0 <= i < layer.taps.size,
    before.has_pixel(x, y)
  require is_neighbor(u, x, 1), is_neighbor(v, y, 1), before.at(u, v) == layer.taps[i].cell()
  require every k in 0..layer.taps.size {
    if are_near(reaches.box(i), reaches.box(k)) {
      rank(layer.taps[i].cell(), x, y) <= rank(layer.taps[k].cell(), x, y)
    }
  }

  claim is_settled(layer.halved(), layer.taps[i].cell(), x, y)

  spec cell = layer.taps[i].cell()
  prove reaches.box(i).holds(x, y)
  prove every b in y - 4..=y + 4 {
    every a in x - 4..=x + 4 { rank(cell, x, y) <= rank(before.at(a, b), x, y) }
  } by {
    // Any tap that has come within 4 of the pixel is a rival.
    prove every k in 0..layer.taps.size {
      if before.at(a, b) == layer.taps[k].cell() { are_near(reaches.box(i), reaches.box(k)) }
    }
  }

  settles(layer.halved(), cell, x, y, u, v)
}

proof fn patch_is_settled(
  layer: Layer,
  quarters: [Layer],
  reaches: Reaches,
  territory: Territory,
  i: Int,
  before: Patch,
  x: Int,
  y: Int,
) {
  require layer.has_quarters(quarters),
    layer.has_reaches(quarters, reaches, layer.taps.size),
    0 <= i < layer.taps.size

  spec tap = layer.taps[i]
  spec quarter = quarters[tap.x % 2 + 2 * (tap.y % 2)]

  require quarter.patches.get(reaches.indexes[i]) is some(patch) and identical(patch, before)
  require territory.tap == tap, layer.beats_rivals(territory, reaches, i, layer.taps.size)
  require layer.halved().has_pixel(x, y), territory.holds(x, y), before.reaches(tap, x, y)

  claim is_settled(layer.halved(), tap.cell(), x, y)

  spec (left, top) = (tap.x % 2, tap.y % 2)
  spec source = before.source(tap, x, y)
  patches_are_right(quarter, quarter.halved(), reaches.indexes[i], source.0, source.1)
  quarters_are_apart(quarter.halved(), layer.halved().previous(), left, top, source.0, source.1)
  rivals_are_enough(layer, quarters, reaches, i, x, y, 2 * source.0 + left, 2 * source.1 + top)
}

// The gaps

spec fn pixels_in_patches(patches: [Patch], y: Int, width: Int) -> Int {
  claim 0 <= result <= max(width, 0)
  claim if result == width {
    every x in 0..width { in_patches(patches, x, y) }
  }

  claim if patches.is_empty() { result == 0 }

  if width <= 0 {
    0
  } else {
    pixels_in_patches(patches, y, width - 1) + Int(in_patches(patches, width - 1, y))
  }
}

// Patches don't overlap, so each adds the whole of its run.
proof fn patches_add_up(layer: Layer, i: Int, y: Int, width: Int) {
  require layer.has_patches(), 0 <= i < layer.patches.size, 0 <= width
  decreases width

  spec patch = layer.patches[i]
  claim pixels_in_patches(layer.patches[..i + 1], y, width)
    == pixels_in_patches(layer.patches[..i], y, width)
      + max(min(patch.to(y), width) - patch.from(y), 0)

  if width > 0 {
    patches_add_up(layer, i, y, width - 1)
    patches_are_right(layer, layer.halved(), i, width - 1, y)
    prove every j in 0..i {
      not (patch.holds(width - 1, y) and layer.patches[j].holds(width - 1, y))
    } by {
      // A pixel that was in both would have two taps.
      patches_are_right(layer, layer.halved(), j, width - 1, y)
    }
  }
}

// The strays

// These are the cells of row `y`, from the column `from`.
spec fn is_stretch_of(cells: [Cell], pass: Pass, y: Int, from: Int) -> Bool {
  every i in 0..cells.size { cells[i] == pass.at(from + i, y) }
}

// The window has the three rows that a run's candidates come from.
spec fn is_window_of(window: [Cell], before: Pass, gap: Stray, step: Int) -> Bool {
  size = gap.run.to - gap.run.from + 2 * step
  size >= 0
    and window.size == 3 * size
    and is_stretch_of(window[..size], before, gap.y - step, gap.run.from - step)
    and is_stretch_of(window[size..2 * size], before, gap.y, gap.run.from - step)
    and is_stretch_of(window[2 * size..], before, gap.y + step, gap.run.from - step)
}

// The strays have the same pixels as these gaps, and the taps that the pass gives them.
spec fn fill_gaps(strays: [Stray], gaps: [Stray], pass: Pass) -> Bool {
  are_strays_of(strays, pass)
    and (every stray in strays { gaps.last() is some(last) and stray.y <= last.y })
    and every gap in gaps {
      every x in Int(gap.run.from)..gap.run.to { in_strays(strays, x, gap.y) }
    }
}

// The rows

spec fn gives_patch(last: Pass, patch: Patch, index: Int) -> Bool {
  every y in patch.bounds.top..patch.bounds.bottom {
    every x in patch.from(y)..patch.to(y) { last.gives(x, y, index) }
  }
}

proof fn patch_is_given(layer: Layer, numbers: Numbers, i: Int) {
  spec last = last_pass(layer.width, layer.height, numbers.taps)

  require layer.is_numbered_by(numbers), 0 <= i < layer.patches.size

  claim gives_patch(last, layer.patches[i], numbers.indexes[i])

  spec patch = layer.patches[i]
  order_is_ignored(layer.corrected(1), last)
  prove every y in patch.bounds.top..patch.bounds.bottom {
    every x in patch.from(y)..patch.to(y) { last.gives(x, y, numbers.indexes[i]) }
  }
}

// Each row has at most `most` runs, and they have the taps that the plain flood gives them.
spec fn Strip.is_given_by(self, last: Pass, top: Int, most: Int) -> Bool {
  every row in 0..@fills.size {
    is_row_given(@runs, row * @room, @fills[row].next, most, last, top + row)
  }
}

spec fn is_row_given(runs: [Run], start: Int, end: Int, most: Int, last: Pass, y: Int) -> Bool {
  0 <= start <= end <= min(start + most, runs.size)
    and every i in start..end { last.gives_run(runs[i], y) }
}
