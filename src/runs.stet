// Parts of the grid, kept as runs of pixels so that the work on them doesn't grow with their area.

// The pixels `from..to` of a row. `region` is a tap's index in a catchment, and otherwise 0.
pub data Run { from: u16, to: u16, region: u32 = 0 } where from <= to

// Consecutive rows of runs, and then an unfinished one. Two runs that touch are in different
// regions.
pub type Rows { pub readonly top: i32, ends: List<u32> = [0], runs: List<Run> = [] }
  claim not @ends.is_empty()
  claim every i in 0..@ends.size { @ends[i] <= @runs.size }
  claim every j in 0..@ends.size {
    every i in 0..j { @ends[i] <= @ends[j] }
  }
  // No pixel is in two runs.
  claim every i in 1..@ends.size { is_ordered(@runs[@ends[i - 1]..@ends[i]]) }
  claim is_ordered(@runs[@ends[@ends.size - 1]..])

// The runs go from west to east, and none is empty or overlaps another.
pub spec fn is_ordered(runs: [Run]) -> Bool {
  (every run in runs { run.from < run.to }) and every j in 0..runs.size {
    every i in 0..j { runs[i].to <= runs[j].from }
  }
}

// The region of the pixel in column `x`, or -1 if it's in no run.
pub spec fn region_at(runs: [Run], x: Int) -> Int {
  claim result >= -1
  claim result == -1 or any run in runs { run.from <= x < run.to and run.region == result }
  claim result >= 0 or every run in runs { not (run.from <= x < run.to) }

  last = runs.last() else return -1
  if last.from <= x < last.to { last.region } else { region_at(runs[..runs.size - 1], x) }
}

pub spec fn covers(runs: [Run], x: Int) -> Bool { region_at(runs, x) >= 0 }

// Each pixel of these runs is in one of `whole`'s, with the same region.
pub spec fn is_part_of(runs: [Run], whole: [Run]) -> Bool {
  every x: Int {
    if covers(runs, x) {
      any run in whole { run.from <= x < run.to and run.region == region_at(runs, x) }
    }
  }
}

pub spec fn Rows.is_inside(self, outer: Rows) -> Bool {
  every y: Int {
    every x: Int {
      if covers(@row(y), x) { covers(outer.row(y), x) }
    }
  }
}

// No pixel is beyond a grid of this size.
pub spec fn Rows.fits(self, width: Int, height: Int) -> Bool {
  every y: Int {
    every x: Int {
      if covers(@row(y), x) { x < width and 0 <= y < height }
    }
  }
}

// These are the rows `top..bottom`, with the same pixels as `site` has there.
pub spec fn Rows.fills(self, site: Rows, top: Int, bottom: Int) -> Bool {
  @top == top and @bottom() == max(top, bottom) and every y in Int(@top)..@bottom() {
    every x: Int { covers(@row(y), x) == covers(site.row(y), x) }
  }
}

pub spec fn Rows.unfinished(self) -> [Run] { @runs[@ends[@ends.size - 1]..] }

// Where the unfinished row has got to.
pub spec fn Rows.frontier(self) -> Int { @unfinished().last()?.to else 0 }

pub spec fn Rows.has_same_rows(self, other: Rows) -> Bool {
  @top == other.top and @bottom() == other.bottom() and every y: Int { @row(y) == other.row(y) }
}

pub fn Rows.new(top: Int, rows: Size = 0, runs: Size = 0) -> Rows {
  claim result.top == top and result.bottom() == top and result.unfinished().is_empty()

  var empty = Rows { top: i32(top) }
  empty.ends.reserve_exact(rows)
  empty.runs.reserve_exact(runs)
  empty
}

// The row after the last.
pub fn Rows.bottom(self) -> Int { Int(@top) + @ends.size - 1 }

pub fn Rows.is_empty(self) -> Bool { @runs.is_empty() }

pub fn Rows.pixels(self) -> Int { @runs.sum(run => Int(run.to) - run.from) }

// A row above the first or below the last has no runs.
pub inline fn Rows.row(self, y: Int) -> [Run] {
  claim is_ordered(result)
  claim @top <= y < @bottom() or result.is_empty()

  if not (@top <= y < @bottom()) { return @runs[..0] }
  @runs[@ends[y - @top]..@ends[y - @top + 1]]
}

// Adds a run to the east of the others in the unfinished row.
pub inline fn Rows.add(edit self, run: Run) {
  proved require @frontier() <= run.from < run.to
  claim @has_same_rows(old self) and @frontier() == run.to
  claim every x: Int {
    region_at(@unfinished(), x)
      == if run.from <= x < run.to { run.region } else { region_at((old self).unfinished(), x) }
  }

  if @runs.size > @ends[@ends.size - 1] {
    edit last = @runs[@runs.size - 1]
    if last.region == run.region and last.to == run.from {
      last.to = run.to
      return
    }
  }

  @runs.push(run)
}

// Adds pixels to the unfinished row of an area that has only one region. They may overlap the last
// run, but can't begin before it.
pub inline fn Rows.add_span(edit self, from: u16, to: u16) {
  claim @has_same_rows(old self)
  claim every x: Int {
    if covers(@unfinished(), x) { from <= x < to or covers((old self).unfinished(), x) }
  }

  if from >= to { return }
  if @runs.size > @ends[@ends.size - 1] {
    edit last = @runs[@runs.size - 1]
    if last.to >= from {
      last.to = max(last.to, to)
      return
    }
  }

  @runs.push(Run { from, to })
}

pub inline fn Rows.end_row(edit self) {
  claim @top == old @top and @bottom() == (old self).bottom() + 1 and @unfinished().is_empty()
  claim every y: Int {
    @row(y) == if y == (old self).bottom() { (old self).unfinished() } else { (old self).row(y) }
  }

  @ends.push(u32(@runs.size))
}

// Adds a row that has just the pixels of `spans`, with the regions that `whole` gives them. Each
// run begins where the last one ended, so they fill the spans whatever `whole` is.
pub inline fn Rows.add_cut_row(edit self, spans: [Run], whole: [Run]) {
  proved require is_ordered(spans), @unfinished().is_empty()
  claim @has_one_more_row(old self)
  claim every x: Int { covers(@row(@bottom() - 1), x) == covers(spans, x) }
  claim is_part_of(@row(@bottom() - 1), whole)

  var at = 0
  for i, span in spans {
    invariant @has_same_rows(old self) and @frontier() <= if i == 0 { 0 } else { spans[i - 1].to }
    invariant is_part_of(@unfinished(), whole)

    var from = span.from
    while from < span.to {
      invariant every x: Int {
        covers(@unfinished(), x) == (covers(spans[..i], x) or span.from <= x < from)
      }

      while whole[at].to <= from { at += 1 }
      if whole[at].from > from { panic("the whole row has no gaps") }
      to = min(whole[at].to, span.to)
      @add(Run { from, to, region: whole[at].region })
      from = to
    }
  }

  @end_row()
}

// Does the same, given the region of each pixel in the row.
pub fn Rows.add_pixel_row(edit self, spans: [Run], regions: [u32]) {
  proved require is_ordered(spans), @unfinished().is_empty()
  claim @has_one_more_row(old self)
  claim every x: Int {
    region_at(@row(@bottom() - 1), x) == if covers(spans, x) { regions.get(x) else 0 } else { -1 }
  }

  for i, span in spans {
    invariant @has_same_rows(old self) and @frontier() <= if i == 0 { 0 } else { spans[i - 1].to }

    var from = span.from
    while from < span.to {
      invariant every x: Int {
        region_at(@unfinished(), x)
          == if covers(spans[..i], x) or span.from <= x < from { regions.get(x) else 0 } else { -1 }
      }

      (rest, region) = (regions[from..span.to], regions[from])
      to = from + u16(rest.find_where(other => other != region) else rest.size)
      @add(Run { from, to, region })
      from = to
    }
  }

  @end_row()
}

pub spec fn Rows.has_one_more_row(self, before: Rows) -> Bool {
  @top == before.top
    and @bottom() == before.bottom() + 1
    and @unfinished().is_empty()
    and every y: Int { y == before.bottom() or @row(y) == before.row(y) }
}

// Returns the parts of these rows that are inside `outer`.
pub fn Rows.within(self, outer: Rows) -> Rows {
  claim result.is_inside(self)

  var inner = Rows(@top, @bottom() - @top, @runs.size)
  for y in @top..@bottom() {
    invariant inner.top == @top
      and inner.bottom() == y
      and inner.is_inside(self)
      and inner.unfinished().is_empty()

    each_within(@row(y), outer.row(y), run => {
      invariant every x: Int {
        if covers(inner.unfinished(), x) { covers(@row(y), x) }
      }

      inner.add_span(run.from, run.to)
    })

    inner.end_row()
  }

  inner
}

// Visits the parts of a row's `runs` that are inside one of its `spans`, from west to east.
pub inline fn each_within(runs: [Run], spans: [Run], visit: fn(Run)) {
  var at: Size = 0
  for span in spans {
    while at < runs.size and runs[at].to <= span.from { at += 1 }
    while at < runs.size and runs[at].from < span.to {
      run = runs[at]
      visit(Run { ..run, from: max(run.from, span.from), to: min(run.to, span.to) })
      if run.to > span.to { break }
      at += 1
    }
  }
}

// Counting a row's pixels by the run gives the same as counting them one by one.
pub proof fn count_by_runs(runs: [Run], width: Int, test: fn(Int) -> Bool, in_run: fn(Run) -> Int) {
  require is_ordered(runs), every run in runs { run.to <= width }
  require every x in 0..width { covers(runs, x) or not test(x) }
  require every run in runs { in_run(run) == range_list(run.from, run.to).count(test) }
  claim runs.sum(in_run) == range_list(0, width).count(test)

  if runs.last() is some(last) {
    count_by_runs(runs[..runs.size - 1], last.from, test, in_run)
    range_list_join(0, last.from, last.to)
    count_range(range_list(last.to, width), test)
  }
}

// A pixel has the region of the run that it's in.
pub proof fn regions_are_the_runs(runs: [Run]) {
  require is_ordered(runs)
  claim every run in runs {
    every x in run.from..run.to { region_at(runs, x) == run.region }
  }
}
