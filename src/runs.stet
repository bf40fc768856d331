// Parts of the grid, kept as runs of pixels so that the work on them doesn't grow with their area.

// The pixels `from..to` of a row. `region` is a tap's index in a catchment, and otherwise 0.
pub data Run { from: u16, to: u16, region: u32 = 0 } where from <= to

// Consecutive rows of runs. A row's runs go from west to east, and none is empty. Two that touch
// are in different regions.
pub type Rows { pub readonly top: i32, ends: List<u32> = [0], runs: List<Run> = [] }
  claim not @ends.is_empty()
  claim every i in 0..@ends.size { @ends[i] <= @runs.size }
  claim every i in 1..@ends.size { @ends[i - 1] <= @ends[i] }

pub fn Rows.new(top: Int, rows: Size = 0, runs: Size = 0) -> Rows {
  var result = Rows { top: i32(top) }
  result.ends.reserve_exact(rows)
  result.runs.reserve_exact(runs)
  result
}

// The row after the last.
pub fn Rows.bottom(self) -> Int { Int(@top) + @ends.size - 1 }

pub fn Rows.is_empty(self) -> Bool { @runs.is_empty() }

pub fn Rows.pixels(self) -> Int { @runs.sum(run => Int(run.to) - run.from) }

// Returns how many pixels come before each row, and last of all the total.
pub fn Rows.pixels_before_rows(self) -> List<Int> {
  var total = 0
  List.filled_by(@ends.size, i => {
    for run in @row(@top + i - 1) { total += run.to - run.from }
    total
  })
}

// A row above the first or below the last has no runs.
pub inline fn Rows.row(self, y: Int) -> [Run] {
  if not (@top <= y < @bottom()) { return @runs[..0] }
  @runs[@ends[y - @top]..@ends[y - @top + 1]]
}

// Adds a run to the unfinished row. It can't begin before the last one that was added, and can
// overlap only its own region.
pub inline fn Rows.add(edit self, run: Run) {
  if run.from >= run.to { return }
  if @runs.size > @ends[@ends.size - 1] {
    edit last = @runs[@runs.size - 1]
    if last.region == run.region and last.to >= run.from {
      last.to = max(last.to, run.to)
      return
    }
  }

  @runs.push(run)
}

pub inline fn Rows.end_row(edit self) { @ends.push(u32(@runs.size)) }

// Adds the part of a `row` that's inside a span. The row has no gaps, and the span doesn't touch
// the run before it.
pub inline fn Rows.add_part(edit self, row: [Run], span: Run) {
  first = row.find_where(run => run.to > span.from) else panic("the row covers the span")
  last = row.find_last_where(run => run.from < span.to) else panic("the row covers the span")
  start = @runs.size
  @runs.extend(row[first..last + 1])
  @runs[start].from = span.from
  @runs[@runs.size - 1].to = span.to
}

// Adds the pixels of a span, given the region of each pixel in its row.
pub fn Rows.add_pixels(edit self, span: Run, regions: [u32]) {
  var from = span.from
  while from < span.to {
    (rest, region) = (regions[from..span.to], regions[from])
    to = from + u16(rest.find_where(other => other != region) else rest.size)
    @add(Run { from, to, region })
    from = to
  }
}

// Returns the parts of these rows that are inside `outer`.
pub fn Rows.within(self, outer: Rows) -> Rows {
  var inner = Rows(@top, @bottom() - @top, @runs.size)
  for y in @top..@bottom() {
    each_within(@row(y), outer.row(y), run => inner.add(run))
    inner.end_row()
  }

  inner
}

// Visits the parts of a row's `runs` that are inside one of its `spans`, from west to east.
pub inline fn each_within(runs: [Run], spans: [Run], visit: fn(Run)) {
  var at: Size = 0
  for span in spans {
    while at < runs.size and runs[at].to <= span.from { at += 1 }
    while at < runs.size and runs[at].from < span.to {
      run = runs[at]
      visit(Run { ..run, from: max(run.from, span.from), to: min(run.to, span.to) })
      if run.to > span.to { break }
      at += 1
    }
  }
}
