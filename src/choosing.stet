// Chooses where new taps go, one at a time.
import parallel
import ./catchments { Catchments }
import ./dry { Dry, holds }
import ./gains { Block, Camping, Gain, camping_in, side }
import ./geometry { Fence, whole_meters_near }
import ./grid { Grid }
import ./pixel { Pixel, Side, max_side }
import ./plan { Limit, Plan, Point }
import ./runs { covers }

// Where a new tap stands, the pixel that holds that point, and what it gains from there.
pub data Choice { at: Point, pixel: Pixel, gain: Gain }

// Adds taps until no pixel is dry, or there are `most` new ones.
pub fn choose(catchments: Catchments, plan: Plan, limit: Limit, most: Size) -> List<Choice> {
  require 10 * catchments.grid.pixel_mm <= 1000 * limit

  // Each new tap is on a pixel of the site, and gains a pixel that was dry until then.
  spec reach = catchments.grid.reach(limit * 1000)
  claim every i, choice in result { is_useful(choice.pixel, catchments, result[..i], reach) }

  // That's the pixel of its position.
  claim every choice in result { is_on_its_pixel(choice, catchments.grid) }

  // It's inside the boundary or on its line, unless it's at the center of that pixel.
  claim every choice in result {
    identical(choice.at, catchments.grid.center(choice.pixel))
      or Fence(plan.boundary).encloses(choice.at)
  }

  // It only stops early if no pixel is left dry.
  claim result.size <= most
  claim if result.size < most {
    every y: Int {
      every x: Int { not is_dry(x, y, catchments, result, reach) }
    }
  }

  camping = camping_in(catchments, plan.camps)
  boundary = Fence(plan.boundary)
  spacing = min(limit * 1000 / 10 / catchments.grid.pixel_mm, max_side)
  var dry = Dry(catchments, limit), choices = List<Choice>()
  var search = Search(:spots(spacing), dry, camping)
  while choices.size < most and not dry.is_empty() {
    invariant every y: Int {
      every x: Int { dry.has(x, y) == is_dry(x, y, catchments, choices, reach) }
    }

    var best = search.best(dry, camping)
    if best is none {
      // No spot gains a pixel, and none ever will again.
      search = Search(:dry_pixels, dry, camping)
      best = search.best(dry, camping)
    }

    chosen = best else panic("a dry pixel can always have a tap")
    choice = place_near(chosen, dry, camping, boundary)
    proof helping_is_useful(choice.pixel, dry, choices, reach)
    choices.push(choice)
    dry.add_tap(choice.pixel)
  }

  choices
}

// Rounds the chosen pixel's center to whole meters. The nearest may be off the site, outside the
// boundary or gain nothing, so those around it are tried too, and the center is the last resort.
fn place_near(chosen: Pixel, dry: Dry, camping: [Camping], boundary: Fence) -> Choice {
  claim if helps(chosen, dry) { helps(result.pixel, dry) }
  claim is_on_its_pixel(result, dry.catchments.grid)
  claim identical(result.at, dry.catchments.grid.center(result.pixel))
    or boundary.encloses(result.at)

  grid = dry.catchments.grid
  center = grid.center(chosen)
  for at in whole_meters_near(center) {
    if not grid.contains(at) { continue }
    pixel = grid.pixel_at(at)
    if not dry.catchments.site.row(pixel.y).any(run => run.from <= pixel.x < run.to) { continue }
    if not boundary.encloses(at) { continue }
    gain = gains.at(pixel, dry, camping)
    if gain.pixels > 0 { return Choice { at, pixel, gain } }
  }

  Choice { at: center, pixel: chosen, gain: gains.at(chosen, dry, camping) }
}

// The pixels that a search chooses among.
type Among = spots(spacing: Side) | dry_pixels

// The best pixel of a block. `distance` is to its nearest tap, squared. Dry pixels are compared
// without their gains.
type Candidate { block: Block, pixel: Pixel, gain: Gain, distance: Size }

fn Candidate.rank(self) -> (Int, Int, Int, Int, Int) {
  (@gain.campers, @gain.pixels, @distance, -@pixel.y, -@pixel.x)
}

fn is_better(a: Candidate, b: Candidate) -> Bool { a.rank() > b.rank() }

// The queue has each block's candidate from when it was last looked at. A new tap never raises a
// pixel's rank, so only the block at the front has to be looked at again.
type Search { among: Among, queue: Heap<Candidate> }

fn Search.new(among: Among, dry: Dry, camping: [Camping]) -> Search {
  spacing = match among {
    :spots(apart) => apart
    :dry_pixels => 1
  }

  (grid, span) = (dry.catchments.grid, side * spacing)
  across = grid.width.ceil_div(span)
  found = parallel.filled_by(across * grid.height.ceil_div(span), i => {
    best_in(Block { left: i % across * span, top: i / across * span, spacing }, among, dry, camping)
  })

  Search { among, queue: Heap.of(found.filter_map(candidate => candidate), is_better) }
}

fn Search.best(edit self, dry: Dry, camping: [Camping]) -> Pixel? {
  claim if result is some(pixel) { helps(pixel, dry) }

  loop {
    before = try @queue.pop(is_better)
    now = best_in(before.block, @among, dry, camping) else continue
    @queue.push(now, is_better)
    if now == before { return now.pixel }
  }
}

fn best_in(block: Block, among: Among, dry: Dry, camping: [Camping]) -> Candidate? {
  claim if result is some(best) { helps(best.pixel, dry) }

  (gain, pixels) = match among {
    :spots(_) => spots_that_gain_most(block, dry, camping)
    :dry_pixels => (Gain {}, dry_pixels_in(block, dry))
  }

  if pixels.is_empty() { return none }
  (pixel, distance) = farthest(pixels, dry.taps)
  Candidate { block, pixel, gain, distance }
}

// There are none if no spot gains a pixel.
fn spots_that_gain_most(block: Block, dry: Dry, camping: [Camping]) -> (Gain, List<Pixel>) {
  claim every spot in result.1 { helps(spot, dry) }

  gains = block.gains(dry, camping)
  var most = Gain {}, spots = List<Pixel>()
  for row in 0..side {
    block.each_column(dry.catchments.site.row(block.y(row)), column => {
      gain = gains[row * side + column]
      if (gain.campers, gain.pixels) > (most.campers, most.pixels) {
        most = gain
        spots.clear()
      }

      if gain.pixels > 0 and gain == most {
        spots.push(Pixel { x: block.x(column), y: block.y(row) })
      }
    })
  }

  (most, spots)
}

fn dry_pixels_in(block: Block, dry: Dry) -> List<Pixel> {
  claim every pixel in result { dry.has(pixel.x, pixel.y) }

  var pixels = List<Pixel>()
  for row in 0..side {
    y = block.y(row)
    if y >= dry.rows.size { break }
    block.each_column(dry.rows[y], column => pixels.push(Pixel { x: block.x(column), y }))
  }

  pixels
}

// Returns the first of the pixels that are farthest from their nearest taps, and its squared
// distance.
fn farthest(pixels: [Pixel], taps: [Pixel]) -> (Pixel, Size) {
  claim pixels.has(result.0)

  // By the triangle inequality, a tap that's farther than this from the first pixel isn't the
  // nearest to any of them.
  first = pixels[0]
  spread = pixels.map(pixel => pixel.squared_distance(first)).max() else panic("there's a pixel")
  bound = (nearest(first, taps).isqrt() + 1) + 2 * (spread.isqrt() + 1)
  rivals = taps.filter(tap => tap.squared_distance(first) <= bound * bound)

  var best = (first, nearest(first, rivals))
  for pixel in pixels {
    distance = nearest(pixel, rivals)
    if distance > best.1 { best = (pixel, distance) }
  }

  best
}

// Returns the squared distance to the nearest tap.
fn nearest(pixel: Pixel, taps: [Pixel]) -> Size {
  var least = pixel.squared_distance(taps[0])
  for tap in taps { least = min(least, pixel.squared_distance(tap)) }
  least
}

// The pixel is in the site, and beyond the reach of all the plan's taps and these new ones.
spec fn is_dry(x: Int, y: Int, catchments: Catchments, added: [Choice], reach: Int) -> Bool {
  covers(catchments.site.row(y), x)
    and (every tap in catchments.taps { tap.squared_distance_to(x, y) > reach })
    and every choice in added { choice.pixel.squared_distance_to(x, y) > reach }
}

spec fn is_useful(tap: Pixel, catchments: Catchments, earlier: [Choice], reach: Int) -> Bool {
  covers(catchments.site.row(tap.y), tap.x) and any y: Int {
    any x: Int {
      is_dry(x, y, catchments, earlier, reach) and tap.squared_distance_to(x, y) <= reach
    }
  }
}

spec fn is_on_its_pixel(choice: Choice, grid: Grid) -> Bool {
  identical(choice.at, grid.center(choice.pixel))
    or (grid.contains(choice.at) and grid.pixel_at(choice.at) == choice.pixel)
}

spec fn helps(tap: Pixel, dry: Dry) -> Bool {
  covers(dry.catchments.site.row(tap.y), tap.x) and dry.is_reached_from(tap.x, tap.y)
}

proof fn helping_is_useful(tap: Pixel, dry: Dry, earlier: [Choice], reach: Int) {
  require helps(tap, dry), dry.reach <= reach
  require every y: Int {
    every x: Int {
      dry.has(x, y) == is_dry(x, y, dry.catchments, earlier, reach)
    }
  }

  claim is_useful(tap, dry.catchments, earlier, reach)
}
