// The report's lines about likely mistakes in a plan that can still be mapped.
// Each kind of warning has a function that returns its lines, in the plan's order.
import printf
import ./catchments { Catchments }
import ./crossings { crosses_itself }
import ./geometry { corners_of, doubled_area }
import ./grid { Grid }
import ./plan { Camp, Limit, Outline, Plan }
import ./reach { is_far_from_site }

pub fn write(plan: Plan, catchments: Catchments, limit: Limit) -> Text {
  // The kinds come in this order, and there's nothing else.
  claim result
    == crossed_outlines(plan)
      + distant_taps(plan, catchments, limit)
      + shared_pixels(catchments)
      + overhanging_camps(plan, catchments)

  var lines = crossed_outlines(plan)
  lines.add(distant_taps(plan, catchments, limit))
  lines.add(shared_pixels(catchments))
  lines.add(overhanging_camps(plan, catchments))
  lines
}

// Outlines that cross themselves.
fn crossed_outlines(plan: Plan) -> Text {
  // Each outline has its place, in the plan's order, and there's nothing else.
  claim result.bytes
    == crossing_line("The boundary", plan.boundary).bytes
      + plan.camps.flat_map(camp => camp_crossing_line(camp).bytes)

  var lines = crossing_line("The boundary", plan.boundary)
  for camp in plan.camps { lines.add(camp_crossing_line(camp)) }
  lines
}

fn camp_crossing_line(camp: Camp) -> Text {
  claim result.is_empty() == not crosses_itself(corners_of(camp.outline))

  crossing_line("Camping area {quoted(camp.name)}", camp.outline)
}

fn crossing_line(subject: Str, outline: Outline) -> Text {
  claim result.is_empty() == not crosses_itself(corners_of(outline))

  found = crossings.find(outline) else return ""
  (a, b) = (edge_name(found.earlier, outline), edge_name(found.later, outline))
  "{subject} crosses itself where edge {a} meets edge {b}: check its corners.\n"
}

fn edge_name(index: Size, outline: Outline) -> Text {
  "{index + 1}-{(index + 1) % outline.size + 1}"
}

// Taps that are beyond the limit from the whole site.
fn distant_taps(plan: Plan, catchments: Catchments, limit: Limit) -> Text {
  var lines = ""
  for i, pixel in catchments.taps {
    if not is_far_from_site(pixel, catchments, limit) { continue }
    tap = "Tap {i + 1}, {quoted(plan.taps[i].name)}"
    lines.add("{tap}, is more than {limit.with_commas()} m from the site: check its position.\n")
  }

  lines
}

// Taps that are on an earlier one's pixel, and so have no catchment.
fn shared_pixels(catchments: Catchments) -> Text {
  var lines = ""
  for i, owner in catchments.owners {
    if owner == i { continue }
    lines.add("Tap {i + 1} is on the same pixel as tap {owner + 1}, whose row counts for both.\n")
  }

  lines
}

// Camping areas that have campers, and are less than half in the site.
fn overhanging_camps(plan: Plan, catchments: Catchments) -> Text {
  var lines = ""
  for i, camp in plan.camps {
    (mapped, whole) = overhang(camp, catchments.camps[i].pixels(), catchments.grid) else continue
    part = "{mapped.text().with_commas()} of the {whole.text().with_commas()} m²"
    area = "camping area {quoted(camp.name)}"
    lines.add("Only {part} of {area} are mapped, and all its campers are counted there.\n")
  }

  lines
}

// If an area overhangs, returns the square meters of its `pixels` in the site, and of its outline.
fn overhang(camp: Camp, pixels: Int, grid: Grid) -> (i128, i128)? {
  doubled = doubled_area(camp.outline)
  is_half_mapped = 4 * i128(pixels) * grid.pixel_mm * grid.pixel_mm >= doubled
  if camp.campers == 0 or is_half_mapped { return none }
  (grid.square_meters(pixels), (doubled + 1_000_000) / 2_000_000)
}

// A name can't break its line, or send escape codes to the terminal.
fn quoted(name: Str) -> Text { "\"{printf.replace_control_chars(name)}\"" }
