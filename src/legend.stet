// The key below the map. Its measures are in pens, so that it grows with the map.
import ./canvas { Canvas, first_line_ink, text_width }
import ./palette { Color, band_ink, bands, is_hatch, near_bands }
import ./plan { Limit }

pub const height = 62

const swatch_height = 12
const longest_scale_bar = 150

// The distance at which a band begins, in meters.
fn band_label(limit: Limit, band: Int) -> Text { "{F64(band * limit) / F64(near_bands)}" }

fn swatch_width(limit: Limit) -> Int { max(56, text_width("{limit * bands / near_bands}.75 ", 1)) }

pub fn width(limit: Limit) -> Int { bands * swatch_width(limit) }

pub fn draw(
  edit canvas: Canvas,
  left: Size,
  top: Size,
  pen: Size,
  limit: Limit,
  pixel_mm: Int,
  has_new_taps: Bool = false,
) {
  black = Color.black.ink()
  swatch = swatch_width(limit) * pen
  canvas.text(left, top, "METERS TO WATER", pen, black)
  canvas.text(left + near_bands * swatch, top, "TOO FAR", pen, black)
  for band in 0..bands {
    (x, label) = (left + band * swatch, band_label(limit, band))
    canvas.rectangle(x, top + 10 * pen, swatch, swatch_height * pen, band_ink(band, false))
    canvas.text(x - text_width(label, pen) / 2, top + 25 * pen, label, pen, black)
  }

  middle = top + 48 * pen
  text_top = middle - 3 * pen
  camping_swatch(edit canvas, left, middle - swatch_height * pen / 2, pen)
  canvas.text(left + 30 * pen, text_top, "CAMPING AREA", pen, black)
  mark_tap(edit canvas, left + 128 * pen, middle, 3 * pen, :tap)
  canvas.text(left + 137 * pen, text_top, "TAP", pen, black)
  if has_new_taps {
    mark_tap(edit canvas, left + 166 * pen, middle, 3 * pen, :new_tap)
    canvas.text(left + 174 * pen, text_top, "NEW TAP", pen, black)
  }

  bar_mm = round_length(longest_scale_bar * pen * pixel_mm)
  (bar_left, bar) = (left + near_bands * swatch, (bar_mm + pixel_mm / 2) / pixel_mm)
  canvas.rectangle(bar_left, middle - pen, bar, 3 * pen, black)
  canvas.text(bar_left + bar + 6 * pen, text_top, "{F64(bar_mm) / 1000.0} m", pen, black)
}

pub fn mark_tap(edit canvas: Canvas, x: Int, y: Int, radius: Size, color: Color) {
  proved require color.ink() >= first_line_ink
  claim canvas.is_drawn_on(old canvas, first_line_ink)

  canvas.disc(x, y, radius + radius / 3, Color.white.ink())
  canvas.disc(x, y, radius, color.ink())
}

fn camping_swatch(edit canvas: Canvas, left: Size, top: Size, pen: Size) {
  (across, down) = (2 * swatch_height * pen, swatch_height * pen)
  canvas.rectangle(left, top, across, down, Color.camp_edge.ink())
  (first, last) = canvas.clip(top + pen, down - 2 * pen)
  for row in first..last {
    y = row + canvas.top - top
    for x in pen..across - pen {
      canvas.pixels[row * canvas.width + left + x] = band_ink(near_bands - 1, is_hatch(x, y, pen))
    }
  }
}

// Returns the longest length up to `most` that's 1, 2 or 5 times a power of ten.
fn round_length(most: Int) -> Int {
  require most >= 1

  var power = 1
  while power * 10 <= most { power *= 10 }
  if 5 * power <= most { 5 * power } else if 2 * power <= most { 2 * power } else { power }
}
