expect [1, 199, 200, 499, 500, 1000].map(most => round_length(most))
  == [1, 100, 200, 200, 500, 1000]

expect [0, 1, 4, 7].map(band => band_label(50, band)) == ["0", "12.5", "50", "87.5"]

test "the scale bar has the length that it says" {
  var canvas = Canvas(width(100), height, Color.paper.ink())
  draw(edit canvas, 0, 0, 1, 100, 400)  // The bar is 50 m, at 0.4 m a pixel.
  row = canvas.pixels[48 * canvas.width..][near_bands * swatch_width(100)..]
  expect row.find_where(ink => ink != Color.black.ink()) == 125
}

type PixelSize = Int where 1 <= it <= 200_000_000_000

test "the font has every label" (limit: Limit, pixel_mm: PixelSize) {
  var canvas = Canvas(width(limit), height, Color.paper.ink())
  draw(edit canvas, 0, 0, 1, limit, pixel_mm)
  expect canvas.pixels.has(band_ink(bands - 1, false))
}
