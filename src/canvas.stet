// A picture to draw on. Whatever falls beyond its edges is cut off.
import ./font

// An index into the picture's palette.
pub type Ink = u8

// The first inks shade the ground. The next is the paper, and lines and marks have the rest.
pub const ground_inks = 16
pub const first_line_ink = ground_inks + 1

// Where a stamp has this, it leaves the canvas as it was.
pub const clear: Ink = 255

// Vector loops write this many pixels at a time, and `pixels` has as many to spare at its end.
pub const block = 64

// The rows from `top` down, which may be only a strip of the picture.
pub data Canvas { width: Size, height: Size, top: Size, pixels: List<Ink> }

pub fn Canvas.new(width: Size, height: Size, paper: Ink, top: Size = 0) -> Canvas {
  claim result.width == width and result.height == height and result.top == top
  claim result.pixels.size == width * height + block and result.pixels.all(ink => ink == paper)

  Canvas { width, height, top, pixels: List.filled(width * height + block, paper) }
}

pub fn Canvas.into_pixels(take self) -> List<Ink> {
  var pixels = take @pixels
  pixels.truncate(pixels.size - block)
  pixels
}

// Returns the part of the rows `top..top + height` that's on the canvas, counted from its first
// row.
pub inline fn Canvas.clip(self, top: Int, height: Int) -> (Int, Int) {
  (max(top - @top, 0), min(top + height - @top, @height))
}

pub fn Canvas.rectangle(edit self, left: Int, top: Int, width: Size, height: Size, ink: Ink) {
  claim @is_drawn_on(old self, ink)

  (from, to) = (left.clamp(0, @width), (left + width).clamp(0, @width))
  (first, last) = @clip(top, height)
  for y in first..last { @pixels[y * @width..][from..to].fill(ink) }
}

// Copies another canvas onto this one. It's cut off above and below, but has to fit from side to
// side.
pub simd fn Canvas.stamp(edit self, left: Int, top: Int, stamp: Canvas) {
  require 0 <= left <= @width - stamp.width
  claim if stamp.has_no_ground() { @is_drawn_on(old self, first_line_ink) }

  (first, last) = @clip(top, stamp.height)
  for x in 0..stamp.width by block {
    count = u8(min(stamp.width - x, block))
    for y in first..last {
      from = stamp.pixels[(y + @top - top) * stamp.width + x..][..block]
      edit to = @pixels[y * @width + left + x..][..block]
      for k in 0..block {
        to[k] = if (u8(k) < count) & (from[k] != clear) { from[k] } else { to[k] }
      }
    }
  }
}

pub fn Canvas.disc(edit self, x: Int, y: Int, radius: Size, ink: Ink) {
  claim @is_drawn_on(old self, ink)

  for dy in -radius..=radius {
    half = (radius * radius + radius - dy * dy).isqrt()
    @rectangle(x - half, y + dy, 2 * half + 1, 1, ink)
  }
}

// Each dot of the font is `scale` pixels wide, and `spread` more on every side.
pub fn Canvas.text(
  edit self,
  left: Int,
  top: Int,
  text: Str,
  scale: Size,
  ink: Ink,
  spread: Size = 0,
) {
  claim @is_drawn_on(old self, ink)

  (first, last) = @clip(top - spread, font.height * scale + 2 * spread)
  if first >= last { return }

  dot = scale + 2 * spread
  for i, character in text.bytes {
    for y in 0..font.height {
      for x in 0..font.width {
        if not font.has_dot(character, x, y) { continue }
        @rectangle(
          left + (i * font.advance + x) * scale - spread,
          top + y * scale - spread,
          dot,
          dot,
          ink,
        )
      }
    }
  }
}

pub fn text_width(text: Str, scale: Size) -> Int { (text.size * font.advance - 1) * scale }

// Any pixel that has changed now has the ink `least`, or a later one.
pub spec fn Canvas.is_drawn_on(self, before: Canvas, least: Int) -> Bool {
  @width == before.width
    and @height == before.height
    and @top == before.top
    and @pixels.size == before.pixels.size
    and every i in 0..@pixels.size { @pixels[i] == before.pixels[i] or @pixels[i] >= least }
}

pub spec fn Canvas.has_no_ground(self) -> Bool {
  every ink in @pixels { ink >= first_line_ink }
}
