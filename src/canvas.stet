// A picture to draw on. Whatever falls beyond its edges is cut off.
import ./font

// An index into the picture's palette.
pub type Ink = u8

pub data Canvas { width: Size, height: Size, pixels: List<Ink> }

pub fn Canvas.new(width: Size, height: Size, paper: Ink) -> Canvas {
  Canvas { width, height, pixels: List.filled(width * height, paper) }
}

pub fn Canvas.rectangle(edit self, left: Int, top: Int, width: Size, height: Size, ink: Ink) {
  (from, to) = (left.clamp(0, @width), (left + width).clamp(0, @width))
  for y in max(top, 0)..min(top + height, @height) { @pixels[y * @width..][from..to].fill(ink) }
}

pub fn Canvas.disc(edit self, x: Int, y: Int, radius: Size, ink: Ink) {
  for dy in -radius..=radius {
    half = (radius * radius + radius - dy * dy).isqrt()
    @rectangle(x - half, y + dy, 2 * half + 1, 1, ink)
  }
}

// Each dot of the font is `scale` pixels wide, and `spread` more on every side.
pub fn Canvas.text(
  edit self,
  left: Int,
  top: Int,
  text: Str,
  scale: Size,
  ink: Ink,
  spread: Size = 0,
) {
  dot = scale + 2 * spread
  for i, character in text.bytes {
    for y in 0..font.height {
      for x in 0..font.width {
        if not font.has_dot(character, x, y) { continue }
        @rectangle(
          left + (i * font.advance + x) * scale - spread,
          top + y * scale - spread,
          dot,
          dot,
          ink,
        )
      }
    }
  }
}

pub fn text_width(text: Str, scale: Size) -> Int { (text.size * font.advance - 1) * scale }
