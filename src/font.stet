// A 5 by 7 font, with just the characters that the map's labels use.

pub const width = 5
pub const height = 7

// From the start of one character to the start of the next.
pub const advance = width + 1

pub fn has_dot(character: u8, x: Size, y: Size) -> Bool {
  require x < width, y < height

  rows = glyph(character) else panic("every label is in the font")
  rows[y * (width + 1) + x] == '#'
}

// The rows go from the top down.
table glyph(character: u8) -> Str? {
  '0'  => ".###. #...# #...# #...# #...# #...# .###."
  '1'  => "..#.. .##.. ..#.. ..#.. ..#.. ..#.. .###."
  '2'  => ".###. #...# ....# ...#. ..#.. .#... #####"
  '3'  => ".###. #...# ....# ..##. ....# #...# .###."
  '4'  => "...#. ..##. .#.#. #..#. ##### ...#. ...#."
  '5'  => "##### #.... ####. ....# ....# #...# .###."
  '6'  => "..##. .#... #.... ####. #...# #...# .###."
  '7'  => "##### ....# ...#. ..#.. .#... .#... .#..."
  '8'  => ".###. #...# #...# .###. #...# #...# .###."
  '9'  => ".###. #...# #...# .#### ....# ...#. .##.."
  '.'  => "..... ..... ..... ..... ..... .##.. .##.."
  ' '  => "..... ..... ..... ..... ..... ..... ....."
  'A'  => ".###. #...# #...# ##### #...# #...# #...#"
  'C'  => ".###. #...# #.... #.... #.... #...# .###."
  'E'  => "##### #.... #.... ####. #.... #.... #####"
  'F'  => "##### #.... #.... ####. #.... #.... #...."
  'G'  => ".###. #...# #.... #.### #...# #...# .###."
  'I'  => ".###. ..#.. ..#.. ..#.. ..#.. ..#.. .###."
  'M'  => "#...# ##.## #.#.# #.#.# #...# #...# #...#"
  'N'  => "#...# ##..# ##..# #.#.# #..## #..## #...#"
  'O'  => ".###. #...# #...# #...# #...# #...# .###."
  'P'  => "####. #...# #...# ####. #.... #.... #...."
  'R'  => "####. #...# #...# ####. #.#.. #..#. #...#"
  'S'  => ".#### #.... #.... .###. ....# ....# ####."
  'T'  => "##### ..#.. ..#.. ..#.. ..#.. ..#.. ..#.."
  'W'  => "#...# #...# #...# #.#.# #.#.# ##.## #...#"
  'm'  => "..... ..... ##.#. #.#.# #.#.# #.#.# #.#.#"
  else => none
}
