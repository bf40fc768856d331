// The map's colors.
import ./canvas { Ink, ground_inks }

// Each band of distance is a quarter of the limit wide, and the last has no end.
pub const near_bands = 4
pub const bands = 8
pub type Band = Int where 0 <= it < bands

// Ground within the limit is blue, and ground beyond it goes from orange to deep red.
const band_colors: [u32; bands] = [
  0x6aaed6, 0x94c6e4, 0xbcdcee, 0xe0eff7, 0xfdbb63, 0xf7883c, 0xe0492a, 0xa81c24,
]

pub table Color | rgb: u32 {
  paper         | 0xf6f4ee
  white         | 0xffffff
  black         | 0x1c2128
  catchment     | 0x3a5068
  camp_edge     | 0x1f8a34
  tap           | 0x08306b
  new_tap       | 0xf000d8
}

pub fn Color.ink(self) -> Ink { u8(ground_inks + Int(self)) }

// A camping area is hatched with a greener version of each band's color.
pub fn band_ink(band: Band, is_hatch: Bool) -> Ink { u8(band + bands * Int(is_hatch)) }

// Whether a pixel of a camping area is on one of its diagonal lines.
pub fn is_hatch(x: Size, y: Size, pen: Size) -> Bool { (x + y) % hatch_period(pen) < pen }

pub fn hatch_period(pen: Size) -> Size { 6 * pen }

// Returns the color of each ink. The last is left out of a map that has no use for it.
pub fn colors(has_new_taps: Bool) -> List<u32> {
  hatches = band_colors.map(color => mix(color, Color.camp_edge.rgb))
  lines = Color.all.filter(color => has_new_taps or color is not :new_tap)
  band_colors.map(color => color) + hatches + lines.map(color => color.rgb)
}

// Takes two parts of `base` to one of `tint`.
fn mix(base: u32, tint: u32) -> u32 {
  var mixed: u32 = 0
  for shift in [0, 8, 16] {
    mixed |= ((2 * ((base >> shift) & 0xff) + ((tint >> shift) & 0xff)) / 3) << shift
  }

  mixed
}

expect ground_inks == 2 * bands
expect Color.paper.ink() == ground_inks
expect colors(false)[Color.tap.ink()] == Color.tap.rgb
expect colors(true)[Color.new_tap.ink()] == Color.new_tap.rgb
expect colors(true) == colors(false) + [Color.new_tap.rgb]
expect colors(false)[band_ink(7, false)] == band_colors[7]
expect mix(0x30_00_ff, 0x00_30_ff) == 0x20_10_ff
