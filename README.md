# Festival Water Tap Map

Where on a festival site is water too far away? `tapmap` takes a plan with a boundary, camping areas
and taps. It draws a PNG that's shaded by straight-line distance to the nearest tap, with catchments
outlined, and prints the area and expected crowd that each tap serves.

    stet build -o tmp/tapmap
    tmp/tapmap sample -o sample.png --save-plan tmp/sample.json    # invent a site, and map it
    tmp/tapmap map tmp/sample.json -o map.png --limit 75           # map a plan

| Option | Default | |
|-|-|-|
| `-o`, `--out IMAGE` | | Where to write the map |
| `--limit METERS` | 100 | Water is too far beyond this distance |
| `--size PIXELS` | 2000 | The most pixels along the longer side, up to 16,384 |
| `--check PIXELS` | 100,000 | How many pixels to compare with an exhaustive search |
| `--seed N` | 1 | Which site `sample` invents |
| `--save-plan FILE` | | Where `sample` also writes its plan |

It exits with 1 for a plan that can't be mapped, 2 for a wrong option or a plan that can't be read,
and 3 if its output can't be written.

## A plan
Points are meters `[east, north]` from any origin, and not degrees. Every field is required, but
`camps` may be empty.

```json
{
  "name": "Meadow Fair",
  "boundary": [[0, 0], [400, 0], [400, 250], [100, 300], [0, 200]],
  "camps": [
    {"name": "Oak", "campers": 1200, "outline": [[20, 20], [300, 20], [300, 120], [20, 120]]}
  ],
  "taps": [
    {"name": "Gate", "at": [80, 90]},
    {"name": "Stage", "at": [260, 170]}
  ]
}
```

With that in fair.json, `tmp/tapmap map fair.json -o fair.png` prints:

```text
Meadow Fair
2000 x 1500 pixels of 0.2 m, which can put a distance off by 0.29 m

#  Tap            Pixels  Area m²  Campers  Farthest m  Too far m²  Campers too far
1  Gate        1,084,170   43,367      757      206.82      14,206              100
2  Stage       1,603,580   64,143      443      219.95      32,764              230
   Whole site  2,687,750  107,510    1,200      219.95      46,970              330

43.7% of the ground is more than 100 m from a tap, with 330 of the campers.
Checked 100,000 of 2,687,750 pixels against an exhaustive search: none missed its nearest tap.
```

On the map, ground within the limit is blue, and ground beyond it is orange to red. Camping areas are
hatched in green, and each tap has its number from the table.

## How it works
src/flood.stet has the jump flood. Each pixel holds its tap's position in 32 bits, and a vector loop
compares the nine candidates for a whole row of pixels, with rows shared among the cores. The steps
halve down to 1, and two correction passes follow, with steps of 2 and 1.

On four cores with AVX2, the sample (about 300 taps) takes under half a second, of which the flood is
25 ms. At `--size 16384` it takes 6 s and 2.3 GB.

## What's proved, and what's tested
These are proved of the counts behind every report:
- The taps' pixel counts add up to the pixels marked as inside the boundary, and each tap's count is
  just the pixels that it was given. Its count of pixels that are too far is exact too.
- The taps' crowds add up to the plan's campers.
- No report is made without running the comparison, and its count of misses is exactly the number of
  sampled pixels that have a nearer tap.

These are only tested:
- The vector flood matches a plain pixel-by-pixel one, ties and misses included. That's tried on
  generated grids, pass by pass, and in the built program against a separate version in Python.
- Which pixels are inside an outline, and which taps an area's campers go to.
- How the sample is drawn, and the size of its worst miss.
- The areas in square meters, the farthest distances, the campers who are too far, and the printed
  report.
- That good plans are accepted and bad ones refused, and that `--limit` reaches the counts unchanged.
- The picture and its PNG file, and that a map never overwrites its plan.
