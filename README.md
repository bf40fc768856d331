# Festival Water Tap Map

Where on a festival site is water too far away? `tapmap` takes a plan with a boundary, camping areas
and taps. It draws a PNG that's shaded by straight-line distance to the nearest tap, with catchments
outlined, and prints the area and expected crowd that each tap serves.

    stet build -o tmp/tapmap
    tmp/tapmap sample -o sample.png --save-plan tmp/sample.json    # invent a site, and map it
    tmp/tapmap map tmp/sample.json -o map.png --limit 75           # map a plan

| Option | Default | |
|-|-|-|
| `-o`, `--out IMAGE` | | Where to write the map |
| `--limit METERS` | 100 | Water is too far beyond this distance |
| `--size PIXELS` | 2000 | The most pixels along the longer side, up to 16,384 |
| `--check PIXELS` | 100,000 | How many pixels to compare with an exhaustive search |
| `--seed N` | 1 | Which site `sample` invents |
| `--save-plan FILE` | | Where `sample` also writes its plan |

It exits with 1 for a plan that can't be mapped, 2 for a wrong option or a plan that can't be read,
and 3 if its output can't be written.

## A plan
Points are meters `[east, north]` from any origin, and not degrees. Every field is required, but
`camps` may be empty.

```json
{
  "name": "Meadow Fair",
  "boundary": [[0, 0], [400, 0], [400, 250], [100, 300], [0, 200]],
  "camps": [
    {"name": "Oak", "campers": 1200, "outline": [[20, 20], [300, 20], [300, 120], [20, 120]]}
  ],
  "taps": [
    {"name": "Gate", "at": [80, 90]},
    {"name": "Stage", "at": [260, 170]}
  ]
}
```

With that in fair.json, `tmp/tapmap map fair.json -o fair.png` prints:

```text
Meadow Fair
2000 x 1500 pixels of 0.2 m, which can put a distance off by 0.29 m

#  Tap            Pixels  Area m²  Campers  Farthest m  Too far m²  Campers too far
1  Gate        1,084,170   43,367      757      206.82      14,206              100
2  Stage       1,603,580   64,143      443      219.95      32,764              230
   Whole site  2,687,750  107,510    1,200      219.95      46,970              330

43.7% of the ground is more than 100 m from a tap, with 330 of the campers.
Checked 100,000 of 2,687,750 pixels against an exhaustive search: none missed its nearest tap.
```

On the map, ground within the limit is blue, and ground beyond it is orange to red. Camping areas are
hatched in green, and each tap has its number from the table.

## How it works
The jump flood's steps halve down to 1, and two correction passes follow, with steps of 2 and 1.
There are two versions of it, which give the same answer:
- src/layers.stet and src/patch.stet keep each tap's pixels as a run in each row. In a pass, a vector
  loop spreads the runs by a step and compares the tap with its rivals along 32 whole rows at once.
  The few pixels that this leaves open, such as the flood's misses, get their nine candidates compared.
- src/flood.stet keeps a tap for every pixel, and compares the nine candidates with a pixel in each
  lane. It takes over when that's quicker, as with over 5,000 taps at the default size, and needs 8
  bytes a pixel.

Everything after the flood works on runs. The map is painted and compressed in strips on every core,
so the whole picture is never in memory, and the report is worked out while the file is synced. The
check measures each sampled pixel's distance to every tap.

On four cores with AVX-512, a site like the sample (about 300 taps) takes:

| `--size` | Time | Memory |
|-|-|-|
| 2000 | 10 ms, of which about half is starting up and waiting for the disk | 6 MB |
| 8000 | 30 ms | 10 MB |
| 16384 | 80 ms | 18 MB |

`bench/load.sh tmp/tapmap` times twenty sites at the default size, and one at 8000.

## What's proved, and what's tested
These are proved of the counts behind every report:
- The taps' pixel counts add up to the pixels in the runs that the flood returns, and each tap's
  count is just the pixels of its own runs. That those runs fill the boundary exactly is only tested.
- The taps' crowds add up to the plan's campers.

These are only tested:
- Both floods match a plain pixel-by-pixel one, ties and misses included. That's tried on generated
  grids, before and after the correction passes, and in the built program against a separate version
  in Python.
- Which pixels are inside an outline, and which taps an area's campers go to.
- Each tap's count of pixels that are too far.
- That no report is made without the comparison, how its sample is drawn, and the number and size of
  its misses.
- The areas in square meters, the farthest distances, the campers who are too far, and the printed
  report.
- That good plans are accepted and bad ones refused, and that `--limit` reaches the counts unchanged.
- The picture, against one that's drawn a pixel at a time, and its PNG file.
- That a map never overwrites its plan.
