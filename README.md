# Festival Water Tap Map

Where on a festival site is water too far away? You give `tapmap` a plan with the site's boundary,
camping areas and taps. It draws a map that's shaded by the distance to the nearest tap, and reports
how much ground and how many campers each tap serves. It can also suggest where to put more taps.

## Map a plan
A plan is a JSON file, like this one in examples/fair.json. Points are `[east, north]` in meters from
any origin. Every field is required, but `camps` may be empty.

```json
{
  "name": "Meadow Fair",
  "boundary": [[0, 0], [400, 0], [400, 250], [100, 300], [0, 200]],
  "camps": [
    {"name": "Oak", "campers": 1200, "outline": [[20, 20], [300, 20], [300, 120], [20, 120]]}
  ],
  "taps": [
    {"name": "Gate", "at": [80, 90]},
    {"name": "Stage", "at": [260, 170]}
  ]
}
```

From the top of the checkout, build the program and map that plan:

    stet build -o tmp/tapmap
    tmp/tapmap map examples/fair.json -o tmp/fair.png

That saves the map in tmp/fair.png, and prints this report:

```text
Meadow Fair
2000 x 1500 pixels of 0.2 m, which can put a distance off by 0.29 m

#  Tap            Pixels  Area m²  Campers  Farthest m  Too far m²  Campers too far
1  Gate        1,084,170   43,367      757      206.82      14,206              100
2  Stage       1,603,580   64,143      443      219.95      32,764              230
   Whole site  2,687,750  107,510    1,200      219.95      46,970              330

43.7% of the ground is more than 100 m from a tap, with 330 of the campers.
Checked 100,000 of 2,687,750 pixels against an exhaustive search: none missed its nearest tap.
```

To see a large site, have the program invent one with about 300 taps:

    tmp/tapmap sample -o tmp/sample.png --save-plan tmp/sample.json

## Read the result
The site is cut into square pixels, and each is given to a tap by *jump flooding*, which is a fast way
to find the nearest. A tap's pixels are its *catchment*. Water is *too far* beyond 100 m, unless you set
another `--limit`.

On the map, ground within the limit is blue, and ground beyond it is orange to red. Catchments are
outlined, camping areas are hatched in green, and each tap is a dot with its number from the table.

Each row of the table gives a catchment's area, its campers, its farthest distance from the tap, and how
much of its ground and crowd is too far. Campers are taken to be spread evenly over their camping area,
and to use the tap that serves their pixel. Below the table comes the verdict on the whole site. Jump
flooding occasionally misses the nearest tap, so the last line says how a sample of pixels compared with
an exhaustive search.

## Ask for more taps

    tmp/tapmap suggest examples/fair.json -o tmp/better.png --taps 2 --save-plan tmp/better.json

That lists the new taps, and then prints the report that `map` would give for tmp/better.json:

```text
#  New tap  East  North  Campers gained  Gained m²
3  New 1     250     40             330     14,718
4  New 2     100    230               0     15,905
```

A pixel is *dry* if every tap so far is beyond the limit, and a new tap *gains* the dry pixels within the
limit of it. `suggest` adds taps one at a time, until no pixel is dry or it has added `--taps` of them. It
tries spots about a tenth of the limit apart, takes the one that gains the most campers and then the most
ground, and rounds it to whole meters. The new taps' dots are magenta, and the plan's own taps never move.
If no pixel was dry, "No new tap is needed." replaces the list.

## Options
| Option | Default | Meaning |
|-|-|-|
| `-o`, `--out IMAGE` | | Where to write the map, as a PNG |
| `--limit METERS` | 100 | Water is too far beyond this distance |
| `--size PIXELS` | 2000 | The most pixels along the longer side, up to 16,384 |
| `--check PIXELS` | 100,000 | How many pixels to compare with an exhaustive search |
| `--seed N` | 1 | Which site `sample` invents |
| `--taps N` | 1,000 | The most taps that `suggest` adds, from 1 to 1,000 |
| `--save-plan FILE` | | Where `sample` or `suggest` also writes its plan |

The program exits with 1 for a plan that can't be mapped, with 2 for a wrong option, a plan that can't
be read or two files that clash, and with 3 if its output can't be written.

## Mistakes in a plan
A plan is refused if its boundary spans under 1 m both ways, since it's probably in degrees. It's also
refused if a pixel would be wider than a tenth of the limit. A tap may be outside the boundary, and the
map grows to hold it, so a mistyped tap can cause that. The message names the likeliest.

Other likely mistakes are still mapped, with a warning above the verdict:

    The boundary crosses itself where edge 2-3 meets edge 4-1: check its corners.
    Tap 2, "Stage", is more than 100 m from the site: check its position.
    Tap 3 is on the same pixel as tap 1, whose row counts for both.
    Only 100 of the 30,100 m² of camping area "Overflow" are mapped, and all its campers are counted there.

The first usually means that two corners are swapped, which can leave much of the ground out. A camping
area gets the same warning, and corners are counted from 1. The last is given when less than half of an
area is in the site, since all of an area's campers are counted on the part that's inside.

## Limits
**The map and the report**
- Distances are straight lines, which may cross ground that's outside the site, such as a creek.
- They run between the centers of pixels, and the report's second line says how far that can put them off.
- A lane that's narrower than a pixel can drop out of the map and the report, so raise `--size` if you
  have one.
- Lines, dots and numbers are drawn on top of the ground, so they can hide a small patch that's too far,
  or the whole length of a narrow lane. Where taps are crowded, a number may be left off, but its dot stays.
- Read the rows of taps within a few pixels of each other as one sum. Their split can swing widely with
  `--size`, while the sum is steady.
- Edges that only touch or retrace each other don't count as crossing, so an outline that passes through
  itself just at one of its corners gets no warning.
- The warning that an area is under half mapped may be wrong either way if its outline crosses itself, or
  is only a few pixels wide.

**New taps**
- They may not be the fewest that would do, since each is chosen without a thought for the next.
- The last ones may gain very little, even a single pixel, so look at what each one gains.
- Nothing is known of pipes or obstacles. A new tap may be in a pond, or right on the boundary, though
  never more than a millimeter outside it.
- If no whole meter will do, as in a lane under a meter wide, the tap's position is given to the millimeter.
- The choice uses true distances and the report uses the flood's, so a miss of the flood can still count a
  pixel as too far when none is dry.

**Your plan's file**
- A run is refused if the map, the saved plan or the report would land on the plan being read, as with
  `>> fair.json`. If standard error leads to the plan, an error goes to standard output instead, and if
  that leads there too, there's only the exit code.
- The help, and the message for a command line that isn't accepted, aren't kept out of the plan. They're
  printed before it's known which file that is.
- A plan that's piped in can't be protected.

**Speed**

These times are for four cores with AVX-512. `bench/load.sh tmp/tapmap` times the maps on your machine.
- The sample maps in 10 ms and 6 MB at the default size, in 30 ms and 10 MB at 8000, and in 80 ms and 18 MB
  at 16384. With over about 5,000 taps at the default size, the flood needs 8 bytes for each pixel.
- A smooth outline of 100,000 corners maps in 25 ms. It's slower if a line from west to east meets most of
  the edges, so a saw takes 0.3 s with 100,000 corners, and 7 s with 500,000.
- `suggest` takes 30 ms on the sample, or half a second at `--limit 50`. It's slowest when the limit is
  under 20 pixels, and then takes about a second at the default size, and up to a minute at 16384.
- Thousands of camping areas slow `suggest` down too, as do many that overlap, and many long, narrow areas
  or parts of the boundary. On a 2 km square, 19,600 pitches take a few seconds, and 200 strips about ten.

## What's proved, and what's only tested
The proofs are about runs that finish, so it's only tested that a good plan is accepted and never ends in
a panic. They're about pixels, so laying the grid over the plan is only tested: its size, the error that
it adds to a distance, which pixel a tap is on, and which pixels are inside an outline. It's also only
tested that a command reads your plan correctly and maps that plan, and that the image and the saved plan
are written and hold what they should.

The numbers here are those of the rules in NOTES.md.

1. **Catchments.** It's proved that each of the site's pixels is in exactly one catchment and no other
   pixel is in any, and that the taps' counts are of their own pixels and add up to the site's.
2. **The flood.** It's proved that each of the site's pixels gets the tap that the plain jump flood in
   src/jumping.stet gives it, ties and misses included.
3. **Campers.** It's proved that the taps' crowds add up to the plan's campers, and that no tap gets more
   than there are in the areas that it serves. Rounding is proved to change each crowd by less than one
   camper, and the total that's too far by at most half of one. That an area's campers are shared in
   proportion to its pixels, and how many are too far, is only tested.
4. **The check.** It's proved that every report ends with the check's result, that it samples as many
   different pixels of the site as were asked for, or all of them, and that it counts just the misses among
   them and finds the worst. Spreading the sample over the site, and giving that miss in meters, are only
   tested.
5. **Too far.** It's proved that a pixel is counted as too far just if it's more than the limit from its
   tap, and is shaded by the same rule unless a line or a mark covers it. Where those go, the colors and
   the legend are only tested.
6. **Refusals.** It's proved that no report comes from pixels wider than a tenth of the limit. Refusing
   any other bad plan, including one in degrees, and the reasons that are given, are only tested.
7. **The plan's file.** It's proved that nothing is saved until the system has said that the map and the
   plan are different files, and that `map` and `suggest` save to no path until it has said that this
   isn't the plan being read. Nor do they print a report until it has said the same of standard output,
   unless the plan is gone by then or is a device such as a terminal. It's only tested that errors are kept
   out of the plan, that `suggest`'s saved plan isn't the image, and that neither output is standard output.
8. **Numbers.** It's proved that the place chosen for a number's digits is off the square of every dot,
   and at least a digit's width from every other number's. It's only tested that it's the first free place,
   in the picture and off the legend, and that numbers and dots are drawn in their places.
9. **New taps.** It's proved that each one's pixel is in the site and gains a pixel that was dry until
   then, that there are never more than `--taps`, and that there are fewer only if no pixel is left dry.
   It's also proved that each either passed the test of being inside the boundary or on it, or is at the
   center of a pixel of the site. That this test is right, and that such a center is on its pixel and within
   a millimeter of the inside, are only tested. So are that each tap is the best choice, its rounding to
   whole meters, its gains, its name and its dot, and that it leaves the grid as it was.
10. **The saved plan.** It's proved that `suggest` saves the plan that it reports on, and makes the report
    with the same code and options as `map`. That `map` prints the same from the file is only tested.
11. **Adding taps.** It's proved that `suggest` only adds taps after the plan's own, each at the position
    chosen for it, and that its table, map and saved plan are made from that one plan. Printing the table,
    drawing the dots, and writing positions so that they read back the same are only tested.
12. **Crossed outlines.** It's proved that the report has a line for the boundary, and then for each
    camping area in order, just if two of its edges cross, and that the pair that's found does cross.
    Rounding the corners to millimeters, and the lines' words and numbers, are only tested.

The report is also proved to come from the same catchments as the picture, and to say that no ground is
too far just if no pixel is. Each tap's row is proved to have its own name, pixels and campers, and square
meters that are less than 1 from its pixels' share, both in all and too far. The last row is proved to have
the totals, and the area of the site's pixels. Judging that a tap's pixel is beyond the limit from the whole
site is proved, but writing its warning is only tested. So are the warnings about shared pixels and areas
that are under half mapped, the farthest distances, the figures in the verdict, and lining up the table.

A few facts are checked on every run and not proved, so a slip there would end in a panic and not in a
wrong map. They are that the flood of pixels reaches every pixel, that a row's runs leave no gap once
they're sorted, that a new tap finds a place while a pixel is dry, that the search for crossings finds each
edge where it put it, and that indexes and sums stay in range.

The tests compare the floods, the counts, the picture and the new taps with plain versions, on generated
inputs. The scripts in test/ do so again on real vector instructions, and try real files and streams. These
commands run the proofs and all the tests:

    stet prove --thorough
    stet test --thorough --scripts

## Where things are in src/
- main.stet is the command, and file_guards.stet keeps its files apart. refusals.stet and warnings.stet
  find the mistakes in a plan.
- geometry.stet works in millimeters, grid.stet lays the pixels over the plan, and reach.stet says which
  of them are within a tap's reach.
- catchments.stet runs a jump flood whose steps halve down to 1, and then two correction passes with steps
  of 2 and 1. Usually layers.stet and patch.stet do that on runs of pixels, with a whole row in each vector
  lane. flood.stet has a pixel in each lane, gives the same answer, and takes over when it's quicker.
- report.stet writes the table, picture.stet paints the map in strips, and choosing.stet places new taps.
