# Festival Water Tap Map

Where on a festival site is water too far away? `tapmap` takes a plan with a boundary, camping areas
and taps. It draws a PNG that's shaded by straight-line distance to the nearest tap, with catchments
outlined, and prints the area and expected crowd that each tap serves. It can also suggest where to
put more taps.

    stet build -o tmp/tapmap
    tmp/tapmap sample -o sample.png --save-plan tmp/sample.json    # invent a site, and map it
    tmp/tapmap map tmp/sample.json -o map.png --limit 75           # map a plan
    tmp/tapmap suggest tmp/sample.json -o better.png --taps 3      # say where to put three more taps

| Option | Default | |
|-|-|-|
| `-o`, `--out IMAGE` | | Where to write the map |
| `--limit METERS` | 100 | Water is too far beyond this distance |
| `--size PIXELS` | 2000 | The most pixels along the longer side, up to 16,384 |
| `--check PIXELS` | 100,000 | How many pixels to compare with an exhaustive search |
| `--seed N` | 1 | Which site `sample` invents |
| `--taps N` | 1,000 | The most taps that `suggest` adds, from 1 to 1,000 |
| `--save-plan FILE` | | Where `sample` or `suggest` also writes its plan |

It exits with 1 for a plan that can't be mapped, 2 for a wrong option or a plan that can't be read,
and 3 if its output can't be written.

If the report would be appended to the plan, as with `>> fair.json`, `map` and `suggest` exit with 2
and write nothing. If it's standard error that leads to the plan, an error goes to standard output
instead, and if both do, there's only the exit code. The help and the message for a wrong option are
printed before it's known which file is the plan, so they aren't kept out of it.

A run is refused as too coarse if a pixel would be wider than a tenth of `--limit`. The map grows to
hold every tap, so a mistyped one can cause that, and the message names the likeliest.

## A plan
Points are meters `[east, north]` from any origin, and not degrees, so a boundary that spans under 1 m
both east to west and north to south is refused. Every field is required, but `camps` may be empty.

```json
{
  "name": "Meadow Fair",
  "boundary": [[0, 0], [400, 0], [400, 250], [100, 300], [0, 200]],
  "camps": [
    {"name": "Oak", "campers": 1200, "outline": [[20, 20], [300, 20], [300, 120], [20, 120]]}
  ],
  "taps": [
    {"name": "Gate", "at": [80, 90]},
    {"name": "Stage", "at": [260, 170]}
  ]
}
```

With that in fair.json, `tmp/tapmap map fair.json -o fair.png` prints:

```text
Meadow Fair
2000 x 1500 pixels of 0.2 m, which can put a distance off by 0.29 m

#  Tap            Pixels  Area m²  Campers  Farthest m  Too far m²  Campers too far
1  Gate        1,084,170   43,367      757      206.82      14,206              100
2  Stage       1,603,580   64,143      443      219.95      32,764              230
   Whole site  2,687,750  107,510    1,200      219.95      46,970              330

43.7% of the ground is more than 100 m from a tap, with 330 of the campers.
Checked 100,000 of 2,687,750 pixels against an exhaustive search: none missed its nearest tap.
```

Taps that are side by side have separate rows, but read the rows of taps within a few pixels of each
other as one sum. Their split can swing widely with `--size`, while the sum is steady.

An area's campers are all counted on the part of it that's in the site. If that's less than half of
it, the report says so before its verdict:

    Only 100 of the 30,100 m² of camping area "Overflow" are mapped, and all its campers are counted there.

An outline that crosses itself, or is only a few pixels wide, may be misjudged either way.

Two swapped corners make an outline cross itself, which can leave much of its ground out. It's still
mapped, but the report names one pair of edges that cross, by their corners, counted from 1:

    The boundary crosses itself where edge 2-3 meets edge 4-1: check its corners.
    Camping area "Elm" crosses itself where edge 2-3 meets edge 4-1: check its corners.

Two edges cross if they share exactly one point, and it's an end of neither, judged exactly in
millimeters. So touching, retracing and repeating a corner don't count, and an outline that passes
through itself just at one of its corners gets no line.

A tap whose pixel is beyond the limit from every pixel of the site may be mistyped, so it's named too:

    Tap 2, "Stage", is more than 100 m from the site: check its position.

Distances are straight lines, which may cross ground that's outside the site, such as a creek. A lane
that's narrower than a pixel can drop out of the map and the report, so raise `--size` if you have one.

On the map, ground within the limit is blue, and ground beyond it is orange to red. Camping areas are
hatched in green, and each tap is a dot with its number from the table. In the plan's order, a number
goes below its dot, or else above, to the right or to the left: the first place that's wholly in the
picture, off the legend and every dot, and a digit's width clear of the numbers so far. Where taps are
crowded there may be no such place. The number is then left off, but the dot is still drawn.
Lines and marks are drawn on top of the ground, even where it's too far.

## Where to put more taps
`suggest` adds taps one at a time, until no pixel is dry or it has added `--taps` of them. A pixel is
dry if every tap so far is beyond the limit, and a new tap gains the dry pixels within the limit of it.
`tmp/tapmap suggest fair.json -o better.png --taps 2 --save-plan better.json` prints:

```text
#  New tap  East  North  Campers gained  Gained m²
3  New 1     250     40             330     14,718
4  New 2     100    230               0     15,905

Meadow Fair
2000 x 1500 pixels of 0.2 m, which can put a distance off by 0.29 m

#  Tap            Pixels  Area m²  Campers  Farthest m  Too far m²  Campers too far
1  Gate          661,382   26,455      627      120.27         862                0
2  Stage         901,711   36,069       73      161.08       9,376                0
3  New 1         611,136   24,445      500      159.17       5,353                0
4  New 2         513,521   20,541        0      122.05         756                0
   Whole site  2,687,750  107,510    1,200      161.08      16,347                0

15.3% of the ground is more than 100 m from a tap, with 0 of the campers.
Checked 100,000 of 2,687,750 pixels against an exhaustive search: none missed its nearest tap.
```

If no pixel was dry, "No new tap is needed." replaces the first table. The rest is what `map` prints
for better.json. On the map, the new taps' dots are magenta. `--save-plan` can't name the plan being
read, the image or standard output.

It tries spots of the site that are about a tenth of the limit apart. It takes the one that gains the
most campers, then the most ground, then the one that's farthest from its nearest tap, then north, then
west. If no spot gains a pixel, as in a narrow lane, it takes the dry pixel that's farthest from its
nearest tap. The campers gained, here and in the table, are added up over all the camping areas and then
rounded once.

That pixel's center is rounded to the nearest whole meter east and north, with half a meter going west
and north. The tap stands there, and its gains are counted from there. The plan's own taps never move.

The rounded point has to be on a pixel of the site, be inside the boundary or exactly on its line, and
gain a pixel. If it fails any of those, the tap takes the nearest of the eight whole-meter points around
it that meets them all. If there's none, as in a lane under a meter wide, it stays at the center, and the
table gives that to the millimeter.

The suggestions have limits:
- These may not be the fewest taps that would do, since each is chosen without a thought for the next.
- The last taps may gain very little, even a single pixel, so look at what each one gains.
- Nothing is known of pipes or obstacles. A new tap may be in a pond, or right on the boundary, though
  never more than a millimeter outside it.
- The choice uses true distances and the report uses the flood's, so a miss of the flood can still
  count a pixel as too far when none is dry.

## How it works
The jump flood's steps halve down to 1, and two correction passes follow, with steps of 2 and 1.
There are two versions of it, which give the same answer:
- src/layers.stet and src/patch.stet keep each tap's pixels as a run in each row. In a pass, a vector
  loop spreads the runs by a step and compares the tap with its rivals along 32 whole rows at once.
  The few pixels that this leaves open, such as the flood's misses, get their nine candidates compared.
- src/flood.stet keeps a tap for every pixel, and compares the nine candidates with a pixel in each
  lane. It takes over when that's quicker, as with over 5,000 taps at the default size, and needs 8
  bytes a pixel.

Everything after the flood works on runs. The map is painted and compressed in strips on every core,
so the whole picture is never in memory, and the report is worked out while the file is synced. The
check measures each sampled pixel's distance to every tap.

On four cores with AVX-512, a site like the sample (about 300 taps) takes:

| `--size` | Time | Memory |
|-|-|-|
| 2000 | 10 ms, of which about half is starting up and waiting for the disk | 6 MB |
| 8000 | 30 ms | 10 MB |
| 16384 | 80 ms | 18 MB |

`bench/load.sh tmp/tapmap` times twenty sites at the default size, and one at 8000.

A sweep from south to north finds the edges that cross. A smooth outline of 100,000 corners maps in
25 ms. It's slower if a line from west to east meets most of the edges: a saw takes 0.3 s with 100,000
corners, and 7 s with 500,000.

`suggest` keeps the dry pixels as runs too, and scores the spots in blocks of 32 by 32. A new tap never
makes a spot better, so only the block that seems best has to be scored again. The sample takes 30 ms,
or half a second at `--limit 50`. It's slowest when the limit is under 20 pixels, since every pixel is
then a spot: about a second at the default size, and up to a minute at 16384. Thousands of camping areas,
or many that overlap, slow it down too, and so do many long, narrow shapes, whether they're camping
areas or parts of the boundary. On a 2 km square, 19,600 pitches take a few seconds, and 200 strips
about ten.

## What's proved, and what's tested
The rules are numbered as in NOTES.md. These gaps apply to all of them:
- The proofs are about runs that finish. That a good plan is accepted, and never ends in a panic, is
  only tested.
- They're about pixels, and not the ground itself. Every distance runs from a pixel's center to the
  center of its tap's pixel. The report's second line says how far that can put it off, and that
  figure is only tested.
- They don't cover what's in the files. It's only tested that a command reads your plan correctly and
  maps that plan, and that the image and the saved plan are written and hold what they should.

The rules:

1. **Catchments.** It's proved that each of the site's pixels is in exactly one catchment and no
   other pixel is in any, that each tap's count is that of its own pixels, and that the counts add up
   to the site's. Laying the grid over the plan is only tested: its size, which pixel a tap is on, and
   which pixels are inside an outline.
2. **The flood.** It's proved that each of the site's pixels gets the tap that a plain jump flood
   gives it, ties and misses included, whichever of the two floods is used. The plain one is written
   out in src/jumping.stet, which is the file to read to see what that means.
3. **Campers.** It's proved that the taps' crowds add up to the plan's campers, and that no tap gets
   more campers than there are in the areas that it serves. It's also proved that rounding changes
   each crowd by less than one camper, and the total that's too far by at most half of one. That an
   area's campers are shared in proportion to its pixels, and how many are too far, is only tested.
4. **The check.** It's proved that every report ends with the check's result, and that its sample is
   as many different pixels of the site as were asked for, or all of them. Every miss in the sample is
   counted, nothing else is, and the worst is found. That the sample is spread over the site is only
   tested, and so is turning the worst miss from pixels into meters.
5. **Too far.** It's proved that a pixel is counted as too far if it's more than `--limit` from its
   tap, and never otherwise. It's shaded by the same rule, unless a line, a dot or a number covers it.
   Where those go is only tested, and they can hide a small patch of far ground, or the whole length
   of a narrow lane. The shades' colors and the legend are only tested too.
6. **Refusals.** It's proved that no report comes from pixels wider than a tenth of the limit. Refusing
   any other bad plan, the messages, the tap that one names, and recognizing a plan in degrees are only
   tested.
7. **The plan's file.** It's proved that nothing is saved until the system has said that the map's path
   and the plan's are different files, and that `map` and `suggest` save nothing to a path until it has
   said the same of that path. Nor do they print a report until it has said the same of standard output,
   unless the plan is gone by then or is a device such as a terminal. None of that can protect a plan
   that's piped in. Keeping error messages out of the plan, `suggest`'s saved plan apart from the image,
   and both of those out of standard output, is only tested.
8. **Numbers.** It's proved that the place chosen for a number's digits is off the square of every
   dot, and at least a digit's width from every other number's. That a number gets the first free
   place if there is one, that it's in the picture and off the legend, and that the numbers and dots
   are drawn in their places are only tested.
9. **New taps.** It's proved that each new tap's pixel, after rounding, is in the site and gains a pixel
   that was dry until then, that there are never more than `--taps`, and that there are fewer only if no
   pixel is left dry. It's also proved that each either passed the test of being inside the boundary or
   on it, or is at the center of a pixel of the site. That this test is right, and that such a center is
   on that pixel and within a millimeter of the inside, are only tested. So are that each tap is the best
   choice, which whole meter it takes, the gains in the table, the taps' names, the new dots and their
   legend, and that the new taps leave the grid as it was.
10. **The saved plan.** It's proved that `suggest` saves the same plan that it reports on, and makes
    the report with the same code and options as `map`. That `map` prints the same report from the
    saved file is only tested.
11. **Adding taps.** It's proved that `suggest` only adds taps after the plan's own, and changes nothing
    else in the plan. The table, the map and the saved plan are made from that one plan, which has each
    new tap at the position chosen for it. Printing the table, drawing the dot, and writing positions so
    that they read back the same are only tested.
12. **Crossed outlines.** It's proved that the report has a line for the boundary, and then for each
    camping area in order, if two of its edges cross and never otherwise, and that the pair that's found
    does cross. Rounding the corners to millimeters, and the lines' words and numbers, are only tested.

These things are also proved of the report that's printed:
- It's made from the same catchments as the picture.
- Each tap's row has its own name, pixels and campers. Its square meters, in all and too far, are less
  than 1 from its pixels' share of the site's area.
- The "Whole site" row has the totals of the pixels, areas and campers, and of those that are too far.
  Its area is that of the site's pixels.
- It says that no ground is too far if no pixel is, and never otherwise.

It's proved that a tap is judged to be far from the site just if its pixel is beyond the limit from all
of the site's. Writing a line for each such tap is only tested.

The rest of the report is only tested: the farthest distances, the figures in the sentence on how much
is too far, the lines about taps that share a pixel and about camping areas that are mostly off the
site, and lining up the table.

A few facts are checked on every run and not proved, so a slip there would end in a panic and not in
a wrong map: that the flood of pixels reaches every pixel, that a row's runs still leave no gap once
they've been put in order, that a place for a new tap is found while a pixel is dry, that the
search for crossings finds each edge where it put it, and that indexes and sums stay in range.

The tests also compare the floods, the counts, the picture and the new taps with plain versions, on
generated inputs. The scripts in test/ run on real vector instructions. floods.stet compares the two floods on
about a thousand layouts, some of them at full size, that are chosen to make the flood miss.
reference.py compares the built program's report and colors with a separate flood in Python, and
choices.py compares its new taps with a search of every spot. outlines.py maps outlines of 100,000
corners, and appending_to_plan.py appends a run's streams to its plan.

    stet prove --thorough
    stet test --thorough --scripts
