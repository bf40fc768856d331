# Notes

## Rules that must always hold
1. Every pixel inside the boundary belongs to exactly one catchment, so the catchments add up to
   the whole site.
2. Each pixel gets the tap that a plain pixel-by-pixel jump flood gives it, ties included.
3. Every camper is counted once, at a tap that serves their camping area.
4. The report always says how far a sample of pixels differed from an exhaustive search, and never
   hides a miss in that sample.
5. A pixel that's too far from water is never shaded or counted as near.
6. A plan that can't be mapped is refused with the reason, and no report comes from pixels wider than
   a tenth of the limit.
7. Once its command line is accepted, neither `map` nor `suggest` changes the plan file that it reads
   by name, and no command overwrites the plan that it saves with its map.
8. No tap's number overlaps another number or a dot.
9. Every new tap is on a pixel of the site, is at most a millimeter outside the boundary, and gains a
   dry pixel. `suggest` adds fewer than `--taps` only if no pixel is left dry.
10. `map` on the plan that `suggest` saved, with the same options, prints exactly the report that
    `suggest` printed.
11. `suggest` only adds taps to a plan, and its table, saved plan and map all have each new tap in the
    same place.
12. A report never stays silent about two edges of an outline that cross.

## Other rules

### Pixels and catchments
- Positions are rounded to a millimeter, and must be within 100,000 km of the origin. A pixel is a
  whole number of millimeters, so the longer side may have fewer pixels than `--size`.
- A pixel is inside an outline if its center is, by the even-odd rule. A center on a west or north
  edge is inside, and one on an east or south edge isn't.
- A tie for a pixel goes to the tap that's farther north, and then to the one farther west, so that
  the order of the plan's taps doesn't move a catchment.
- If several taps are on one pixel, the first in the plan gets the catchment, and only it is numbered.
- Camping areas may overlap, and their campers add up.

### Refusals
- A plan is refused if it has no tap or an unknown field, if its boundary holds no pixel, or if an
  area with campers covers no pixel of the site. No image is written then.
- Of several reasons to refuse a run, degrees is given first, then pixels that are too coarse, then a
  boundary or a camping area that covers no pixel, and then that standard output is the plan.
- A refusal for coarse pixels names the tap that's farthest outside the boundary's bounding
  rectangle, in a straight line, and the earlier on a tie. A tap on its edge isn't outside.
- `suggest` refuses whatever `map` refuses, in the same way, and writes nothing then.

### The report
- Distances are rounded up to a centimeter.
- A tap's campers are added up over all the camping areas before they're rounded. Campers and square
  meters are then shared out by largest remainder, so that each column adds up.
- The site's campers and square meters that are too far are rounded to the nearest, and shared out
  in the same way. So a tap's can be 0 where a few of its pixels are too far. They're shared out
  first, so a tap that serves almost nothing within the limit can gain one in its other columns,
  at another tap's expense. The percentage of ground that's too far is rounded up, so some
  ground can be too far "with 0 of the campers".
- Warnings come between the table and the verdict, in this order: a crossed boundary, crossed camping
  areas, taps that are far from the site, taps that share a pixel, and areas that are under half mapped.
  Each kind is in the plan's order, and one tap or area may get several kinds.
- Two edges cross if they share exactly one point, and it's an end of neither, judged exactly in
  millimeters. An outline gets one warning, however many of its edges cross.
- A tap is far from the site if its pixel is beyond the limit from every pixel of the site.
- An area with no campers is warned of if it crosses itself, but not if it's under half mapped. The half
  is judged before any rounding, and the line's two figures are then rounded to the nearest, halves up.
- A line break or other control character in a name prints as U+FFFD.
- A miss is a pixel that has a strictly nearer tap. The sample is spread over the site, is the same
  on every run, and can't be turned off.

### The map
- Tap numbers are left off the map if the average catchment is too small to hold one.
- In the plan's order, a number goes below its dot, or else above, to the right or to the left. It takes
  the first place that's wholly in the picture, off the legend and every dot, and a digit's width clear
  of the numbers so far.
- When a number is placed, it counts as a rectangle that includes its white edge, and a dot as the
  square around its white ring. The one exception is that a very small dot may hide a pixel's width of
  its own number's edge.
- Only a new tap's dot has the new color, and not its number. If no tap was added, the image is just
  the one that `map` writes.

### New taps
- The spots for a new tap are the site's pixels whose column and row, counted from 0 at the grid's
  north-west corner, are both multiples of the number of whole pixels in a tenth of the limit.
- Of spots that gain the same, the farthest from its nearest tap wins, then the northern, then the
  western. If no spot gains a pixel, as in a narrow lane, the dry pixel that's farthest from its nearest
  tap is chosen.
- A new tap's campers gained are each camping area's campers, times the share of that area's pixels in
  the site that it gains, added together and then rounded once, to the nearest, halves up. With several
  areas, a sum within a hundredth of a half may go either way. The taps' gains needn't add up to the
  change in the report's campers too far. A new tap's area gained is rounded in the same way.
- A new tap starts at the center of the pixel that was chosen, with half a millimeter rounded west and
  north. It moves to the nearest point at whole meters, or else to the nearest of the eight around that,
  which keeps rule 9 and is inside the boundary by the even-odd rule or exactly on its line. Ties go north
  and then west. If no point will do, it stays at the center. Its gains, and the next choice, are counted
  from the pixel that holds its position.
- The table of new taps writes a whole number of meters with no decimal point, no commas and never as
  -0, and any other number with three decimals.
- A new tap goes after the other taps, and takes the first of the names "New 1", "New 2" and so on that
  no tap has.

### Files
- The image and the saved plan replace any files of those names, whole or not at all. If they
  name the same file, the run is refused, and a file that was there is left alone.
- Standard output is for the report, so it's refused as the place for the image or the saved plan,
  unless it's a device such as a terminal or /dev/null. `suggest --save-plan` refuses even those.
- `sample` saves its plan before the image, so the plan is saved even if its pixels are then refused.
- `suggest` saves the image before the plan, so an image that can't be written leaves no plan. If it's
  the plan that can't be written, the image has been saved, and nothing is printed.
- `suggest --save-plan` keeps every name and number that the plan had, but not its file's layout.
