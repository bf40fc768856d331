# Notes

## Open questions
- Should rule 11 cover a command line that isn't understood? With `--help >> fair.json`, or a wrong
  option and `2>> fair.json`, the text is still appended. No plan has been named at that point, and the
  limits in package.stet only let the program look at the files of a command line that it accepts.
  Covering it would take wider limits, so for now it isn't covered.

## Rules that must always hold
1. Every pixel inside the boundary belongs to exactly one catchment, so the catchments add up to
   the whole site.
2. Each pixel gets the tap that a plain pixel-by-pixel jump flood gives it, ties included.
3. Every camper is counted once, at a tap that serves their camping area.
4. The report always says how far a sample of pixels differed from an exhaustive search, and never
   hides a miss in that sample.
5. A pixel that's too far from water is never shaded or counted as near.
6. A plan that can't be mapped is refused with the reason, and a plan is never overwritten by its
   own map.
7. No report comes from pixels wider than a tenth of the limit.
8. No tap's number overlaps another number or a dot.
9. Every new tap that `suggest` adds is on a pixel of the site and gains a dry pixel, and it adds
   fewer than `--taps` only if no pixel is left dry.
10. `map` on the plan that `suggest` saved, with the same options, prints exactly the report that
    `suggest` printed.
11. Neither `map` nor `suggest` changes the plan file that it's given by name.
12. The table of new taps, the saved plan and the map all have each new tap in the same place.
13. The taps that the plan already had stay exactly where they were.
14. A report never stays silent about two edges of an outline that cross.
15. No new tap is more than a millimeter outside the boundary.

## Other rules
- Distances run between the centers of pixels, in a straight line that may leave the site. The
  report says how much the pixel size can change one, and rounds them up to a centimeter.
- Positions are rounded to a millimeter, and must be within 100,000 km of the origin. A pixel is a
  whole number of millimeters, so the longer side may have fewer pixels than `--size`.
- A pixel is inside an outline if its center is, by the even-odd rule. A center on a west or north
  edge is inside, and one on an east or south edge isn't.
- A tap may be outside the boundary. It still serves the site, and the map grows to hold it.
- A tie for a pixel goes to the tap that's farther north, and then to the one farther west, so that
  the order of the plan's taps doesn't move a catchment.
- A vector lane may hold a row's run of pixels, so long as the assignments match the plain flood.
- Campers are spread evenly over their area, and use the tap that serves their pixel.
- If several taps are on one pixel, the first in the plan gets the catchment, and the report says so.
- Camping areas may overlap, and their campers add up. If one crosses the boundary, all of its
  campers are on the part that's inside.
- An area that's under half mapped is found before any rounding, and its two figures are then rounded
  to the nearest, halves up. Its line comes in the plan's order, after any about taps that share a
  pixel and before the verdict. A line break or other control character in a name prints as U+FFFD.
- The lines about outlines that cross themselves come straight after the table's blank line: the
  boundary's, and then the camping areas' in the plan's order, even those with no campers. Next come
  those about taps that are far from the site, in the plan's order, even for taps that share a pixel.
- A plan is refused if it has no tap or an unknown field, if its boundary holds no pixel, or if an
  area with campers covers no pixel of the site. No image is written then.
- Of several reasons to refuse a plan, degrees is given first, then pixels that are too coarse, and
  then a boundary or a camping area that covers no pixel.
- A refusal for coarse pixels names the tap that's farthest outside the boundary's bounding
  rectangle, in a straight line, and the earlier on a tie. A tap on its edge isn't outside.
- `sample --save-plan` saves the plan even if its pixels are then refused, since the plan is sound.
- A tap's campers are added up over all the camping areas before they're rounded. Campers and square
  meters are then shared out by largest remainder, so that each column adds up.
- The site's campers and square meters that are too far are rounded to the nearest, and shared out
  in the same way. So a tap's can be 0 where a few of its pixels are too far. They're shared out
  first, so a tap that serves almost nothing within the limit can gain one in its other columns,
  at another tap's expense. The percentage of ground that's too far is rounded up, so some
  ground can be too far "with 0 of the campers".
- A miss is a pixel that has a strictly nearer tap. The sample is spread over the site, is the same
  on every run, and can't be turned off.
- Tap numbers are left off the map if the average catchment is too small to hold one.
- When a number is placed, it counts as a rectangle that includes its white edge, and a dot as the
  square around its white ring. The one exception is that a very small dot may hide a pixel's width of
  its own number's edge. Of several taps on one pixel, only the first is numbered.
- The image and the saved plan replace any files of those names, whole or not at all. If they
  name the same file, the run is refused, and a file that was there is left alone.
- Standard output is for the report, so it's refused as the place for the image or the saved plan.
- The spots for a new tap are the site's pixels whose column and row, counted from 0 at the grid's
  north-west corner, are both multiples of the number of whole pixels in a tenth of the limit.
- A new tap's campers gained are each camping area's campers, times the share of that area's pixels in
  the site that it gains, added together and then rounded once, to the nearest, halves up. With several
  areas, a sum within a hundredth of a half may go either way. The taps' gains needn't add up to the
  change in the report's campers too far. A new tap's area gained is rounded in the same way.
- A new tap's position starts as the center of the pixel that was chosen, with half a millimeter rounded
  west and north. That's rounded to whole meters in the plan's coordinates, with half a meter going west
  and north. Its gains, and the next choice, are counted from the pixel that holds the rounded position.
- That point has to keep rule 9, and be inside the boundary, by the even-odd rule, or exactly on its line.
  If it doesn't, the tap takes whichever of the eight whole-meter points around it does and is nearest to
  the center, with ties going north and then west. If none does, it stands at the center.
- The table of new taps writes a whole number of meters with no decimal point, no commas and never as
  -0, and any other number with three decimals.
- A new tap goes after the other taps, and takes the first of the names "New 1", "New 2" and so on that
  no tap has.
- Only a new tap's dot has the new color, and not its number. If no tap was added, the image is just
  the one that `map` writes.
- `suggest` refuses whatever `map` refuses, in the same way, and writes nothing then. It saves the
  image before the plan, so an image that can't be written leaves no plan. If it's the plan that can't
  be written, the image has been saved, and nothing is printed.
- `suggest --save-plan` keeps every name and number that the plan had, but not its file's layout. It
  refuses standard output even if that's a terminal or /dev/null.
- A plan that can't be mapped is refused for that reason, even if standard output is the plan too.
