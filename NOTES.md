# Notes

## Open questions
- The spec doesn't say how far is too far. The default is 100 m, and `--limit` changes it.
- It doesn't say who wins a tie. The tap that's farther north does, and then the one farther west,
  so that the order of the plan's taps doesn't move a catchment.

## Rules that must always hold
1. Every pixel inside the boundary belongs to exactly one catchment, so the catchments add up to
   the whole site.
2. Each pixel gets the tap that a plain pixel-by-pixel jump flood gives it, ties included.
3. Every camper is counted once, at a tap that serves their camping area.
4. The report always says how far a sample of pixels differed from an exhaustive search, and never
   hides a miss in that sample.
5. Ground that's too far from water is never shown or counted as near.
6. A plan that can't be mapped is refused with the reason, and a plan is never overwritten by its
   own map.
