# Reviews
The owner has answered the eleven questions below. Questions 1, 2, 3 and 10, and the mistyped tap in 9,
led to changes. The rest were settled as built, including the piped plan in 2.

## 2027-01-07, after "Put new taps at whole meters"
No bug was found.

### What was tried
- 3,200 small random plans against a separate model in Python, with crossed outlines, overhanging
  areas, taps on corners, and negative or distant origins. The refusals, new taps, gains, saved plans,
  new dots and counts all agreed. About 1,100 new taps took a neighboring meter or stayed at a center.
- About 2,100 extreme plans, from 1 m to 200,000 km across, with up to 6,000 taps and `--size` from 1
  to 16,384. None panicked, `map` repeated each saved plan's report, and no grid changed size. Three
  were stopped after a minute on a busy machine, all with a limit of under 20 pixels.
- `suggest` on twenty samples at three limits. All 16,337 new taps were at whole meters, none was
  within 3 m of another tap, and no ground was left too far.
- Plans that are cut short, repeat a field, or have odd numbers or names; outputs that reach the plan
  by a link; a full disk; six runs saving to one file; and `suggest` piped into itself.

### For the owner to decide
README.md or NOTES.md allows each of these, but each could hurt a user. The worst is first.
1. **Should a boundary that crosses itself get a warning?** With two corners swapped,
   `[[0,0],[180,0],[0,200],[180,200]]`, and taps at `[90,30]` and `[90,170]`, half of the field is left
   out. `map` says "No ground is more than 100 m from a tap" and `suggest` "No new tap is needed",
   though the rectangle has 869 m² too far. Only the picture and the total area show the slip. In a
   camping area, the same slip took the campers too far from 607 to 446, with no warning either.
2. **Should `map` protect its plan from the report, as `suggest` does?**
   `tapmap map fair.json -o fair.png >> fair.json` exits with 0, and leaves a plan that no longer
   reads. Neither command can protect a plan that's piped in:
   `cat fair.json | tapmap map /dev/stdin -o fair.json` replaces it with the picture.
3. **May a new tap stand outside the boundary line?** 49 of those 16,337 did, by up to 0.63 m, so a
   crew could be sent to the far side of a fence. The table doesn't mark them.
4. **Should `suggest` stop when a tap gains almost nothing?** README.md's plan gets ten new taps, of
   which the last three gain 16, 1 and 0 m², and no campers. On the sample at `--limit 50`, 55 of the
   627 gain no campers and under 10 m².
5. **Do plans list each pitch as a camping area?** README.md only says that areas which overlap are
   slow. But on a 2 km square with 30 taps and 19,600 separate pitches, `suggest` took 4 s, then 21 s at
   `--limit 25`, and 66 s with `--size 16384` as well. `map` took under 0.1 s.

## 2027-01-07, a second look: the picture, full-size plans and the gaps that the notes name
No bug was found.

### What was tried
- 786 random plans at `--size` from 636 to 6,809, against a separate pixel-by-pixel model in C. They had
  taps in banks, rows, rings, lattices and clumps, and boundaries with holes or 3,000 corners. Every
  pixel of the map agreed, leaving aside the numbers and the legend, which were only looked at in a few.
  So did each tap's row, and the misses over the whole site. 37 plans had misses, the worst by 8.17 m.
- 4,222 new taps on 295 such plans, against a search of every spot. All places and gains agreed.
- `suggest` on 400 samples at two limits. A miss of the flood never left any ground counted as too far.
- Four runs without AVX-512, under valgrind, and one on a single core. The output was the same.
- Runs killed partway, which left the old image or the new one and no stray file. Also closed streams,
  named pipes, odd paths and options, a byte order mark, and names with emoji or control characters.
- Times on an idle machine. `map` took under 0.5 s with 500,000 corners, and 6 s and 2 GB with 100,000
  taps at `--size 16384`. With a limit of under 20 pixels at that size, `suggest` took 23 to 66 s, which
  is about what README.md says.

### For the owner to decide
The five questions above are still open. SPEC.md, README.md or NOTES.md allows each of these too, but
each could hurt a user. The worst is first.

6. **Should a camping area that's nearly half off the site get a warning?** Take the boundary
   `[[0,0],[140,0],[140,140],[0,140]]`, a tap at `[70,70]`, and 1,000 campers on
   `[[0,0],[270,0],[270,140],[0,140]]`. 48% of the area is left out, and the report says only "No ground
   is more than 100 m from a tap". With the boundary drawn around the whole area, 403 campers are too
   far. The picture cuts the area off at the boundary, so it doesn't show the slip either.
7. **Should the report say when the way to a tap leaves the site?** Take a site around a creek,
   `[[0,0],[400,0],[400,80],[0,80],[0,50],[380,50],[380,30],[0,30]]`, with taps at `[50,15]`, `[200,15]`
   and `[350,15]`. `map` says "No ground is more than 100 m from a tap" and `suggest` "No new tap is
   needed", but campers on `[[0,50],[100,50],[100,80],[0,80]]` have a walk of over 300 m.
8. **Should a narrow lane that's too far show on the map?** Take
   `[[0,0],[140,0],[140,69],[2000,69],[2000,72],[140,72],[140,140],[0,140]]`, with a tap at `[70,70]`.
   The report says that 21.8% of the ground is too far, but the boundary's line covers all of it, so the
   site has no orange or red. With 69.6 and 70.4 for 69 and 72, the lane holds no pixel, and the report
   says "No ground is more than 100 m from a tap". At `--size 4000` it says 8.6%.
9. **Should a mistyped tap or a repeated area be pointed out?** In README.md's plan, 2600 for Stage's 260
   puts it 2.2 km off the site, and the table's only sign is a row of zeros. Listing "Oak" twice doubles
   the campers to 2,400, and nothing is said.
10. **Should campers gained be rounded once, and not for each area?** On a 400 m square with a tap at
    `[100,100]`, put one camper on each of 20 strips, 3 m by 400 m, at east 300, 304 and so on. All 20
    are too far, but each of the 17 new taps is said to gain none, so none was placed for their sake.
11. **Is `suggest` quick enough on long, narrow shapes?** This adds to question 5. On a 2 km square with
    one tap and 200 camping strips, 7 m wide and running north, it took 17 s, and 91 s at `--size 16384`.
    A boundary like a comb with 200 teeth took 4 s, and was stopped after 100 s at that size. Sixty such
    strips on a 600 m square took 1 s.
