# Reviews

## 2027-01-07, after "Put new taps at whole meters"
No bug was found.

### What was tried
- 3,200 small random plans against a separate model in Python, with crossed outlines, overhanging
  areas, taps on corners, and negative or distant origins. The refusals, new taps, gains, saved plans,
  new dots and counts all agreed. About 1,100 new taps took a neighboring meter or stayed at a center.
- About 2,100 extreme plans, from 1 m to 200,000 km across, with up to 6,000 taps and `--size` from 1
  to 16,384. None panicked, `map` repeated each saved plan's report, and no grid changed size. Three
  were stopped after a minute on a busy machine, all with a limit of under 20 pixels.
- `suggest` on twenty samples at three limits. All 16,337 new taps were at whole meters, none was
  within 3 m of another tap, and no ground was left too far.
- Plans that are cut short, repeat a field, or have odd numbers or names; outputs that reach the plan
  by a link; a full disk; six runs saving to one file; and `suggest` piped into itself.

### For the owner to decide
README.md or NOTES.md allows each of these, but each could hurt a user. The worst is first.
1. **Should a boundary that crosses itself get a warning?** With two corners swapped,
   `[[0,0],[180,0],[0,200],[180,200]]`, and taps at `[90,30]` and `[90,170]`, half of the field is left
   out. `map` says "No ground is more than 100 m from a tap" and `suggest` "No new tap is needed",
   though the rectangle has 869 m² too far. Only the picture and the total area show the slip. In a
   camping area, the same slip took the campers too far from 607 to 446, with no warning either.
2. **Should `map` protect its plan from the report, as `suggest` does?**
   `tapmap map fair.json -o fair.png >> fair.json` exits with 0, and leaves a plan that no longer
   reads. Neither command can protect a plan that's piped in:
   `cat fair.json | tapmap map /dev/stdin -o fair.json` replaces it with the picture.
3. **May a new tap stand outside the boundary line?** 49 of those 16,337 did, by up to 0.63 m, so a
   crew could be sent to the far side of a fence. The table doesn't mark them.
4. **Should `suggest` stop when a tap gains almost nothing?** README.md's plan gets ten new taps, of
   which the last three gain 16, 1 and 0 m², and no campers. On the sample at `--limit 50`, 55 of the
   627 gain no campers and under 10 m².
5. **Do plans list each pitch as a camping area?** README.md only says that areas which overlap are
   slow. But on a 2 km square with 30 taps and 19,600 separate pitches, `suggest` took 4 s, then 21 s at
   `--limit 25`, and 66 s with `--size 16384` as well. `map` took under 0.1 s.
