# Notes

## Open questions for the owner
- **When does regrowth start?** A plan names a decade for each cut, and not a year. So that the limits hold whichever year the crews pick, regrowth is counted from the end of that decade. With 10 years of regrowth, a stand that's cut in decade 1 is open in decades 1 and 2. Counting from the middle would give more timber, but two clearings could then merge on the ground.
- **What if the forest breaks a limit before anything is cut,** as after a fire, or where old forest is already scarce? The spec allows no exception, so the program names the breach and makes no plan. The council may prefer a plan that doesn't make the breach worse.
- **Must every available stand be cut?** It's read as "at most once". A stand is left standing if a limit or the steady flow calls for that, and there's no second rotation.

## Rules that must always hold
1. A protected stand is never cut.
2. No new road is built across a protected stand, however far that road is from the cut that needs it.
3. Touching stands that haven't regrown are one opening, and no opening is ever larger than the council's limit.
4. The old forest that the council requires stands in every decade, even if the timber goal is missed.
5. A stand is cut at most once, only when it's old enough, and only if a road reaches it.
6. The timber, open ground and old forest that are reported are those of the schedule that's reported.
