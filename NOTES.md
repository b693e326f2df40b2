# Notes

## Rules that must always hold
1. A protected stand is never cut.
2. No new road is built across a protected stand, however far that road is from the cut that needs it.
3. Touching stands that haven't regrown are one opening, and no opening is ever larger than the council's limit.
4. The old forest that the council requires stands in every decade, even if the timber goal is missed.
5. A stand is cut no more often than the council allows, once in a decade at most, and only if a road reaches it. It's old enough at every cut, whichever years of their decades the crews pick.
6. The timber, open ground, old forest and timber left that are reported are those of the schedule that's reported.
7. The road work lists each road in each decade that it's used, and builds a proposed road once, by its first use.
8. A forest gets no plan only if no schedule that makes its sold cuts could keep the limits, or if it would leave too little timber even with no other cuts. The breach that's named is true, and so is each reason for leaving a stand standing.
9. Every stand, protected or sold mark, neighbor and crossing in the files' own columns counts, for the stand that it names, or else the files are refused.
10. The last decade's timber left is at least what the council requires, even if the timber goal is missed.
11. Every plan cuts each sold stand in decade 1. That cut is never moved or dropped to steady the timber or to save road costs, and the reported figures count it once.
12. Every sale that's marked with a word for yes under a blank heading, or one containing "sold", counts, or the files are refused.
13. A steadier flow or a lower road bill never costs one of the council's limits, or a sold cut.

## Other rules
- A plan names a decade for each cut, and not a year. So that the limits hold whichever year the crews pick, regrowth is counted from the end of that decade. With 10 years of regrowth, a stand that's cut in decade 1 is open in decades 1 and 2.
- A forest that breaks a limit before anything is cut, as after a fire, gets no plan, and the breach is named. Only the council can change its limits.
- A stand regrows on its own growth table, from the end of its latest cut's decade. Cut in decade 1, it's 0 at the start of decade 2, and 70 at the start of decade 9. Every rule for a first cut holds for a later one.
- Too little timber left is named in a refusal only if the forest, with just its sold stands cut, breaks no other limit.
- Where stands are sold, the forest is judged with just those cut, in place of nothing cut. A refusal gives those figures, even if the forest would break the limit without the sales.
- The lists of neighbors and crossings are trusted to be complete. A stand may have no neighbors, and a proposed road may cross nothing, without the word "none".
- With no goal, each decade gets what it can without taking from a leaner one. That goes for the old forest, the openings and the timber left that the decades share, and also where a goal is out of reach. Richer decades aren't held down to the lean ones.
- Timber, harvest age and old forest go by a stand's age at the start of the decade. A stand isn't old forest in the decade of its cut, and can grow old again later.
- A stand that's younger than `regrowth_years` today is open ground. Protected stands count as open ground and as old forest like any other.
- Volume follows straight lines from bare ground through a growth table's points, and stays level after the last. A stand's timber is rounded once, to the nearest whole unit with a half going up, and a stand with none isn't cut, unless that cut is sold.
- Stands are cut whole. One that's larger than the opening limit is never cut, so the department has to divide it.
- The decade that's furthest from the goal is helped first. Going over is as much a miss as falling short, so a goal of under half a stand's timber cuts nothing that isn't sold. A decade that can't be helped doesn't hold the others back.
- A stand that no plan could cut, and a road that leads only to such stands, don't sway the search. That includes one that a limit would keep from being cut even if no other were, unless the limit is the timber left and some growth table falls with age. The stand still counts as open ground, old forest and timber left.
- Saving road work never takes a decade that met the goal outside the tolerance. Any other decade may move by the tolerance from what it would have had.
- A proposed road is done without if the search finds a cheaper plan that keeps the timber as the line above says, even one that builds other roads. If the bills are equal, the plan with fewer new roads is taken. So a road is built, however dear, where the goal or a higher steady flow needs it, and also where it makes the whole bill smaller.
- An existing road may be used even where it crosses a protected stand. A proposed road that crosses one is never built, even in part, and nothing on or beyond it is cut.
- A proposed road is built in the first decade that needs it. Roads take up no area, and don't separate openings.
- Only a stand that's never cut is left standing. Its reason takes the rest of the plan as it is, and tries adding one cut. In each decade the first limit in the way is counted: old forest, then the opening, then timber left. Where decades differ, their reasons are joined in that order.
- The limits cover the plan's own decades, and nothing is held back for the time after them, apart from the old forest and the timber left.
- Names have to match exactly, apart from spaces around them. An unknown name or setting is refused. A stand's name can't be blank, have a semicolon, or begin or end with a line break, since `crosses` would lose it or take it for another stand's.
- Extra CSV columns are ignored, but two kinds of cell are refused, since each may be a second neighbor or crossing. One is a filled cell that has no heading, to the right of `neighbor` or `crosses`. The other names a stand under a heading like theirs, such as `neighbor2` or `also crosses`.
- A yes under a blank heading, or another with "sold" in it, is refused even if `sold` marks that stand too. A heading of nothing but spaces is blank.
- No two columns of a file may have the same heading, even if they're extra ones.
- A file in the folder can't be a link to one outside it.
- A quoted cell may run over several lines. It's refused if it has the commas to be the end of one row and the start of another, since two stray quotation marks would otherwise hide rows.
- In CSV output, a name that a spreadsheet would run as a formula gets a `'` before it.
