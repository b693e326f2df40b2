# Notes

## Rules that must always hold
1. A protected stand is never cut, and no new road is built across one, however far that road is from the cut that needs it.
2. Touching stands that haven't regrown are one opening, and no opening is ever larger than the council's limit.
3. Every plan keeps the required old forest in every decade, leaves the required timber after the last, and cuts each sold stand in decade 1. Neither these nor any other limit is given up for the timber goal, a steadier flow or a lower road bill.
4. A stand is cut no more often than the council allows, once in a decade at most, and only if a road reaches it. It's old enough at every cut, whichever years of their decades the crews pick.
5. The timber, open ground, old forest and timber left that are reported are those of the schedule that's reported. Each cut counts once, sold or not.
6. The road work lists each road in each decade that it's used, and builds a proposed road once, in the first of them.
7. A forest gets no plan only if no schedule that makes its sold cuts could keep the limits, or if it would leave too little timber even with no other cuts. The breach that's named is true, and so is each reason for leaving a stand standing.
8. Every stand, protected or sold mark, neighbor and crossing in the files' own columns counts, for the stand that it names, or else the files are refused. So does every sale that's marked with a word for yes under a blank heading, or one containing "sold".

## Other rules

### Ages and timber
- Timber, harvest age and old forest go by a stand's age at the start of the decade. A stand isn't old forest in the decade of its cut, and can grow old again later.
- A stand is open ground in any decade in which it may be younger than `regrowth_years`, even if the plan didn't cut it. With 10 years of regrowth, one that's cut in decade 1 is open in decades 1 and 2. Protected stands count as open ground and as old forest like any other.
- Volume follows straight lines from bare ground through a growth table's points, and stays level after the last. A stand's timber is rounded once, to the nearest whole unit with a half going up, and a stand with none isn't cut, unless that cut is sold.
- Stands are cut whole. One that's larger than the opening limit is never cut, so the department has to divide it.
- A sold cut counts toward `max_cuts_per_stand`, and other stands may be cut in decade 1 beside it.
- The limits cover the plan's own decades, and nothing is held back for the time after them, apart from the old forest and the timber left.

### The flow of timber
- The decade that's furthest from the goal is helped first. Going over is as much a miss as falling short, so a goal of under half a stand's timber cuts nothing that isn't sold. A decade that can't be helped doesn't hold the others back.
- With no goal, or one that's out of reach, each decade gets what it can without taking from a leaner one. That goes for the old forest, the openings and the timber left that the decades share. Richer decades aren't held down to the lean ones.
- A stand that no plan could cut, and a road that leads only to such stands, don't sway the search. That includes one that a limit would keep from being cut even if no other were, unless the limit is the timber left and some growth table falls with age. The stand still counts as open ground, old forest and timber left.

### Roads
- Saving road work never takes a decade that met the goal outside the tolerance. Any other decade may move by the tolerance from what it would have had. So a wide tolerance may be spent on roads, and at 100% a plan may cut nothing.
- Within that, a proposed road is done without if the search finds a cheaper plan, even one that builds other roads, and is built where it makes the whole bill smaller. If the bills are equal, the plan with fewer new roads is taken.
- The time for doing without new roads is shared among them, dearest first, so with dozens of them or few rounds, some aren't tried. Grouping can be weaker where the plan needs one road that costs far more to open than the others.
- An existing road may be used even where it crosses a protected stand. A proposed road that crosses one is never built, even in part, and nothing on or beyond it is cut.
- Roads take up no area, and don't separate openings.

### Reports and refusals
- Each cut has its own row in the harvests, and only a stand that's never cut is left standing. Its reason takes the rest of the plan as it is, and tries adding one cut. In each decade the first limit in the way is counted: old forest, then the opening, then timber left. Where decades differ, their reasons are joined in that order.
- A refusal gives the figures with the sold stands cut, even if the forest would break the limit without the sales. It names too little timber left only if no other limit is broken.
- In CSV output, a name that a spreadsheet would run as a formula gets a `'` before it.

### The files
- Names have to match exactly, apart from spaces around them. An unknown name or setting is refused. A stand's name can't be blank, have a semicolon, or begin or end with a line break, since `crosses` would lose it or take it for another stand's.
- Headings may have any capitals, and one of nothing but spaces is blank. No two columns of a file may have the same heading, even if they're extra ones.
- A stand may have no neighbors, and a proposed road may cross nothing, without the word "none".
- The words for yes are `yes`, `y`, `true`, `t`, `on` and `1`, with any capitals. One under a blank heading of stands.csv, or another with "sold" in it, is refused even if `sold` marks that stand too, so a column of row numbers needs a heading. The message names the heading and the line.
- Other extra columns are ignored, but two kinds of cell are refused, since each may be a second neighbor or crossing. One is a filled cell that has no heading, to the right of `neighbor` or `crosses`. The other names a stand under a heading like theirs, such as `neighbor2` or `also crosses`.
- A quoted cell may run over several lines. It's refused if it has the commas to be the end of one row and the start of another, since two stray quotation marks would otherwise hide rows.
- A file in the folder can't be a link to one outside it.
