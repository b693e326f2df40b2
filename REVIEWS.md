# Reviews

## 2027-01-09, at a81fe44

Two bugs, both in the search. No run broke a council limit, moved a sold cut, misreported a figure or panicked.

### What was tried
- 5,600 random forests, checked against a separate model of the rules. They mixed sold stands, later cuts, timber left, falling growth tables, 1 to 100 decades and tolerances of 0 to 100%. Most of the 2,000 tiny ones were also compared with every schedule.
- The example with sold stands, including on proposed roads, and with many goals, cut limits and amounts of timber left. Grids of up to 100,000 stands, with short and long roads.
- Odd files: words and headings for `sold`, byte order marks, line endings, ditto marks, odd names and numbers, repeated keys and rows, and files that are empty, cut short or linked. Odd arguments, and a full disk.

### Bug 1: with `min_timber_left`, a decade goes without so that another can have extra
**Input.** The example, with `"min_timber_left": 500000` added to council.json, and the default options.

**Right answer.** About 4,900 or more in every decade. NOTES.md says that the decade furthest from the goal is helped first, and that with no goal none takes from a leaner one. Cutting A6, C5, D6, A1, D7, A5, B5, A3, B1 and B2, in decades 1 to 10, keeps every limit, gives 4,902 to 5,575 a decade, and leaves 500,643. The program finds that plan itself if the goal is lowered to 5,000.

**What it did.** Decade 8 gets nothing, and decade 1 gets about twice as much as any other: 12402, 6720, 6197, 6129, 6132, 5656, 5778, **0**, 6042, 5302.

It isn't one unlucky seed. On seeds 1 to 10 the leanest decade is 0 twice, and never above 3,686. At 100,000 rounds it's still 3,686 on two seeds of three. It also happens with no goal, and with looser limits. Here is the leanest decade on seeds 1 to 5:

| `min_timber_left` | Sold | With the goal of 30,000 | With no goal | With a lower goal |
|-|-|-|-|-|
| 500,000 | none | 0 to 3,686 | 0 to 3,686 | 4,902, at 5,000 |
| 480,000 | none | 6,132 to 6,468 | 6,132 to 6,294 | 6,878 to 7,235, at 8,000 |
| 450,000 | D3, D8 | 9,603 to 10,397 | 9,603 to 10,127 | 11,034 to 11,153, at 12,000 |

So a council that asks for the highest steady flow is shown one that's well below it, and far from steady. With no goal at 480,000, seed 1 runs from 6,132 to 19,447. A grid of 625 stands didn't show this.

### Bug 2: a long road that's listed in sections takes minutes
**Input.** 5,000 stands, for i from 0: `S{i}`, area 10 + i % 13, age 20 + i * 37 % 230, the example's fir table, on road `R{i / 10}`, each touching the one before. 500 existing roads with an `open_cost` of 500, where `R{k}` joins `R{k-1}`. The example's council, with no goal and no old forest required. The default options.

**Right answer.** README.md says that 5,000 stands take 5 to 30 seconds, and none of its exceptions applies. The same forest takes 5 seconds if every fifth road joins the highway.

**What it did.** It took 83 seconds. A grid of 4,900 stands along such a road, with the last fifth proposed, took 3 minutes, and 49 seconds along five roads of 100 sections. Those two plans were audited, and were sound.

### Gaps for the owner to decide
Each is named in README.md or NOTES.md, and could hurt a user.
- **A misspelled `sold` heading loses every sale.** With `sold?`, `is_sold`, a blank heading, or `sold` and a no-break space, the column is ignored and the command exits with 0. With D3 marked under `sold?`, the example cuts it in decade 10. The only sign is the missing `Sold stands` line, which CSV output never has.
- **One sale can leave the department with no plan.** Selling just F5 in the example is refused, since decade 1 then has 140.70 of old forest and 150 is required. The buyer will come anyway. This is the open question in NOTES.md.
- **Missing neighbors go unnoticed.** The example's neighbors.csv is accepted with half of its rows cut off, or with just its heading. So are more neighbors under a heading such as `also touches`, which is ignored. The opening limit isn't kept for the pairs that were lost.
- **A falling growth table can get a needless refusal.** Take one stand of area 10 and age 60, a table of 400 at 60 and 100 at 150, 10 decades, a harvest age of 40 and `min_timber_left` of 3,000. It's refused with "even if nothing is cut, the timber left is 1000". A cut in decade 4 would leave 4,000.
- **The road bill can be far above the best.** In the example, sell E8, set the goal to 22,000, and make Cedar Flat an existing road. Seeds 1 to 3 spend 180,000, 137,000 and 142,000. With Cedar Flat still proposed, seed 1 finds a schedule that would cost 111,000 there.

## 2027-01-09, second review, at a5f317b

The code is the same as in the review above, so its two bugs stand. There are two more, also in the search. No run panicked.

### What was tried
- Changing one setting and comparing the plans: 240 random councils, on the example and on grids of 36 to 900 stands, with no goal and then with goals near their flow. They had 5 to 50 decades, young and old stands, later cuts, and up to 95% of today's old forest required. The example with goals from 2,000 to 38,000, tolerances up to 100%, and thousands of sliver stands.
- Road bills, against the same forest with its proposed roads taken away. Roads that cost 0, 1 or 10^12, and a spur for each stand.
- Times for 4,900 stands: 100 decades, 100 cuts, a growth table or a spur for each stand, one stand that touches all the others, long lists of crossings, and over a third of the stands sold. All were within what README.md says. 100,000 stands over 100 decades, at 10 rounds, took about 260 MB.
- Road names that look like a missing value (`NA`, `null`, `#N/A`), numbers in other notations, other encodings and separators, a file's content twice, and a row of totals. Each was read rightly or refused.

### Bug 1: where old forest is the tight limit, the middle decades go without
This is like the first review's bug 1, but it needs no `min_timber_left`, and it shows in large forests too.

**Input.** 100 stands, for i from 0: `S{i}`, area 5 + i % 21, age 300, the example's fir table, no neighbors, all on one existing road that costs nothing. The example's council, with 20 decades, no goal, and a `min_old_forest_area` of 1,314, which is 90% of the forest. The default options.

**Right answer.** At least 6,300 in every decade. NOTES.md says that with no goal, no decade takes from a leaner one. Cut one stand a decade, with areas of 7, 8, 9 and 10 in turn. That gives 6,300 to 9,000, and always leaves 1,324 or more of old forest. With a goal of 8,100, the program itself gives every decade 6,300 or more, on seeds 1 to 10.

**What it did.** Decade 12 gets nothing, and decade 1 gets 20,700: 20700, 14400, 11700, 9900, 4500, 5400, 4500, 8100, 4500, 9900, 8100, **0**, 5400, 8100, 9900, 6300, 15300, 11700, 13500, 16200.

On seeds 1 to 10, the leanest decade is 0 eight times, and 4,500 twice. At 100,000 rounds, seeds 1 to 3 give 4,500, 4,500 and 0. A goal that's out of reach does little better. Here is the leanest decade on seeds 1 to 10, with the same ages, road and council:

| Stands | Old forest required | With no goal | With a high goal | With a lower goal |
|-|-|-|-|-|
| 100, as above | 1,314 | 0 to 4,500 | 0 to 5,400, at 30,000 | 6,300, at 8,100 |
| 1,000, as above | 14,200 | 28,800 to 37,800 | 35,100 to 37,800, at 100,000 | 41,400, at 41,400 |
| 1,000, each of area 10 | 9,200 | 36,000 | 36,000, at 90,000 | 45,000, at 45,000 |

In the last row, any five stands a decade give 45,000. A grid of 1,600 old stands, with neighbors, roads and 95% required, ran from 52,940 to 114,500 with no goal, though it can give 64,180 in every decade. It also happens with later cuts. It didn't show on the example, and was slight in plans of 10 or 15 decades, which end before a cut stand is old again.

### Bug 2: a stand that no plan can cut makes the road bill four times as high
**Input.** 400 stands, for i from 0: `S{i}`, area 10 + i % 13, age 70 + i * 37 % 180, the example's fir table, no neighbors, on road `R{i / 20}`. Those 20 roads exist, join the highway, and have an `open_cost` of 1,000. One more fir stand, `Z`, has area 10 and age 500, and isn't marked as protected. It's alone on a proposed road, `Bridge`, which costs 10,000,000 to build and 1,000 to open. The example's council, with a goal of 120,000, an `old_forest_age` of 400 and a `min_old_forest_area` of 10. The default options.

**Right answer.** A bill of 10,000, for one road a decade. Z is the only old forest, so no plan can cut it. NOTES.md says that such a stand, and a road that leads only to it, don't sway the search. With Z marked as protected, seeds 1 to 5 all meet the goal for 10,000.

**What it did.** It left Z as "needed as old forest", built nothing, and spent 44,000 on opening the other roads. Seeds 1 to 5 spend 39,000 to 44,000, and 100,000 rounds spend 40,000. With a bridge of 2,000,000, they spend 13,000 to 16,000.

### Gaps for the owner to decide
- **Listing one dear road can multiply the bill, though it's never built.** README.md says only that grouping "can be weaker". In bug 2's forest with no old forest required, Z may be cut but isn't, and seeds 1 to 5 spend 38,000 to 44,000 where 10,000 would do. In a grid of 400 stands, a bridge priced at 1,000,000,000, as someone might do to rule it out, raised the bill from 113,506 to 765,690.
- **A wide tolerance is spent on saving roads.** The example with a tolerance of 25% gives as little as 23,355 for its goal of 30,000. At 100%, which is allowed, it cuts nothing at all, with or without a goal. NOTES.md permits this, but a council may not expect it.
