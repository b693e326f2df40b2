# Reviews

## 2027-01-09, at a81fe44

Two bugs, both in the search. No run broke a council limit, moved a sold cut, misreported a figure or panicked.

### What was tried
- 5,600 random forests, checked against a separate model of the rules. They mixed sold stands, later cuts, timber left, falling growth tables, 1 to 100 decades and tolerances of 0 to 100%. Most of the 2,000 tiny ones were also compared with every schedule.
- The example with sold stands, including on proposed roads, and with many goals, cut limits and amounts of timber left. Grids of up to 100,000 stands, with short and long roads.
- Odd files: words and headings for `sold`, byte order marks, line endings, ditto marks, odd names and numbers, repeated keys and rows, and files that are empty, cut short or linked. Odd arguments, and a full disk.

### Bug 1: with `min_timber_left`, a decade goes without so that another can have extra
**Input.** The example, with `"min_timber_left": 500000` added to council.json, and the default options.

**Right answer.** About 4,900 or more in every decade. NOTES.md says that the decade furthest from the goal is helped first, and that with no goal none takes from a leaner one. Cutting A6, C5, D6, A1, D7, A5, B5, A3, B1 and B2, in decades 1 to 10, keeps every limit, gives 4,902 to 5,575 a decade, and leaves 500,643. The program finds that plan itself if the goal is lowered to 5,000.

**What it did.** Decade 8 gets nothing, and decade 1 gets about twice as much as any other: 12402, 6720, 6197, 6129, 6132, 5656, 5778, **0**, 6042, 5302.

It isn't one unlucky seed. On seeds 1 to 10 the leanest decade is 0 twice, and never above 3,686. At 100,000 rounds it's still 3,686 on two seeds of three. It also happens with no goal, and with looser limits. Here is the leanest decade on seeds 1 to 5:

| `min_timber_left` | Sold | With the goal of 30,000 | With no goal | With a lower goal |
|-|-|-|-|-|
| 500,000 | none | 0 to 3,686 | 0 to 3,686 | 4,902, at 5,000 |
| 480,000 | none | 6,132 to 6,468 | 6,132 to 6,294 | 6,878 to 7,235, at 8,000 |
| 450,000 | D3, D8 | 9,603 to 10,397 | 9,603 to 10,127 | 11,034 to 11,153, at 12,000 |

So a council that asks for the highest steady flow is shown one that's well below it, and far from steady. With no goal at 480,000, seed 1 runs from 6,132 to 19,447. A grid of 625 stands didn't show this.

### Bug 2: a long road that's listed in sections takes minutes
**Input.** 5,000 stands, for i from 0: `S{i}`, area 10 + i % 13, age 20 + i * 37 % 230, the example's fir table, on road `R{i / 10}`, each touching the one before. 500 existing roads with an `open_cost` of 500, where `R{k}` joins `R{k-1}`. The example's council, with no goal and no old forest required. The default options.

**Right answer.** README.md says that 5,000 stands take 5 to 30 seconds, and none of its exceptions applies. The same forest takes 5 seconds if every fifth road joins the highway.

**What it did.** It took 83 seconds. A grid of 4,900 stands along such a road, with the last fifth proposed, took 3 minutes, and 49 seconds along five roads of 100 sections. Those two plans were audited, and were sound.

### Gaps for the owner to decide
Each is named in README.md or NOTES.md, and could hurt a user.
- **A misspelled `sold` heading loses every sale.** With `sold?`, `is_sold`, a blank heading, or `sold` and a no-break space, the column is ignored and the command exits with 0. With D3 marked under `sold?`, the example cuts it in decade 10. The only sign is the missing `Sold stands` line, which CSV output never has.
- **One sale can leave the department with no plan.** Selling just F5 in the example is refused, since decade 1 then has 140.70 of old forest and 150 is required. The buyer will come anyway. This is the open question in NOTES.md.
- **Missing neighbors go unnoticed.** The example's neighbors.csv is accepted with half of its rows cut off, or with just its heading. So are more neighbors under a heading such as `also touches`, which is ignored. The opening limit isn't kept for the pairs that were lost.
- **A falling growth table can get a needless refusal.** Take one stand of area 10 and age 60, a table of 400 at 60 and 100 at 150, 10 decades, a harvest age of 40 and `min_timber_left` of 3,000. It's refused with "even if nothing is cut, the timber left is 1000". A cut in decade 4 would leave 4,000.
- **The road bill can be far above the best.** In the example, sell E8, set the goal to 22,000, and make Cedar Flat an existing road. Seeds 1 to 3 spend 180,000, 137,000 and 142,000. With Cedar Flat still proposed, seed 1 finds a schedule that would cost 111,000 there.
