# harvest

Schedules forest stands for harvest over many decades, within the limits that a council sets. It keeps the flow of timber steady, waits for cut neighbors to regrow, groups work that needs the same road, and avoids new roads that the timber doesn't need. It can cut a regrown stand again, leave timber standing at the end, and plan around stands that are already sold. It reports each decade's timber, open ground, old forest and timber left, then every cut and road job, and why each other stand is left standing.

    stet build -o tmp/harvest
    tmp/harvest example                          # the whole report
    tmp/harvest example --csv harvests           # one table: decades, harvests, roads or standing
    tmp/harvest example --seed 2 --rounds 50000  # another plan, from a longer search

The same files and options give the same plan. The command exits with 0 for a plan, even one that misses the timber goal, 1 if the forest breaks a limit with nothing cut but its sold stands, 2 for bad input, and 3 if output was lost.

At the default of 10,000 rounds, the example takes a few seconds, 5,000 stands take 5 to 30 seconds, and 100,000 up to about half an hour. Later cuts can take up to twice as long, and so can roads that are listed in hundreds of sections. If one opening may hold a thousand stands, it can take twenty times as long.

## The forest's folder

It has five files, like those in [example/](example). Use any units of area, volume and money, as long as they're the same throughout. Areas and growth volumes may have two decimal places, and all other numbers are whole.

| In council.json | Meaning |
|-|-|
| `decades` | How many decades to plan, up to 100 |
| `max_opening_area` | The most that touching stands may add up to while they haven't regrown |
| `regrowth_years` | The age at which a stand has regrown. After a cut, it's counted from the end of that decade |
| `old_forest_age` | The age at which a stand is old forest |
| `min_old_forest_area` | The old forest that has to stand in every decade |
| `min_harvest_age` | The youngest that a stand may be cut |
| `timber_goal` | Optional: the volume wanted in each decade. Without it, the plan seeks the highest steady flow |
| `timber_tolerance_percent` | Optional, and 2 by default: how close to the goal counts as meeting it, and how far a decade's timber may move to save road work |
| `max_cuts_per_stand` | Optional, from 1 to 100, and 1 by default: how many times a stand may be cut, once in a decade at most |
| `min_timber_left` | Optional, and 0 by default: the timber left that the last decade has to have |

| File | Columns |
|-|-|
| stands.csv | `stand`, `area`, `age` today, `growth_table`, `road` (blank if none reaches it), `protected` (yes or no), and optionally `sold` (yes or no, and blank means no) |
| neighbors.csv | `stand` and `neighbor`, for each pair that touch. One direction is enough |
| growth.csv | `growth_table`, `age`, and the `volume` on one unit of area at that age |
| roads.csv | `road`, the road that it `joins` (blank at the public highway), `status` (existing or proposed), `build_cost` (paid once), `open_cost` (paid in each decade of use), and the stands that it `crosses`, with `;` between them |

## Stands that are already sold

Mark a stand as `sold` in stands.csv, with the same words as `protected`. It's cut in decade 1, on every seed and at any number of rounds, even if that takes the decade over its goal, needs a new road or gives no timber. The rest of the plan is chosen around it, and may cut other stands in that decade too.

Only the column `sold` is read, with any capitals. So that a misspelled heading loses no sale, another column of stands.csv is refused if its heading is blank or contains "sold", in any case, and one of its cells is a word for yes: `yes`, `y`, `true`, `t`, `on` or `1`. The command names the heading and the line, and exits with 2. That includes a column of row numbers with no heading, so give it one. **Any other extra column is ignored,** so a sale is still lost if it's marked under `sale` or `contract`, or with an `x` under `sold?`. Check the count of sold stands at the top of the report.

A sold cut has an ordinary row in the harvests, and its road work is listed and paid for as usual. It counts as one of the stand's cuts, so `max_cuts_per_stand` may allow others later. The top of the text report counts the sold stands, if there are any.

A sale doesn't lift the council's limits. There's no plan if a sold stand is protected, out of reach or too young, or if the sold cuts make too large an opening, or leave too little old forest or timber. The command names the breach, and exits with 1.

## Planning for generations

A stand regrows on its own growth table, from the end of its latest cut's decade. Cut in decade 1, it's 0 at the start of decade 2, and 70 at the start of decade 9. That age decides whether it may be cut again, and its timber. Every rule for a first cut holds for a later one, and each cut has its own row in the harvests. Only a stand that's never cut is listed as left standing.

A decade's timber left is what cutting every stand would give at the start of the next decade. Young, protected and roadless stands count too. `min_timber_left` applies to the last decade alone, and earlier ones may have less. Like old forest, it comes before the timber goal and road costs.

If the forest would leave less than that with nothing cut but its sold stands, there's no plan. This is the one refusal that doesn't mean that no schedule could keep the limits: where a growth table falls with age, cutting a stand and letting it regrow might have left more.

## When a plan builds a road

Timber comes before cost. A road is built, however dear, where the goal needs it or it gives a higher steady flow beyond the tolerance. It's also built where it makes the whole bill smaller.

The search takes away each new road in turn, with those beyond it, and looks for the same timber without it, both on the roads that are left and with cheaper new ones in its place. It keeps a plan that it finds only if the bill is lower, or the same with fewer new roads, and no decade that met the goal now misses it.

So "build" means that the search found no cheaper plan without that road, and not that there is none. It can miss one where the other roads reach only just enough timber, or where the saving is a small part of the bill. The time for these trials is shared among the roads, dearest first, so with dozens of new roads, or far fewer rounds, some trials aren't reached. Before building a road, try a few seeds and more rounds.

## How sure it is

The program has no map. Stands touch, and roads cross them, only where the files say so. All that follows depends on those lists being complete. It also depends on the headings: a column with an unknown heading is ignored, so under `sale` nothing counts as sold.

**Checked on every run.** The search isn't proved. Its schedule goes through a separate check, and if that fails, the program stops without printing a plan. It's **proved** that in any schedule that passes:
- No protected stand is cut, and no new road on the way out from a cut crosses one.
- Each stand that's cut has a road, and is old enough at every cut. None is cut more often than allowed, or twice in a decade.
- Each sold stand is cut in decade 1.
- No group of touching stands that haven't regrown is larger than the limit, in any decade.
- The required old forest stands in every decade.
- The required timber is left after the last decade.

The check doesn't look at the timber goal, the steady flow or the road bill. A schedule that cut only the sold stands would pass it.

**Also proved:**
- **Ages.** Whichever years of their decades the crews pick, ground that hasn't regrown is counted as open, what's counted as old forest really is, and no stand is cut below harvest age. Ages are counted as if each crew came on its decade's last day, and no more strictly.
- **Input.** If the files are accepted, the forest has just the stands, protected and sold marks, neighbors, growth points, roads and crossings that their rows give, each tied to the stand, table or road that the row names. The proof starts from the rows and the council's settings. Reading those from the files' text, and that good files are accepted, are only tested.
- **Refusals.** A forest gets no plan just when it breaks a limit with nothing cut but its sold stands. Then no schedule with the sold cuts could keep the limits, unless the breach is too little timber left. That one is named only if the other limits are kept.
- **The breach that's named.** With just the sold stands cut, the opening, or the shortage of old forest or timber left, is really there, with the decade and figure that are given. A sold stand that's refused really may not be cut in decade 1.
- **Timber.** A stand's timber is its area times the volume on its growth table's line, to the nearest whole unit. A decade's timber counts each of its cuts once, at the stand's age when the decade starts, and meets the goal just when it's within the tolerance. Its timber left counts every stand once, at its age when the next decade starts.
- **Ground.** Each decade's open ground and old forest are the total areas of the stands that are open or old in it. Its largest opening is a real one, and none is larger.
- **Road work.** A road has one job in each decade that it carries timber, with the right stands and cost, and no other jobs. A proposed road is built once, in the first of those decades, and never across a protected stand.
- **Left standing.** The reasons that depend on the stand alone are true: it's protected, has no road, is behind a new road that would cross a protected stand, is too large, is too young in every decade, or has no timber in any decade when it's old enough. If any of those is true of a stand, it's given one of them.

These proofs are about runs that finish, and don't rule out a crash. They stop at the figures and reasons, before those are put in tables and words.

**Only tested:**
- Reading the text of the files. Random forests are written to them, with shuffled rows and columns and confusing names, and have to be read back the same. With a second column of neighbors or crossings, a sale under a blank heading or one like `sold`, or stray quotation marks, they have to be refused.
- The tables and messages, including the sums for a decade's road cost and a road's timber, the count of sold stands, and the reason that a sold stand may not be cut. The command is run on random forests' files, and every cell of its four CSV tables is compared with a slow model of the rules. The layout of the text report is checked on one plan that was worked out by hand, and a separate script audits plans for 4,900 stands, with and without later cuts and sold stands.
- The reasons that depend on the rest of the plan: needed as old forest, too large an opening, needed for the timber left, or allowed but not chosen. The model tries each stand in each decade.
- The search: that its schedules pass the check, choose no cut that has no timber, keep the flow steady and save road work. It finds a good plan, which may not be the best one, so a goal that's narrowly missed may be met with another seed or more rounds. The example's road bill runs from about 160,000 to 260,000 by seed, and a few seeds meet its goal with no new road. Grouping can be weaker where the plan needs one road that costs far more to open than all the others.
- Lean decades. Where old forest, the opening limit or the timber left is tight, each decade is compared with a hidden, even schedule, and has to get nine tenths as much. [test/lean_decades.py](test/lean_decades.py) checks that on seeds 1 to 5, every decade of the example gets 4,700 when 500,000 has to be left, and 6,700 when 480,000 has to be.
- Later cuts. The leanest decade is compared with every schedule of tiny forests. [slow/example_rotations.py](slow/example_rotations.py) gives the example 30 decades, a tolerance of 5% and up to 4 cuts. It checks that seeds 1 to 5 meet a goal of 30,000, and one of 26,000 that leaves 330,000, in at most three times the time with neither setting.
- The plan around sold cuts. Its leanest decade and the roads that it builds are compared with every schedule of tiny forests.
- Needless roads. However dear they are, small forests get the bill that they'd have without them. [test/dear_bridge.py](test/dear_bridge.py) checks a dear bridge beside 400 stands.
- Long roads. [test/long_road.py](test/long_road.py) checks the time, the leanest decade and the bill for 5,000 stands along a road of 500 sections, and [test/road_layouts.py](test/road_layouts.py) the time for other layouts.
- New roads. Doing without one keeps the timber within the tolerance, and never raises the bill. The roads that are built are compared with every schedule of tiny forests, and with a hidden schedule in forests of 32 and 224 stands. [slow/example_roads.py](slow/example_roads.py) checks that on seeds 1 to 10, the example builds no road at a goal of 22,000, 25,000 or 27,000, and at most one at 30,000.

[NOTES.md](NOTES.md) has the finer rules.
