# harvest

This command schedules forest stands for harvest over many decades, for a forestry department that works within limits set by its council. It keeps the flow of timber steady, keeps neighboring clearings from merging into one large opening, and groups work that needs the same road. It never cuts a protected stand, and it keeps the council's limits even if that misses the timber goal.

## Making a plan

Build the command, and give it a forest's folder:

    stet build -o tmp/harvest
    tmp/harvest example

After a few seconds it prints the council's limits and four tables. These are some of their rows:

    Decades
    decade  timber  goal  open ground  largest opening  old forest  road cost  timber left
         3   29682  met        110.90            25.80      183.80      81000       329313

    Harvests
    decade  road         stand   area  age  timber
         3  Upper Ridge  A6     15.40  130    5944

    Road work
    decade  road         work    cost  stands  timber
         3  Upper Ridge  build  68000       2   13444

    Left standing
    stand   area  reason
    A8     17.20  new road Lookout would cross protected stand A7

Decade 3 gives 29,682 of timber, which is within 2% of the goal of 30,000. Its open ground is all that hasn't regrown, and its largest opening is the largest group of such stands that touch. Its timber left is what cutting every stand, even a young, protected or roadless one, would give as the next decade starts. Stand A6 is cut in that decade, at the age of 130, so the Upper Ridge road is built, and carries the timber of two stands. Stand A8 is never cut, for the reason shown.

Add `--csv harvests` to print one table as CSV. The others are `decades`, `roads` and `standing`. The same files and options always give the same plan, so add `--seed 2` for another, or `--rounds 50000` for a longer search than the usual 10,000. At the usual length, 5,000 stands take 5 to 30 seconds, and 100,000 up to half an hour. Later cuts or very long roads can double that, and openings of a thousand stands can multiply it by twenty.

The command exits with 0 for a plan, even one that misses the goal, with 2 for bad input, and with 3 if output was lost. If the forest breaks a limit with nothing cut but its sold stands, as it may after a fire, the command names the breach and exits with 1.

## The forest's folder

The folder has five files, like those in [example/](example). Use any units of area, volume and money, as long as they're the same throughout. Areas and growth volumes may have two decimal places, and all other numbers are whole.

| In council.json | Meaning |
|-|-|
| `decades` | How many decades to plan, up to 100 |
| `max_opening_area` | The most that touching stands may add up to while they haven't regrown |
| `regrowth_years` | The age at which a stand has regrown |
| `old_forest_age` | The age at which a stand is old forest |
| `min_old_forest_area` | The old forest that has to stand in every decade |
| `min_harvest_age` | The youngest that a stand may be cut |
| `timber_goal` | Optional: the volume wanted in each decade. Without it, the plan seeks the highest steady flow |
| `timber_tolerance_percent` | Optional, and 2 by default: how close to the goal counts as meeting it, and how far a decade's timber may move to save road work |
| `max_cuts_per_stand` | Optional, from 1 to 100, and 1 by default: how many times a stand may be cut |
| `min_timber_left` | Optional, and 0 by default: the timber left that the last decade has to have |

| File | Columns |
|-|-|
| stands.csv | `stand`, `area`, `age` today, `growth_table`, `road` (blank if none reaches it), `protected` (yes or no), and optionally `sold` (yes or no, and blank means no) |
| neighbors.csv | `stand` and `neighbor`, for each pair that touch. One direction is enough |
| growth.csv | `growth_table`, `age`, and the `volume` on one unit of area at that age |
| roads.csv | `road`, the road that it `joins` (blank at the public highway), `status` (existing or proposed), `build_cost` (paid once), `open_cost` (paid in each decade of use), and the stands that it `crosses`, with `;` between them |

A crew may come in any year of its decade, so a stand regrows, on its own growth table, from the end of that decade. Cut in decade 1, it's 0 at the start of decade 2, and 70 at the start of decade 9.

A sold stand is cut in decade 1, even if that overshoots the goal, needs a new road or gives no timber. A sale doesn't lift the council's limits.

## Before you rely on a plan

**A sale can be lost under the wrong heading.** Only the column `sold` is read. The command refuses a yes under a blank heading, or another that contains "sold", but it ignores a yes under `sale`, or an `x` under `sold?`. Check the count of sold stands at the top of the report, which is left out if there are none.

**The lists of neighbors and crossings have to be complete.** The program has no map. If a pair of neighbors is missing, an opening may pass the limit, and if a crossing is missing, a new road may run through a protected stand.

**"Build" means that the search found no cheaper plan without that road,** and not that there is none. Timber comes before cost, so a road is built, however dear, if the goal or a higher steady flow needs it. The search can miss a way around it, most often where timber is tight or there are dozens of new roads.

**A plan may not be the best one.** A goal that's narrowly missed may be met on another seed, and the example's road bill runs from about 160,000 to 260,000 by seed. Try a few seeds and more rounds before you build a road or lower a goal.

## What is proved, and what is only tested

The search isn't proved. Its schedule is **checked on every run**, and the program stops without a plan if the check fails. It's **proved** that in any schedule that passes:
- No protected stand is cut, and no new road on the way out from a cut crosses one.
- Each stand that's cut has a road, is old enough, and is cut no more often than allowed.
- Each sold stand is cut in decade 1.
- No opening is larger than the limit, and the required old forest stands, in every decade. The required timber is left after the last.
- The limits on age, openings and old forest hold whichever years of their decades the crews pick.

These things are **proved** too:
- If the files are accepted, the forest has just the stands, protected and sold marks, neighbors, growth points, roads and crossings that their rows give.
- A forest gets no plan just when it breaks a limit with nothing cut but its sold stands, and the breach that's named is true. No schedule could then keep the limits, unless the breach is too little timber left. Where a growth table falls with age, a cut might have left more.
- Each decade's timber, open ground, largest opening, old forest and timber left are those of the schedule, and the goal is met just when the timber is within the tolerance.
- A road has one job, with the right stands and cost, in each decade that it carries timber. A proposed road is built once, in the first of those.
- A reason for leaving a stand that depends on that stand alone, such as "too young", is true.

The proofs are about runs that finish, and don't rule out a crash. The rest is **only tested**:
- The reading of the files' text is tested on random forests, and on damaged and mislabeled files.
- The tables and messages, with their sums and the reasons that depend on the rest of the plan, are compared with a slow model of the rules. A separate script audits plans for 4,900 stands.
- How well the search meets the goal, steadies the flow and saves on roads is compared with every schedule of tiny forests, and with good schedules hidden in larger ones. Scripts check its plans for the example, and its speed.

Run `stet prove --thorough` and `stet test --thorough --scripts` to check all this. The longer scripts in [slow/](slow) are run by hand, as in `PROGRAM=tmp/harvest slow/example_roads.py`. [NOTES.md](NOTES.md) has the finer rules.
