# harvest

Schedules forest stands for harvest over many decades, within the limits that a council sets. It keeps the flow of timber steady, waits for cut neighbors to regrow, and groups work that needs the same road. It reports each decade's timber, open ground and old forest, then every cut and road job, and why each other stand is left standing.

    stet build -o tmp/harvest
    tmp/harvest example                          # the whole report
    tmp/harvest example --csv harvests           # one table: decades, harvests, roads or standing
    tmp/harvest example --seed 2 --rounds 50000  # another plan, from a longer search

The same files and options give the same plan. The command exits with 0 for a plan, even one that misses the timber goal, 1 if the forest breaks a limit before anything is cut, 2 for bad input, and 3 if output was lost.

At the default of 10,000 rounds, the example takes a second or two, 5,000 stands take about 5 seconds, and 100,000 about 6 minutes. It's much slower if one opening may hold hundreds of stands.

## The forest's folder

It has five files, like those in [example/](example). Use any units of area, volume and money, as long as they're the same throughout. Areas and growth volumes may have two decimal places, and all other numbers are whole.

| In council.json | Meaning |
|-|-|
| `decades` | How many decades to plan, up to 100 |
| `max_opening_area` | The most that touching stands may add up to while they haven't regrown |
| `regrowth_years` | The age at which a stand has regrown. After a cut, it's counted from the end of that decade |
| `old_forest_age` | The age at which a stand is old forest |
| `min_old_forest_area` | The old forest that has to stand in every decade |
| `min_harvest_age` | The youngest that a stand may be cut |
| `timber_goal` | Optional: the volume wanted in each decade. Without it, the plan seeks the highest steady flow |
| `timber_tolerance_percent` | Optional, and 2 by default: how close to the goal counts as meeting it, and how far a decade's timber may move to save road work |

| File | Columns |
|-|-|
| stands.csv | `stand`, `area`, `age` today, `growth_table`, `road` (blank if none reaches it), and `protected` (yes or no) |
| neighbors.csv | `stand` and `neighbor`, for each pair that touch. One direction is enough |
| growth.csv | `growth_table`, `age`, and the `volume` on one unit of area at that age |
| roads.csv | `road`, the road that it `joins` (blank at the public highway), `status` (existing or proposed), `build_cost` (paid once), `open_cost` (paid in each decade of use), and the stands that it `crosses`, with `;` between them |

## How sure it is

**Checked on every run.** The search isn't proved. Its schedule goes through a separate check, and if that fails, the program stops without printing a plan. It's **proved** that in any schedule that passes:
- No protected stand is cut, and no new road on the way out from a cut crosses one.
- Each stand that's cut has a road, and is old enough.
- No group of touching stands that haven't regrown is larger than the limit, in any decade.
- The required old forest stands in every decade.

It's also proved that the way ages are counted misses no open ground and overstates no old forest, whichever year of its decade a stand is cut in, and that each decade's open ground and old forest are the sums over those stands.

**Only tested:** reading the files, timber volumes, road costs, printing the tables, and the search. The tests compare it with a slow model of the rules on random forests, and audit a plan for 4,900 stands. The search finds a good plan, which may not be the best one, so a goal that's narrowly missed may be met with another seed or more rounds.

[NOTES.md](NOTES.md) has the questions for the council, and the finer rules.
