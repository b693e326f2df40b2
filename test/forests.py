"""Makes forests, plans them with the built program, $PROGRAM, and reads the plans.

The scripts here and in slow/ all run the command through this.
"""
import collections
import concurrent.futures
import csv
import json
import os
import pathlib
import shutil
import subprocess

EXAMPLE = pathlib.Path(__file__).parent.parent / "example"

Outcome = collections.namedtuple("Outcome", "leanest bill decades_met timber_left")


def example(folder, **settings):
    """Copies the example, with these changes to its council. A setting of None is left out."""
    shutil.copytree(EXAMPLE, folder)
    council = json.loads((EXAMPLE / "council.json").read_text()) | settings
    council = {name: value for name, value in council.items() if value is not None}
    pathlib.Path(folder, "council.json").write_text(json.dumps(council))
    return folder


def fir_forest(folder, stands, roads, borders=(), **settings):
    """Each stand is (area, age, road), and each road is (name, joins, build_cost, open_cost)."""
    example(folder, **settings)
    write_csv(
        f"{folder}/stands.csv",
        "stand,area,age,road,growth_table,protected",
        [(at, *stand, "fir", "no") for at, stand in enumerate(stands)],
    )
    write_csv(
        f"{folder}/roads.csv",
        "road,joins,build_cost,open_cost,status,crosses",
        [(*road, "proposed" if road[2] else "existing", "") for road in roads],
    )
    write_csv(f"{folder}/neighbors.csv", "stand,neighbor", borders)
    return folder


def change_row(folder, file, name, **cells):
    """Sets cells in the row that starts with this name. A new column is blank in the others."""
    path = pathlib.Path(folder, file)
    rows = read_csv(path.read_text())
    headings = list(rows[0] | cells)
    [changed] = [row for row in rows if row[headings[0]] == name]
    changed.update(cells)
    write_csv(path, ",".join(headings), [[row.get(h, "") for h in headings] for row in rows])


def write_csv(path, headings, rows):
    with open(path, "w", newline="") as file:
        csv.writer(file).writerows([headings.split(","), *rows])


def read_csv(text):
    return list(csv.DictReader(text.splitlines()))


def command(folder, **options):
    """Options go by their names, as in seed=2. The others keep the program's defaults."""
    flags = [part for name, value in options.items() for part in (f"--{name}", str(value))]
    return [os.environ["PROGRAM"], folder, *flags]


def report(folder, **options):
    return subprocess.check_output(command(folder, **options), text=True)


def table(folder, name, **options):
    """One of the plan's tables, with a dictionary for each row."""
    return read_csv(report(folder, csv=name, **options))


def built_roads(folder, **options):
    return [row["road"] for row in table(folder, "roads", **options) if row["work"] == "build"]


def outcome(folder, **options):
    rows = table(folder, "decades", **options)
    return Outcome(
        leanest=min(int(row["timber"]) for row in rows),
        bill=sum(int(row["road_cost"]) for row in rows),
        decades_met=sum(row["goal"] == "met" for row in rows),
        timber_left=int(rows[-1]["timber_left"]),
    )


def timed_outcome(folder, **options):
    """Counts processor time, since the scripts run side by side."""
    start = os.times().children_user
    return outcome(folder, **options), os.times().children_user - start


def on_seeds(seeds, run):
    with concurrent.futures.ThreadPoolExecutor(os.cpu_count()) as pool:
        return list(pool.map(run, seeds))


def on_five_seeds(folder):
    return on_seeds(range(1, 6), lambda seed: outcome(folder, seed=seed))
