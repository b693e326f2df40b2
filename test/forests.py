"""Plans variations on the example with the built program, $PROGRAM, for the scripts beside this."""
import collections
import concurrent.futures
import csv
import json
import os
import pathlib
import shutil
import subprocess

EXAMPLE = pathlib.Path(__file__).parent.parent / "example"

Outcome = collections.namedtuple("Outcome", "leanest bill meets_goal")


def example(folder, **settings):
    """Copies the example, with these changes to its council. A setting of None is left out."""
    shutil.copytree(EXAMPLE, folder)
    council = json.loads((EXAMPLE / "council.json").read_text()) | settings
    council = {name: value for name, value in council.items() if value is not None}
    pathlib.Path(folder, "council.json").write_text(json.dumps(council))
    return folder


def fir_forest(folder, stands, roads, borders=(), **settings):
    """Each stand is (area, age, road), and each road is (name, joins, build_cost, open_cost)."""
    example(folder, **settings)
    write_csv(
        f"{folder}/stands.csv",
        "stand,area,age,road,growth_table,protected",
        [(at, *stand, "fir", "no") for at, stand in enumerate(stands)],
    )
    write_csv(
        f"{folder}/roads.csv",
        "road,joins,build_cost,open_cost,status,crosses",
        [(*road, "proposed" if road[2] else "existing", "") for road in roads],
    )
    write_csv(f"{folder}/neighbors.csv", "stand,neighbor", borders)
    return folder


def write_csv(path, headings, rows):
    with open(path, "w", newline="") as file:
        csv.writer(file).writerows([headings.split(","), *rows])


def outcome(folder, seed, *options):
    command = [os.environ["PROGRAM"], folder, "--seed", str(seed), "--csv", "decades", *options]
    rows = list(csv.DictReader(subprocess.check_output(command, text=True).splitlines()))
    return Outcome(
        leanest=min(int(row["timber"]) for row in rows),
        bill=sum(int(row["road_cost"]) for row in rows),
        meets_goal=all(row["goal"] == "met" for row in rows),
    )


def timed_outcome(*arguments):
    """Counts processor time, since the scripts run side by side."""
    start = os.times().children_user
    return outcome(*arguments), os.times().children_user - start


def on_five_seeds(folder):
    with concurrent.futures.ThreadPoolExecutor(os.cpu_count()) as pool:
        return list(pool.map(lambda seed: outcome(folder, seed), range(1, 6)))
