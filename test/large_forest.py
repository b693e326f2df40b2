#!/usr/bin/env python3
"""Plans a large forest with the built program, and audits the printed tables against the input.

Usage: large_forest.py [SIDE [DECADES]], for a square of SIDE by SIDE stands.
"""
import collections
import json
import os
import random
import sys

from forests import table, write_csv

SIDE = int(sys.argv[1]) if len(sys.argv) > 1 else 70
DECADES = int(sys.argv[2]) if len(sys.argv) > 2 else 15
BLOCK = 5  # One road serves a square of this many stands on a side.
COUNCIL = {
    "decades": DECADES,
    "max_opening_area": 48,
    "regrowth_years": 15,
    "old_forest_age": 150,
    "min_old_forest_area": 3 * SIDE * SIDE,
    "min_harvest_age": 60,
    "timber_goal": 6000 * SIDE * SIDE // DECADES,
}

# Twice as many decades, at a goal that one cut of each stand couldn't meet.
WITH_ROTATIONS = COUNCIL | {
    "decades": min(2 * DECADES, 100),
    "max_cuts_per_stand": 3,
    "min_timber_left": 8000 * SIDE * SIDE,
}

STAND_COLUMNS = "area,age,growth_table,road,protected,sold"
ROAD_COLUMNS = "joins,status,build_cost,open_cost,crosses"
Stand = collections.namedtuple("Stand", STAND_COLUMNS)
Road = collections.namedtuple("Road", ROAD_COLUMNS)


def make_forest():
    rng = random.Random(1)
    stands, roads, borders = {}, {}, []
    for y in range(SIDE):
        for x in range(SIDE):
            road = f"r{y // BLOCK}_{x // BLOCK}"
            age = 3 if x % 7 == y % 7 == 0 else rng.randint(15, 200)
            area, protected = rng.randint(5, 25), rng.random() < 0.04
            stands[f"s{y}_{x}"] = Stand(area, age, "fir", road, protected, False)
            if x > 0:
                borders.append((f"s{y}_{x}", f"s{y}_{x - 1}"))
            if y > 0:
                borders.append((f"s{y}_{x}", f"s{y - 1}_{x}"))
            if road not in roads:
                joins = f"r{y // BLOCK}_{x // BLOCK - 1}" if x % (7 * BLOCK) else ""
                status, build_cost = rng.choice([("existing", 0), ("proposed", 50_000)])
                roads[road] = Road(joins, status, build_cost, rng.randint(3000, 9000), f"s{y}_{x}")
    return stands, roads, borders


def with_sales(stands, roads, borders):
    """Sells stands all over the forest, far enough apart to keep the limits."""
    stands = dict(stands)
    for y in range(3, SIDE, 7):
        for x in range(3, SIDE, 7):
            stand = stands[f"s{y}_{x}"]
            new_roads = [roads[r] for r in way_out(roads, stand.road) if roads[r].build_cost]
            is_barred = stand.protected or any(stands[r.crosses].protected for r in new_roads)
            if stand.age >= COUNCIL["min_harvest_age"] and not is_barred:
                stands[f"s{y}_{x}"] = stand._replace(sold=True)
    assert any(stand.sold for stand in stands.values())
    return stands, roads, borders


def write_forest(council, stands, roads, borders):
    os.makedirs("forest", exist_ok=True)
    write_csv("forest/stands.csv", f"stand,{STAND_COLUMNS}", [(n, *s) for n, s in stands.items()])
    write_csv("forest/roads.csv", f"road,{ROAD_COLUMNS}", [(n, *r) for n, r in roads.items()])
    write_csv("forest/neighbors.csv", "stand,neighbor", borders)
    write_csv("forest/growth.csv", "growth_table,age,volume", [("fir", 150, 750)])
    with open("forest/council.json", "w") as file:
        json.dump(council, file)


def opening_areas(stands, neighbors, open_stands):
    unvisited = set(open_stands)
    while unvisited:
        opening = [unvisited.pop()]
        for name in opening:
            touching = neighbors[name] & unvisited
            unvisited -= touching
            opening.extend(touching)
        yield sum(stands[name].area for name in opening)


def way_out(roads, road):
    while road:
        yield road
        road = roads[road].joins


def audit(council, stands, roads, borders):
    neighbors = collections.defaultdict(set)
    for one, other in borders:
        neighbors[one].add(other)
        neighbors[other].add(one)

    harvests = table("forest", "harvests", rounds=1_000)
    decades = table("forest", "decades", rounds=1_000)
    assert len(decades) == council["decades"]
    assert len({(row["stand"], row["decade"]) for row in harvests}) == len(harvests)
    cut_counts = collections.Counter(row["stand"] for row in harvests)
    assert max(cut_counts.values()) == council.get("max_cuts_per_stand", 1)
    assert int(decades[-1]["timber_left"]) >= council.get("min_timber_left", 0)
    first_cuts = {row["stand"] for row in harvests if row["decade"] == "1"}
    assert all(name in first_cuts for name, stand in stands.items() if stand.sold)

    ages = {name: stand.age for name, stand in stands.items()}
    built = {name for name, road in roads.items() if road.status == "existing"}
    for row in decades:
        cut = {harvest["stand"] for harvest in harvests if harvest["decade"] == row["decade"]}
        assert not any(stands[name].protected for name in cut)
        assert all(ages[name] >= council["min_harvest_age"] for name in cut)
        timber = sum(stands[name].area * 5 * min(ages[name], 150) for name in cut)
        assert int(row["timber"]) == timber, row
        assert abs(timber - council["timber_goal"]) * 50 <= council["timber_goal"], row

        used = {road for name in cut for road in way_out(roads, stands[name].road)}
        assert not any(stands[roads[road].crosses].protected for road in used - built)
        building = sum(roads[road].build_cost for road in used - built)
        assert int(row["road_cost"]) == building + sum(roads[road].open_cost for road in used), row
        built |= used

        ages.update(dict.fromkeys(cut, 0))
        open_stands = [name for name in stands if ages[name] < council["regrowth_years"]]
        openings = list(opening_areas(stands, neighbors, open_stands))
        old = sum(stands[name].area for name in stands if ages[name] >= council["old_forest_age"])
        assert float(row["open_ground"]) == sum(openings), row
        assert float(row["largest_opening"]) == max(openings) <= council["max_opening_area"], row
        assert float(row["old_forest"]) == old >= council["min_old_forest_area"], row
        ages = {name: 0 if name in cut else age + 10 for name, age in ages.items()}
        left = sum(stands[name].area * 5 * min(age, 150) for name, age in ages.items())
        assert int(row["timber_left"]) == left, row


unsold = make_forest()
sold = with_sales(*unsold)
for limits, forest in [(COUNCIL, unsold), (WITH_ROTATIONS, unsold), (WITH_ROTATIONS, sold)]:
    write_forest(limits, *forest)
    audit(limits, *forest)
