// Which proposed roads a plan builds.
import ./forest { Forest, Stand }
import ./plan { Plan }
import ./planner { make_plan }
import ./roads { Network, Road, RoadId }
import ./roadwork { road_jobs }
import ./samples { existing_road, proposed_road, row_of, stand_aged }
import ./units { Area, Cost, DecadeCount, TimberGoal }

fn existing(joins: RoadId?, open_cost: Cost) -> Road { Road { ..existing_road(joins), open_cost } }

fn proposed(joins: RoadId?, build_cost: Cost, open_cost: Cost) -> Road {
  Road { ..proposed_road(joins, []), build_cost, open_cost }
}

// Mature stands that don't touch, with these volumes of timber on these roads.
fn forest_of(
  decades: DecadeCount,
  goal: TimberGoal?,
  roads: [Road],
  timber: [Int],
  on_road: [RoadId],
) -> Forest {
  var council = row_of([]).council
  council.decades = decades
  council.max_opening_area = 40
  council.timber_goal = goal
  council.timber_tolerance_percent = 1
  stands = List.filled_by(timber.size, id => Stand {
    ..stand_aged(100),
    area: Area.units(timber[id]),
    road: on_road[id],
  })

  Forest { council, stands, borders: [], network: Network { roads } }
}

fn built_by(plan: Plan) -> List<RoadId> {
  road_jobs(plan).filter(job => job.builds_road).map(job => job.road).sorted()
}

fn bill_of(plan: Plan) -> Int { road_jobs(plan).sum(job => job.cost) }

fn meets_goal(plan: Plan) -> Bool {
  council = plan.forest.council
  goal = council.timber_goal else return false
  every decade in 0..council.decades {
    (plan.timber(decade) - goal).abs() * 100 <= goal * council.timber_tolerance_percent
  }
}

fn with_defaults(forest: Forest) -> Plan { make_plan(forest, rounds: 10_000, seed: 1) }

// In the next three forests, the goal takes every stand that isn't on or beyond road 3.
fn valley_roads() -> List<Road> {
  [existing(none, 4_000), existing(0, 7_000), existing(0, 9_000)]
}

const valley_timber = [
  2270, 2070, 2170, 1680, 1930, 2180, 2500, 2300, 2000, 2360, 3460, 2070, 3640, 2580, 2050, 1570,
  3500, 1660, 1770, 2540, 3020, 2260, 1740, 2980, 3700, 3110, 1620, 1990, 2360, 2120, 1020, 1210,
  1030, 3160, 2230, 3450,
]

fn expect_cuts_only_the_first(forest: Forest, count: Size) {
  plan = with_defaults(forest)
  expect meets_goal(plan)
  expect plan.cuts.map(cut => cut is not none) == List.filled_by(plan.cuts.size, id => id < count)
}

test "no bridge is built if the existing roads reach just enough timber" {
  roads = valley_roads() + [proposed(0, 200_000, 8_000)]
  on_road: List<RoadId> = [
    2, 2, 1, 2, 1, 0, 2, 0, 0, 1, 0, 2, 2, 1, 1, 0, 1, 1, 2, 2, 1, 2, 2, 0, 1,
  ]
  forest = forest_of(10, 6_000, roads, valley_timber, on_road + List.filled(11, RoadId(3)))
  expect_cuts_only_the_first(forest, 25)
}

test "a dear bridge isn't built if a cheap spur will do" {
  roads = valley_roads() + [proposed(0, 5_000_000, 8_000), proposed(0, 60_000, 2_000)]
  on_road: List<RoadId> = [
    4, 4, 4, 2, 2, 1, 2, 1, 0, 2, 0, 0, 1, 0, 2, 2, 1, 1, 0, 1, 1, 2, 2, 1, 2,
  ]
  forest = forest_of(10, 6_000, roads, valley_timber, on_road + List.filled(11, RoadId(3)))
  expect_cuts_only_the_first(forest, 25)
}

test "neither a needless bridge nor the road beyond it is built" {
  roads = valley_roads() + [proposed(0, 200_000, 8_000), proposed(3, 30_000, 2_000)]
  timber = [
    2690, 2260, 2480, 2640, 3390, 3130, 2450, 2660, 1720, 2610, 2940, 2870, 3550, 3060, 3340, 1800,
    3310, 3360, 3900, 2100, 3740, 1790, 1550, 3760, 3130, 3790, 3070, 2260, 3650, 2620, 2980, 1490,
  ]

  on_road: List<RoadId> = [
    0, 2, 0, 2, 2, 1, 2, 1, 2, 1, 2, 2, 0, 1, 0, 1, 2, 1, 2, 2, 0, 3, 4, 3, 4, 3, 4, 3, 3, 3, 3, 3,
  ]

  expect_cuts_only_the_first(forest_of(10, 6_000, roads, timber, on_road), 21)
}

test "a road that the goal needs is built, however dear" {
  roads = [existing(none, 4_000), proposed(0, 5_000_000, 8_000)]
  var forest = forest_of(2, 1_000, roads, [1_000, 1_000], [0, 1])
  forest.council.min_harvest_age = 110
  forest.stands[0].age = 110
  plan = with_defaults(forest)
  expect plan.cuts == [0, 1] and built_by(plan) == [1] and bill_of(plan) == 5_016_000
}

test "a road that makes the whole bill smaller is built" {
  roads = [existing(none, 90_000), proposed(none, 20_000, 1_000)]
  plan = with_defaults(forest_of(1, 1_000, roads, [1_000, 1_000], [0, 1]))
  expect plan.cuts == [none, 0] and built_by(plan) == [1] and bill_of(plan) == 21_000
}

test "with no goal, a road that gives a higher flow is built, however dear" {
  roads = [existing(none, 4_000), proposed(0, 5_000_000, 8_000)]
  plan = with_defaults(forest_of(1, none, roads, [1_000, 1_000], [0, 1]))
  expect plan.cuts == [0, 0] and built_by(plan) == [1] and bill_of(plan) == 5_012_000
}
