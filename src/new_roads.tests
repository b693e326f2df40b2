// Which proposed roads a plan builds.
import random
import ./forest { Cuts, Forest, Stand }
import ./measures { built_by, road_cost }
import ./model { flow_of, keeps_rules, way_out }
import ./plan { Plan }
import ./planner { make_plan }
import ./random_forests { random_forest }
import ./roads { Network, Road, RoadId }
import ./samples { existing_road, fir_forest, proposed_road, row_of, stand_aged }
import ./units { Area, Cost, Decade, DecadeCount, TimberGoal }

fn existing(joins: RoadId?, open_cost: Cost) -> Road { Road { ..existing_road(joins), open_cost } }

fn proposed(joins: RoadId?, build_cost: Cost, open_cost: Cost) -> Road {
  Road { ..proposed_road(joins, []), build_cost, open_cost }
}

// Mature stands that don't touch, with these volumes of timber on these roads.
fn forest_of(
  decades: DecadeCount,
  goal: TimberGoal?,
  roads: [Road],
  timber: [Int],
  on_road: [RoadId],
) -> Forest {
  var council = row_of([]).council
  council.decades = decades
  council.max_opening_area = 40
  council.timber_goal = goal
  council.timber_tolerance_percent = 1
  stands = List.filled_by(timber.size, id => Stand {
    ..stand_aged(100),
    area: Area.units(timber[id]),
    road: on_road[id],
  })

  Forest { council, stands, borders: [], network: Network { roads } }
}

fn meets_goal(forest: Forest, cuts: [Cuts]) -> Bool {
  goal = forest.council.timber_goal else return false
  flow = flow_of(forest, cuts)
  flow.all(timber => (timber - goal).abs() * 100 <= goal * forest.council.timber_tolerance_percent)
}

fn with_defaults(forest: Forest) -> Plan { make_plan(forest, rounds: 10_000, seed: 1) }

// In the next three forests, the goal takes every stand that isn't on or beyond road 3.
fn valley_roads() -> List<Road> {
  [existing(none, 4_000), existing(0, 7_000), existing(0, 9_000)]
}

const valley_timber = [
  2270, 2070, 2170, 1680, 1930, 2180, 2500, 2300, 2000, 2360, 3460, 2070, 3640, 2580, 2050, 1570,
  3500, 1660, 1770, 2540, 3020, 2260, 1740, 2980, 3700, 3110, 1620, 1990, 2360, 2120, 1020, 1210,
  1030, 3160, 2230, 3450,
]

fn expect_cuts_only_the_first(forest: Forest, count: Size) {
  plan = with_defaults(forest)
  expect meets_goal(forest, plan.cuts)
  expect plan.cuts.map(cuts => not cuts.is_empty())
    == List.filled_by(plan.cuts.size, id => id < count)
}

test "no bridge is built if the existing roads reach just enough timber" {
  set_time_limit(120s)
  roads = valley_roads() + [proposed(0, 200_000, 8_000)]
  on_road: List<RoadId> = [
    2, 2, 1, 2, 1, 0, 2, 0, 0, 1, 0, 2, 2, 1, 1, 0, 1, 1, 2, 2, 1, 2, 2, 0, 1,
  ]
  forest = forest_of(10, 6_000, roads, valley_timber, on_road + List.filled(11, RoadId(3)))
  expect_cuts_only_the_first(forest, 25)
}

test "a dear bridge isn't built if a cheap spur will do" {
  set_time_limit(120s)
  roads = valley_roads() + [proposed(0, 5_000_000, 8_000), proposed(0, 60_000, 2_000)]
  on_road: List<RoadId> = [
    4, 4, 4, 2, 2, 1, 2, 1, 0, 2, 0, 0, 1, 0, 2, 2, 1, 1, 0, 1, 1, 2, 2, 1, 2,
  ]
  forest = forest_of(10, 6_000, roads, valley_timber, on_road + List.filled(11, RoadId(3)))
  expect_cuts_only_the_first(forest, 25)
}

test "neither a needless bridge nor the road beyond it is built" {
  set_time_limit(120s)
  roads = valley_roads() + [proposed(0, 200_000, 8_000), proposed(3, 30_000, 2_000)]
  timber = [
    2690, 2260, 2480, 2640, 3390, 3130, 2450, 2660, 1720, 2610, 2940, 2870, 3550, 3060, 3340, 1800,
    3310, 3360, 3900, 2100, 3740, 1790, 1550, 3760, 3130, 3790, 3070, 2260, 3650, 2620, 2980, 1490,
  ]

  on_road: List<RoadId> = [
    0, 2, 0, 2, 2, 1, 2, 1, 2, 1, 2, 2, 0, 1, 0, 1, 2, 1, 2, 2, 0, 3, 4, 3, 4, 3, 4, 3, 3, 3, 3, 3,
  ]

  expect_cuts_only_the_first(forest_of(10, 6_000, roads, timber, on_road), 21)
}

test "a road that the goal needs is built, however dear" {
  set_time_limit(120s)
  roads = [existing(none, 4_000), proposed(0, 5_000_000, 8_000)]
  var forest = forest_of(2, 1_000, roads, [1_000, 1_000], [0, 1])
  forest.council.min_harvest_age = 110
  forest.stands[0].age = 110
  plan = with_defaults(forest)
  expect plan.cuts == [[0], [1]] and built_by(plan) == [1] and road_cost(plan) == 5_016_000
}

test "a road that makes the whole bill smaller is built" {
  set_time_limit(120s)
  roads = [existing(none, 90_000), proposed(none, 20_000, 1_000)]
  plan = with_defaults(forest_of(1, 1_000, roads, [1_000, 1_000], [0, 1]))
  expect plan.cuts == [[], [0]] and built_by(plan) == [1] and road_cost(plan) == 21_000
}

test "with no goal, a road that gives a higher flow is built, however dear" {
  set_time_limit(120s)
  roads = [existing(none, 4_000), proposed(0, 5_000_000, 8_000)]
  plan = with_defaults(forest_of(1, none, roads, [1_000, 1_000], [0, 1]))
  expect plan.cuts == [[0], [0]] and built_by(plan) == [1] and road_cost(plan) == 5_012_000
}

test "a bridge that a sold stand needs is used, and saves building a spur" {
  roads = [existing(none, 4_000), proposed(0, 5_000_000, 8_000), proposed(0, 60_000, 2_000)]
  var forest = forest_of(4, 2_000, roads, [1_000; 16], List.filled_by(16, id => RoadId(1 + id % 2)))
  forest.stands[0].is_sold = true
  plan = make_plan(forest, rounds: 500, seed: each(1..=3))
  expect meets_goal(forest, plan.cuts) and built_by(plan) == [1] and road_cost(plan) == 5_048_000
}

test "a bridge that's never built doesn't scatter the work on the other roads" {
  set_time_limit(120s)
  (old_forest, build_cost) = each((10, 10_000_000), (0, 1_000_000_000))
  var forest = fir_forest(List.filled(30, (10, 200)) + [(10, 500)])
  roads = List.filled(6, existing(none, 1_000)) + [proposed(none, build_cost, 1_000)]
  forest.network = Network { roads }
  for id in 0..31 { forest.stands[id].road = id / 5 }
  forest.council.decades = 5
  forest.council.old_forest_age = 400
  forest.council.min_old_forest_area = Area(old_forest)
  forest.council.timber_goal = 45_000
  forest.council.timber_tolerance_percent = 0

  plan = with_defaults(forest)
  expect meets_goal(forest, plan.cuts) and plan.cuts[30] == [] and road_cost(plan) == 5_000
}

// If a rival schedule meets the goal for less, it needs every road that the plan
// builds. The rival is judged by the model alone.
fn expect_no_needless_road(plan: Plan, rival: [Cuts]) {
  forest = plan.forest
  var jobs = Set<(RoadId, Decade)>()
  for id, cuts in rival {
    for road in way_out(forest, forest.stands[id].road) {
      for decade in cuts { jobs.add((road, decade)) }
    }
  }

  roads = forest.network.roads
  used = Set.of(jobs.map(job => job.0))
  bill =
    jobs.keys().sum(job => roads[job.0].open_cost) + used.keys().sum(id => roads[id].build_cost)
  needless = built_by(plan).filter(id => not used.has(id))
  expect needless == [] or bill >= road_cost(plan)
}

// Every schedule of two decades that meets the goal and keeps the rules.
fn good_schedules(forest: Forest, first_cuts: [Cuts]) -> List<List<Cuts>> {
  if first_cuts.size == forest.stands.size {
    is_good = meets_goal(forest, first_cuts) and keeps_rules(forest, first_cuts)
    return if is_good { [copy first_cuts] } else { [] }
  }

  choices: List<Cuts> = [[], [0], [1]]
  choices.flat_map(cut => good_schedules(forest, first_cuts + [cut]))
}

// Adds proposed roads that join any earlier one. Some cost less than opening a road, and some far
// more than all the rest.
fn with_proposed(take roads: List<Road>, count: Size, edit rng: random.Rng) -> List<Road> {
  for _ in 0..count {
    build_cost = rng.between(1, 5) * (rng.choice([1_000, 40_000, 1_000_000]) else 0)
    roads.push(proposed(rng.below(roads.size), build_cost, rng.between(1_000, 9_000)))
  }

  roads
}

fn tiny_forest(edit rng: random.Rng) -> Forest {
  var forest = random_forest(edit rng, 9)
  forest.network = Network { roads: with_proposed(valley_roads(), 4, edit rng) }
  for id in 0..9 { forest.stands[id].road = rng.between(1, 6) }
  forest.council.decades = 2
  forest.council.timber_goal = rng.between(2_000, 4_000)
  forest.council.timber_tolerance_percent = 5
  forest
}

fn expect_every_schedule_matched(forest: Forest) {
  plan = make_plan(forest, rounds: 500, seed: 1) catch _ { return }
  for rival in good_schedules(forest, []) {
    expect meets_goal(forest, plan.cuts)
    expect_no_needless_road(plan, rival)
  }
}

test "in a tiny forest, no schedule meets the goal for less without a road that's built" {
  var rng = random.new(each(0..40))
  expect_every_schedule_matched(tiny_forest(edit rng))
}

test "around a sold cut, no schedule meets the goal for less without a road that's built" {
  var rng = random.new(each(0..40))
  var forest = tiny_forest(edit rng)

  // A sale at random would put the goal out of reach, and leave nothing to compare.
  schedule = rng.choice(good_schedules(forest, [])) else return
  sold = schedule.find_where(cuts => cuts.has(0)) else panic("the first decade meets the goal")
  forest.stands[sold].is_sold = true
  expect_every_schedule_matched(forest)
}

// Hides a schedule that just meets the goal in a forest with six proposed roads. It needs up to two
// of them, and the others lead to spare timber.
fn expect_hidden_schedule_matched(seed: Int, cuts_per_decade: Size, rounds: Size) {
  var rng = random.new(seed), timber = List<Int>(), on_road = List<RoadId>(), hidden = List<Cuts>()
  roads = with_proposed(valley_roads(), 6, edit rng)
  last_needed = rng.between(2, 4)
  goal = 2_000 * cuts_per_decade
  for decade in 0..8 {
    var volumes = List.filled(cuts_per_decade, 2_000)
    for at in 1..cuts_per_decade {
      shift = rng.between(-900, 900)
      volumes[at - 1] += shift
      volumes[at] -= shift
    }

    for volume in volumes {
      timber.append([volume, rng.between(1_000, 3_000)])
      on_road.append([rng.between(0, last_needed), rng.between(last_needed + 1, 8)])
      hidden.append([[decade], []])
    }
  }

  forest = forest_of(8, goal, roads, timber, on_road)
  expect meets_goal(forest, hidden) and keeps_rules(forest, hidden)
  plan = make_plan(forest, rounds, seed)
  expect meets_goal(forest, plan.cuts)
  expect_no_needless_road(plan, hidden)
}

test "a small forest builds no road that a cheaper, hidden schedule does without" {
  set_time_limit(120s)
  expect_hidden_schedule_matched(each(0..8), cuts_per_decade: 2, rounds: 2_000)
}

test "a large forest builds no road that a cheaper, hidden schedule does without" {
  set_time_limit(120s)
  expect_hidden_schedule_matched(each(0, 1, 2, 3, 23), cuts_per_decade: 14, rounds: 2_000)
}
