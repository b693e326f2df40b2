import ./forest { Stand }
import ./growth { GrowthPoint, GrowthTable }
import ./measures { expect_timber_kept, misses, road_cost }
import ./model { just_sold, keeps_rules, timber_left, uncut }
import ./random_forests { any_forest, random_forest, sell_stands }
import ./roads { Network, Road, RoadId }
import ./roadwork { road_jobs }
import ./samples { existing_road, proposed_road, row_of, square_of, stand_aged }
import ./units { Area, Cost, CutLimit, DecadeCount, Years }

fn planned(forest: Forest) -> Plan { make_plan(forest, rounds: 40, seed: 1) }

fn Plan.flow(self) -> List<Int> {
  List.filled_by(@forest.council.decades, decade => @timber(decade))
}

test "a goal that's within reach is met, and no more is cut" {
  var forest = square_of(4)
  forest.council.timber_goal = 2_000
  expect planned(forest).flow() == [2_000; 4]
}

test "with no goal, or one that's out of reach, the timber is shared evenly" {
  var forest = square_of(4)
  forest.council.timber_goal = each(none, 6_000, 1_000_000_000_000)
  expect planned(forest).flow() == [4_000; 4]
}

test "decades with nothing old enough to cut don't hold back the rest" {
  var forest = row_of([100; 6])
  forest.council.min_harvest_age = 120
  forest.borders = []
  expect planned(forest).flow() == [0, 0, 3_000, 3_000]
}

test "two lean decades don't keep the others from the goal" {
  // Only the first three stands can be cut in the first two decades.
  var forest = row_of([70, 80, 90] + List.filled_by(36, id => Years(30 + id % 20)))
  for id in 0..39 { forest.stands[id].area = Area(5 + id * 7 % 13) }
  forest.stands[0].area = 20
  forest.borders = []
  forest.council.decades = 8
  forest.council.timber_goal = 4_000

  flow = make_plan(forest, rounds: 100, seed: each(1..=8)).flow()
  expect flow[2..].all(timber => 3_920 <= timber <= 4_080)
}

test "old forest is kept even though the goal is missed" {
  var forest = row_of([200; 8])
  forest.council.timber_goal = 2_000
  forest.council.min_old_forest_area = 30.01
  plan = planned(forest)
  expect plan.flow() == [1_000; 4] and plan.old_forest(3) == 40
}

test "the timber is left even though the goal is missed" {
  var forest = row_of([100; 8])
  forest.council.timber_goal = 2_000

  // Four stands that are never cut, and four that have had 30, 20, 10 and no years to regrow.
  forest.council.min_timber_left = 4_600
  plan = planned(forest)
  expect plan.flow() == [1_000; 4] and plan.timber_left(3) == 4_600
}

test "a forest with fewer stands than decades is still harvested" {
  expect planned(row_of([100, 100])).flow().sorted() == [0, 0, 1_000, 1_000]
}

test "a stand that's larger than an opening may be is left standing" {
  var forest = row_of([100])
  forest.stands[0].area = 20.01
  expect planned(forest).cuts == [[]]
}

test "a vast stand that can't be cut doesn't unsteady the rest" {
  var forest = square_of(6)
  forest.stands.push(Stand { ..stand_aged(100), area: 50_000 })
  expect planned(forest).flow() == [9_000; 4]
}

test "a forest with nothing to cut gets a plan" {
  expect planned(row_of([])).flow() == [0; 4]
  expect planned(row_of([12, 15])).flow() == [0; 4]
}

test "a plan keeps the model's rules, and is refused only if the sold cuts alone break them" (
  seed: u32,
) {
  var rng = random.new(seed)
  forest = any_forest(edit rng, 10)
  plan = make_plan(forest, rounds: 2, seed: seed) catch _ {
    expect not keeps_rules(forest, just_sold(forest))
    return
  }

  expect keeps_rules(forest, plan.cuts)
}

test "a stand that can never be cut, and the road to it, make no difference to the plan" (
  seed: u32,
) {
  var rng = random.new(seed)
  var forest = random_forest(edit rng, 8)

  // So the new stand isn't needed as old forest, and can stay too young.
  forest.council.min_old_forest_area = 0
  forest.council.min_harvest_age = 100
  alone = make_plan(forest, rounds: 1, seed: seed) catch _ { return }

  var road = Road { ..proposed_road(none, []), build_cost: rng.below(10_000_000) }
  var stand = Stand { ..stand_aged(150), area: 5, road: forest.network.roads.size }
  match rng.below(6) {
    0 => stand.is_protected = true
    1 => stand.road = none
    2 => stand.area = 50_000
    3 => stand.age = 25
    4 => stand.growth = Frozen.of(GrowthTable { points: [GrowthPoint { age: 0, stocking: 0 }] })
    else => road.crosses = [9]
  }

  protected = Stand { ..stand_aged(150), is_protected: true }
  network = Network { roads: forest.network.roads + [road] }
  larger = Forest { ..forest, stands: forest.stands + [stand, protected], network }
  expect make_plan(larger, rounds: 1, seed: seed).cuts == alone.cuts + [[], []]
}

test "a stand that a limit keeps even from a lone cut makes no difference to the plan" (seed: u32) {
  var rng = random.new(seed)
  var forest = random_forest(edit rng, 8)
  decades = forest.council.decades
  most_left = timber_left(forest, uncut(forest), decades - 1)
  forest.council.min_timber_left = most_left * rng.between(60, 100) / 100
  plan = make_plan(forest, rounds: 1, seed: seed) catch _ { return }

  var out_of_reach = copy forest
  for id in 0..8 {
    var cuts = uncut(forest), may_be_cut = false
    for decade in 0..decades {
      cuts[id] = [decade]
      may_be_cut = may_be_cut or keeps_rules(forest, cuts)
    }

    if not may_be_cut { out_of_reach.stands[id].road = none }
  }

  expect make_plan(out_of_reach, rounds: 1, seed: seed).cuts == plan.cuts
}

// In a few dozen rounds, the grouping often ends in a local best, with two roads sharing decades.
fn well_grouped(forest: Forest, seed: Int) -> Plan { make_plan(forest, rounds: 400, seed: seed) }

fn full_at(age: Years) -> Frozen<GrowthTable> {
  Frozen.of(GrowthTable { points: [GrowthPoint { age, stocking: 100 }] })
}

test "the stands on one road are cut in one decade" {
  var forest = row_of([100; 16])
  forest.borders = []
  forest.network = Network { roads: List.filled(4, existing_road(none)) }
  for id in 0..16 { forest.stands[id].road = id % 4 }

  plan = well_grouped(forest, each(1..=3))
  expect plan.flow() == [4_000; 4] and road_jobs(plan).size == 4
}

test "a costly road that may not be built doesn't scatter the work on the rest" {
  var forest = row_of([100; 17])
  forest.borders = []
  bridge = Road { ..proposed_road(none, [16]), build_cost: 5_000_000 }
  forest.network = Network { roads: List.filled(4, existing_road(none)) + [bridge] }
  for id in 0..16 { forest.stands[id].road = id % 4 }
  forest.stands[16].is_protected = true
  expect road_jobs(well_grouped(forest, each(1..=3))).size == 4
}

test "roads that the timber doesn't need, however dear, don't scatter the work on the rest" {
  set_time_limit(120s)
  seed = each(0..16)
  var rng = random.new(seed), roads = List.filled(4, existing_road(none))
  var stands = List.filled_by(16, id => Stand { ..stand_aged(100), road: id % 4 })
  for road in 4..rng.between(5, 10) {
    joins: RoadId? = if rng.chance(0.5) { none } else { rng.below(road) }
    cost = Cost(10.pow(rng.between(3, 12)))
    roads.push(
      if rng.chance(0.5) {
        Road { ..proposed_road(joins, []), build_cost: cost }
      } else {
        Road { ..existing_road(joins), open_cost: cost }
      }
    )

    stands += List.filled(rng.between(1, 8), Stand { ..stand_aged(100), road })
  }

  var forest = Forest { ..row_of([]), stands, network: Network { roads } }
  forest.council.timber_goal = 4_000
  plan = make_plan(forest, rounds: 1_000, seed: seed)
  expect plan.flow() == [4_000; 4] and road_cost(plan) == 40
}

test "the stands on one road are cut together in each rotation" {
  var forest = row_of([100; 8])
  forest.borders = []
  forest.network = Network { roads: List.filled(4, existing_road(none)) }
  forest.council.decades = 8
  forest.council.min_harvest_age = 30
  forest.council.max_cuts_per_stand = 2
  for id in 0..8 {
    forest.stands[id].road = id % 4
    forest.stands[id].growth = full_at(30)
  }

  plan = well_grouped(forest, each(1..=3))
  expect plan.flow() == [2_000; 8] and road_jobs(plan).size == 8
}

test "no road is built if later cuts can meet the goal without it" {
  var forest = row_of([100; 12])
  forest.network = Network { roads: [existing_road(none), proposed_road(0, [])] }
  forest.council.decades = 12
  forest.council.min_harvest_age = 30
  forest.council.max_cuts_per_stand = 3
  forest.council.timber_goal = 1_000
  for id in 0..12 {
    forest.stands[id].road = Size(id >= 4)
    forest.stands[id].growth = full_at(30)
  }

  plan = well_grouped(forest, each(1..=3))
  expect plan.flow() == [1_000; 12] and road_cost(plan) == 120
}

test "no road is built if the goal can be met without it" {
  var forest = row_of([100; 12])
  forest.council.timber_goal = 1_000
  forest.network = Network { roads: [existing_road(none), proposed_road(0, [])] }
  for id in 4..12 { forest.stands[id].road = 1 }

  plan = planned(forest)
  expect plan.flow() == [1_000; 4] and road_cost(plan) == 40
}

test "grouping never raises the cost of roads, or moves timber past the tolerance" (seed: u32) {
  var rng = random.new(seed)
  forest = any_forest(edit rng, 14)
  start = only_sold(forest) catch _ { return }
  rng = random.new(seed)
  steady = approved(forest, steadied(start, 2, edit rng).cuts)
  plan = make_plan(forest, rounds: 2, seed: seed)
  expect road_cost(plan) <= road_cost(steady)
  expect_timber_kept(steady, plan)
}

// The most that the leanest decade can have, found by trying every way to finish the schedule.
fn best_leanest_decade(forest: Forest, cuts: [Cuts]) -> Int {
  if cuts.size == forest.stands.size {
    return approve(forest, cuts).flow().sorted()[0] catch _ { -1 }
  }

  var choices: List<Cuts> = [[]], best = -1
  for decade in 0..forest.council.decades {
    choices += choices
      .filter(choice => choice.size < forest.council.max_cuts_per_stand)
      .map(choice => choice + [decade])
  }

  for choice in choices {
    best = max(best, best_leanest_decade(forest, cuts + [choice]))
  }

  best
}

// Asks for the highest steady flow, with no timber given up to save a road.
fn expect_best_leanest_decade(take forest: Forest) {
  forest.council.timber_goal = none
  forest.council.timber_tolerance_percent = 0

  // This is far below the command's default, but a few dozen rounds can end in a local best.
  leanest = make_plan(forest, rounds: 300, seed: 1).flow().sorted()[0] catch _ { -1 }
  expect leanest == best_leanest_decade(forest, [])
}

// Four stands that regrow to harvest age in one decade, with no old forest required.
fn quick_forest(decades: DecadeCount, max_cuts: CutLimit, edit rng: random.Rng) -> Forest {
  var forest = random_forest(edit rng, 4)
  forest.council.decades = decades
  forest.council.max_cuts_per_stand = max_cuts
  forest.council.min_harvest_age = 10
  forest.council.min_old_forest_area = 0
  forest
}

test "in a tiny forest, no schedule does better for the leanest decade" {
  var rng = random.new(each(0..30))
  var forest = random_forest(edit rng, 6)
  forest.council.decades = 2
  expect_best_leanest_decade(forest)
}

test "with later cuts and timber to be left, no schedule does better for the leanest decade" {
  var rng = random.new(each(0..20))
  var forest = quick_forest(decades: 4, max_cuts: 2, edit rng)
  forest.council.min_timber_left = timber_left(forest, uncut(forest), 3) / 4
  expect_best_leanest_decade(forest)
}

test "around sold cuts, no schedule does better for the leanest decade" {
  var rng = random.new(each(0..20))
  var forest = quick_forest(decades: 3, max_cuts: each(1, 2), edit rng)
  sell_stands(edit forest, edit rng)
  expect_best_leanest_decade(forest)
}

test "a first decade that's sold far past the goal doesn't keep the others from it" {
  var forest = row_of([100; 20])
  forest.borders = []
  forest.council.timber_goal = 2_000
  for id in 0..10 { forest.stands[id].is_sold = true }
  expect planned(forest).flow() == [10_000, 2_000, 2_000, 2_000]
}

// Each schedule that comes of moving one stand, or of swapping two.
fn small_changes(forest: Forest, cuts: [Cuts]) -> List<List<Cuts>> {
  var schedules = List<List<Cuts>>()
  for id in 0..cuts.size {
    for decade in 0..=forest.council.decades {
      var moved = copy cuts
      moved[id] = if decade < forest.council.decades { [decade] } else { [] }
      schedules.push(moved)
    }

    for other in 0..id {
      var swapped = copy cuts
      swapped.swap(id, other)
      schedules.push(swapped)
    }
  }

  schedules
}

test "in a young forest, no small change helps a decade unless a needier one pays for it" {
  var rng = random.new(each(0..30))
  var forest = random_forest(edit rng, 16)
  for id in 4..16 { forest.stands[id].age = rng.between(25, 45) }
  forest.council.decades = 6
  forest.council.min_harvest_age = 60
  forest.council.min_old_forest_area = 0
  forest.council.timber_tolerance_percent = 0  // No timber is given up to save a road.

  plan = make_plan(forest, rounds: 200, seed: 1) catch _ { return }
  for cuts in small_changes(forest, plan.cuts) {
    if misses(forest, cuts) < misses(forest, plan.cuts) { expect not keeps_rules(forest, cuts) }
  }
}
