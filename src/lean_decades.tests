// How the decades share what a tight limit lets the forest give.
import random
import ./forest { Cuts, Forest }
import ./model { flow_of, ground_in, keeps_rules, timber_left }
import ./planner { make_plan }
import ./samples { fir_forest }
import ./units { Area, StandArea, Years }

fn planned_flow(forest: Forest, rounds: Size, seed: Int) -> List<Int> {
  flow_of(forest, make_plan(forest, rounds, seed).cuts)
}

test "the first and last decades don't take the old forest that the middle ones need" {
  var forest = fir_forest(List.filled(300, (10, 300)))
  forest.council.decades = 20
  forest.council.min_old_forest_area = 2_680
  expect planned_flow(forest, rounds: 1_000, seed: each(1..=3)) == [18_000; 20]
}

test "one large cut doesn't take the timber that would serve several decades" {
  var forest = fir_forest([(20, 200), (7, 150), (8, 100), (9, 70), (6, 120)])
  forest.council.decades = 3
  forest.council.timber_tolerance_percent = 0
  forest.council.min_timber_left = 24_000
  expect make_plan(forest, rounds: 1_000, seed: each(1..=5)).cuts == [[], [0], [1], [], [2]]
}

test "early decades that share a few small stands don't leave the middle ones to go short" {
  set_time_limit(120s)
  early: List<(StandArea, Years)> = [(1, 330), (2, 330), (3, 330), (4, 330)]
  var forest = fir_forest(early + List.filled_by(100, i => (StandArea(5 + i % 21), Years(300))))
  forest.council.decades = 23
  forest.council.min_harvest_age = 330
  forest.council.min_old_forest_area = 1_314
  flow = planned_flow(forest, rounds: 3_000, seed: each(1..=3))
  expect flow[..3].min() == 2_700 and flow[3..].all(timber => timber >= 6_300)
}

type TightLimit = old_forest | timber_left | opening

// Sets the limit to just what the schedule needs.
fn tighten(edit forest: Forest, limit: TightLimit, cuts: [Cuts]) {
  decades = forest.council.decades
  grounds = List.filled_by(decades, decade => ground_in(forest, cuts, decade))
  match limit {
    :old_forest =>
      forest.council.min_old_forest_area = grounds.map(ground => ground.old_forest).sorted()[0]
    :timber_left => forest.council.min_timber_left = timber_left(forest, cuts, decades - 1)
    :opening => {
      // All of the stands touch, so the open ground is one opening.
      forest.council.max_opening_area = grounds.map(ground => ground.open).sorted()[decades - 1]
      for id in 0..cuts.size {
        for other in 0..id { forest.borders.push((id, other)) }
      }
    }
  }
}

// Hides a schedule that cuts the same area in every decade, among larger stands. Nothing is old
// enough before the `first` decade.
fn hide_even_schedule(
  limit: TightLimit,
  first: Size,
  edit rng: random.Rng,
) -> (Forest, List<Cuts>) {
  decades = first + rng.between(8, 14)
  var stands = List<(StandArea, Years)>(), hidden = List<Cuts>()
  for decade in first..decades {
    part = rng.between(4, 8)
    for area in [part, 12 - part, rng.between(13, 30), rng.between(13, 30)] {
      stands.push((Area(area), 300))
    }

    hidden.append([[decade], [decade], [], []])
  }

  var forest = fir_forest(stands)
  forest.council.decades = decades
  forest.council.min_harvest_age = 300 + 10 * first
  forest.council.regrowth_years = rng.between(30, 50)
  forest.council.old_forest_age = rng.between(50, 90)
  forest.council.max_cuts_per_stand = rng.between(1, 2)
  forest.council.timber_goal = if rng.chance(0.5) { none } else { rng.between(15_000, 50_000) }
  tighten(edit forest, limit, hidden)
  (forest, hidden)
}

test "whichever limit is tight, each decade gets nearly what a hidden, even schedule gives it" {
  set_time_limit(120s)
  seed = each(1..=4)
  var rng = random.new(seed)
  (forest, hidden) = hide_even_schedule(each(TightLimit.all), first: each(0, 2), edit rng)
  expect keeps_rules(forest, hidden)

  flow = planned_flow(forest, rounds: 1_000, seed: seed)
  for decade, timber in flow_of(forest, hidden) { expect flow[decade] * 10 >= timber * 9 }
}
