import random
import ./audit { expected_tables }
import ./growth { GrowthPoint, GrowthTable }
import ./model { reason_standing }
import ./plan { approve, only_sold }
import ./random_forests { random_plan }
import ./roads { Network }
import ./samples { existing_road, proposed_road, row_of }

test "the whole report, for a plan that was worked out by hand" {
  var forest = row_of([200, 70, 140, 60])
  forest.council.timber_goal = 790
  forest.network = Network { roads: [existing_road(none), proposed_road(0, [1])] }
  forest.stands[0].road = 1
  forest.stands[2].is_protected = true

  expect as_text(approve(forest, [[2], [1], [], [2]])) == """
    Openings: at most 20.00 each
    Old forest: at least 0.00
    Timber goal: 790 a decade, give or take 2%

    Decades
    decade  timber  goal          open ground  largest opening  old forest  road cost  timber left
         1       0  short by 790         0.00             0.00       10.00          0         3500
         2     800  met                 10.00            10.00       20.00         10         2800
         3    1800  over by 1010        30.00            20.00       10.00        520         1100
         4       0  short by 790        20.00            10.00       10.00          0         1400

    Harvests
    decade  road  stand   area  age  timber
         2  main  s1     10.00   80     800
         3  main  s3     10.00   80     800
         3  spur  s0     10.00  220    1000

    Road work
    decade  road  work   cost  stands  timber
         2  main  open     10       1     800
         3  main  open     10       2    1800
         3  spur  build   510       1    1000

    Left standing
    stand   area  reason
    s2     10.00  protected

    """
}

fn reasons(plan: Plan) -> List<Text> { standing_table(plan).rows.map(row => row[2]) }

test "a stand that could never be cut says why" {
  var forest = row_of([90, 90, 90, 90, 29, 90])
  forest.network = Network { roads: [existing_road(none), proposed_road(0, [0])] }
  forest.stands[0].is_protected = true
  forest.stands[1].road = 1
  forest.stands[2].road = none
  forest.stands[3].area = 21
  forest.stands[5].growth = Frozen.of(GrowthTable { points: [GrowthPoint { age: 0, stocking: 0 }] })

  expect reasons(only_sold(forest)) == [
    "protected",
    "new road spur would cross protected stand s0",
    "no road",
    "larger than an opening may be",
    "too young",
    "no timber",
  ]
}

test "a stand that the rest of the plan leaves no room for says why" {
  var forest = row_of([90, 200, 90])
  forest.council.decades = 2
  expect reasons(approve(forest, [[0], [], [0]])) == ["would make too large an opening"]

  forest.council.decades = 3
  expect reasons(approve(forest, [[0], [], [0]])) == ["allowed, but not chosen"]

  forest.council.min_old_forest_area = 10
  expect reasons(approve(forest, [[0], [], [0]])) == ["needed as old forest"]
}

test "a stand's reason names two limits if one is in the way at first, and the other later" {
  var forest = row_of([90, 200, 90, 130])
  forest.council.min_old_forest_area = 10
  expect reasons(approve(forest, [[2], [], [2], []]))[0]
    == "needed as old forest, or would make too large an opening"
}

test "three limits may each be in the way in their own decade" {
  var forest = row_of([90, 200, 90, 140])
  forest.council.min_old_forest_area = 10
  forest.council.min_timber_left = 2_600
  expect reasons(approve(forest, [[0], [], [0], []]))[0]
    == "needed as old forest, or would make too large an opening, or needed for the timber left"
}

test "the limits on cuts and on the timber left are given after the goal" {
  var forest = row_of([90])
  forest.council.min_timber_left = 1
  expect as_text(only_sold(forest)).contains("kept steady\nTimber left: at least 1\n\nDecades\n")

  forest.council.max_cuts_per_stand = 2
  expect as_text(only_sold(forest))
    .contains("kept steady\nCuts: at most 2 for each stand\nTimber left: at least 1\n\nDecades\n")
}

// Checks the reasons in a random plan, and returns them.
fn checked_reasons(seed: Int) -> List<Text> {
  var rng = random.new(seed), expected = List<Text>()
  plan = random_plan(edit rng, 9)
  for id, cuts in plan.cuts {
    if cuts.is_empty() { expected.push(reason_standing(plan.forest, plan.cuts, id)) }
  }

  expect reasons(plan) == expected
  expected
}

test "with later cuts, every table is the model's" (seed: u32) {
  var rng = random.new(seed)
  plan = random_plan(edit rng, 9)
  expected = expected_tables(plan.forest, plan.cuts)
  expect decades_table(plan).rows == expected.decades and roads_table(plan).rows == expected.roads
  expect harvests_table(plan).rows.sorted() == expected.harvests.sorted()
}

test "each stand's reason is the model's" (seed: u32) { _ = checked_reasons(seed) }

test "the random plans reach every reason, and every pair of limits" {
  var seen = Set<Text>()
  for seed in 0..300 {
    for reason in checked_reasons(seed) {
      seen.add(if reason.starts_with("new road") { "new road" } else { reason })
    }
  }

  expect seen.count(reason => reason.count(", or ") < 2) == 13
}

test "a name can't break a CSV, or run as a formula" {
  var forest = row_of([15, 15])
  forest.stands[0].name = "Elk Creek, east"
  forest.stands[1].name = "=1+1"
  expect csv.rows(as_csv(only_sold(forest), :standing), ',') == [
    ["stand", "area", "reason"],
    ["Elk Creek, east", "10.00", "too young"],
    ["'=1+1", "10.00", "too young"],
  ]
}

test "an opening's stands are named in the order of stands.csv" {
  var forest = row_of([1, 1, 1])
  forest.borders = [(0, 2), (2, 1)]
  message = as_text(only_sold(forest)) catch breach { refusal_text(forest, breach) }
  expect message
    == "no plan can keep the limits: even if nothing is cut, "
      + "decade 1 has an opening of 30.00 (s0, s1, s2), and the limit is 20.00"
}

test "a refusal names every stand in the opening, and no other" {
  forest = row_of([1, 90, 1, 1, 1, 1, 1, 90, 1])
  message = as_text(only_sold(forest)) catch breach { refusal_text(forest, breach) }
  expect message
    == "no plan can keep the limits: even if nothing is cut, "
      + "decade 1 has an opening of 50.00 (s2, s3, s4, s5, s6), and the limit is 20.00"
}
