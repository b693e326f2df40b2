import random
import ./model { flow_of }
import ./random_forests { random_plan }
import ./roads { Network }
import ./samples { existing_road, proposed_road, row_of }

test "a cut is refused if the stand is protected, barred, out of reach or too young" {
  var forest = row_of([90, 90, 90, 45])
  forest.network = Network { roads: [existing_road(none), proposed_road(0, [0])] }
  forest.stands[0].is_protected = true
  forest.stands[1].road = 1
  forest.stands[2].road = none

  expect approve(forest, [[0], [], [], []]) fails :cut_not_allowed(0, :barrier(:protected))
  expect approve(forest, [[], [0], [], []]) fails :cut_not_allowed(1, :barrier(:barred_road(1, 0)))
  expect approve(forest, [[], [], [0], []]) fails :cut_not_allowed(2, :barrier(:no_road))
  expect approve(forest, [[], [], [], [1]]) fails :cut_not_allowed(3, :too_young)
  expect approve(forest, [[], [], [], [2]]).stands_cut_in(2) == [3]
}

test "a schedule is refused if it moves or drops a sold cut" {
  var forest = row_of([90, 90])
  forest.stands[1].is_sold = true
  expect approve(forest, [[0], []]) fails :sold_cut_missing(1)
  expect approve(forest, [[0], [1]]) fails :sold_cut_missing(1)
  expect only_sold(forest).cuts == [[], [0]]
}

test "a cut after the plan's last decade is refused" {
  expect approve(row_of([90]), [[4]]) fails :cut_not_allowed(0, :after_last_decade)
}

test "a later cut is refused if it's one too many, or the stand hasn't regrown" {
  var forest = row_of([90])
  forest.council.decades = 20
  expect approve(forest, [[0, 7]]) fails :cut_not_allowed(0, :too_many_cuts)

  forest.council.max_cuts_per_stand = 2
  expect approve(forest, [[0, 7]]).timber(7) == 600
  expect approve(forest, [[0, 6]]) fails :cut_not_allowed(0, :too_young)
  expect approve(forest, [[0, 7, 14]]) fails :cut_not_allowed(0, :too_many_cuts)
}

test "a later cut opens the ground again, and ends its time as old forest" {
  var forest = row_of([90, 90, 90])
  forest.council.decades = 20
  forest.council.max_cuts_per_stand = 2
  expect approve(forest, [[9], [0, 10], [9]]) fails :opening_too_large(10, _)

  forest.council.old_forest_age = 60
  forest.council.min_old_forest_area = 20
  expect approve(forest, [[0], [10], []]).old_forest(12) == 20
  expect approve(forest, [[0, 12], [10], []]) fails :too_little_old_forest(12, _)
}

test "an opening may reach the limit, but not pass it" {
  var forest = row_of([90, 90, 90])
  expect approve(forest, [[0], [0], [2]]).open_ground(1) == 20
  expect approve(forest, [[0], [0], [1]]) fails :opening_too_large(1, _)

  forest.stands[0].area = 10.01
  expect approve(forest, [[0], [0], [2]]) fails :opening_too_large(0, _)
}

test "old forest can be cut only once other forest has grown old in its place" {
  var forest = row_of([200, 130])
  forest.council.min_old_forest_area = 10
  expect approve(forest, [[1], []]) fails :too_little_old_forest(1, _)
  expect approve(forest, [[2], [0]]) fails :too_little_old_forest(2, _)
  expect approve(forest, [[2], []]).old_forest(each(0..4)) == 10
}

test "the timber left may fall to the limit in the last decade, and below it earlier" {
  var forest = row_of([90, 90])
  forest.council.min_timber_left = 1_300
  plan = approve(forest, [[0], []])
  expect plan.timber_left(0) == 1_000 and plan.timber_left(3) == 1_300

  forest.council.min_timber_left = 1_301
  expect approve(forest, [[0], []]) fails :too_little_timber_left(1_300)
}

test "an uncut forest's other breaches are named before its timber left" {
  var forest = row_of([90])
  forest.council.min_timber_left = 1_001
  expect only_sold(forest) fails :too_little_timber_left(1_000)

  forest.council.min_old_forest_area = 1
  expect only_sold(forest) fails :too_little_old_forest(0, _)
}

test "a forest can break a limit before anything is cut" {
  expect only_sold(row_of([1, 2, 3])) fails :opening_too_large(0, _)
}

test "each decade's figures follow from the cuts" {
  plan = approve(row_of([200, 70, 140, 5]), [[2], [1], [], []])
  expect List.filled_by(4, decade => plan.timber(decade)) == [0, 800, 1000, 0]
  expect List.filled_by(4, decade => plan.open_ground(decade)) == [10, 10, 20, 10]
  expect List.filled_by(4, decade => plan.old_forest(decade)) == [10, 20, 10, 10]
  expect List.filled_by(4, decade => plan.timber_left(decade)) == [2950, 2250, 1450, 1750]
}

test "the timber left is known after the longest plan" {
  var forest = row_of([90, 90])
  forest.council.decades = 100
  expect approve(forest, [[99], [97]]).timber_left(99) == 200
}

test "each decade's timber is the model's" (seed: u32) {
  var rng = random.new(seed)
  plan = random_plan(edit rng, 8)
  expected = flow_of(plan.forest, plan.cuts)
  expect List.filled_by(expected.size, decade => plan.timber(decade)) == expected
}
