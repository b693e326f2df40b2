// How the decades share what a tight limit lets the forest give.
import ./forest { Forest }
import ./model { flow_of }
import ./planner { make_plan }
import ./samples { fir_forest }

fn planned_flow(forest: Forest, rounds: Size, seed: Int) -> List<Int> {
  flow_of(forest, make_plan(forest, rounds, seed).cuts)
}

test "the first and last decades don't take the old forest that the middle ones need" {
  var forest = fir_forest(List.filled(300, (10, 300)))
  forest.council.decades = 20
  forest.council.min_old_forest_area = 2_680
  expect planned_flow(forest, rounds: 1_000, seed: each(1..=3)) == [18_000; 20]
}

test "one large cut doesn't take the timber that would serve several decades" {
  var forest = fir_forest([(20, 200), (7, 150), (8, 100), (9, 70), (6, 120)])
  forest.council.decades = 3
  forest.council.timber_tolerance_percent = 0
  forest.council.min_timber_left = 24_000
  expect make_plan(forest, rounds: 1_000, seed: each(1..=5)).cuts == [[], [0], [1], [], [2]]
}
