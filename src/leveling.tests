import ./draft { as_schedule }
import ./forest { Cuts }
import ./measures { misses }
import ./model { keeps_rules }
import ./plan { approve }
import ./random_forests { random_plan }
import ./samples { row_of }

test "from any plan, leveling keeps the rules, and never leaves the flow worse" (seed: u32) {
  var rng = random.new(seed)
  before = random_plan(edit rng, 10)
  forest = before.forest
  after = as_schedule(level_flow(Draft.new(before), 3, edit rng).cuts)
  expect keeps_rules(forest, after)
  expect misses(forest, after) <= misses(forest, before.cuts)
}

test "lifting a lean decade by a little doesn't bring a rich one down to it" {
  // Only the first two stands are old enough in the first decade.
  var forest = row_of([100, 100] + List.filled(400, 50)), rng = random.new(each(1..=3))
  forest.borders = []
  forest.council.decades = 2
  var cuts: List<Cuts> = List.filled(402, [1])
  cuts[0] = [0]
  var draft = Draft.new(approve(forest, cuts))
  draft.adopt(improve(draft, Lift.new(draft, DecadeSet.span(0, 2), 1_000), 200, edit rng))
  expect draft.timber[0] == 2_000 and draft.timber[1] >= 230_000
}
