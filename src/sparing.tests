import ./draft { as_schedule }
import ./measures { built_by, expect_timber_kept, road_cost }
import ./model { keeps_rules }
import ./plan { approve }
import ./random_forests { random_plan }

test "from any plan, sparing roads keeps the rules and the timber, and never costs more" (
  seed: u32,
) {
  var rng = random.new(seed)
  before = random_plan(edit rng, 10)
  forest = before.forest
  draft = Draft.new(before)
  spared = spare_roads(draft, Targets.new(draft), 6, edit rng)
  expect keeps_rules(forest, as_schedule(spared.cuts))

  after = approve(forest, as_schedule(spared.cuts))
  expect road_cost(after) <= road_cost(before)
  expect_timber_kept(before, after)

  bill = Bill.new(spared)
  expect bill.total == road_cost(after) and bill.by_road.sum() == bill.total
  expect bill.built == built_by(after)
}
