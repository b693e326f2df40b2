import ./draft { as_schedule }
import ./model { keeps_rules }
import ./plan { Plan, approve }
import ./random_forests { random_plan }
import ./roadwork { road_jobs }

fn Plan.road_cost(self) -> Int { road_jobs(self).sum(job => job.cost) }

test "from any plan, sparing roads keeps the rules and the timber, and never costs more" (
  seed: u32,
) {
  var rng = random.new(seed)
  before = random_plan(edit rng, 10)
  forest = before.forest
  draft = Draft.new(before)
  spared = spare_roads(draft, Targets.new(draft), 6, edit rng)
  expect keeps_rules(forest, as_schedule(spared.cuts))

  after = approve(forest, as_schedule(spared.cuts))
  expect after.road_cost() <= before.road_cost()

  bill = Bill.new(spared)
  expect bill.total() == after.road_cost()
  expect bill.built == road_jobs(after).filter(job => job.builds_road).map(job => job.road).sorted()

  percent = forest.council.timber_tolerance_percent
  for decade in 0..forest.council.decades {
    had = before.timber(decade)
    goal = forest.council.timber_goal else had
    target = if (had - goal).abs() * 100 <= goal * percent { goal } else { had }
    expect (after.timber(decade) - target).abs() * 100 <= target * percent
  }
}
