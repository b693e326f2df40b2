// What the tests of the search judge a plan by. None of it calls the search's own code.
import ./forest { Cuts, Forest }
import ./model { flow_of }
import ./plan { Plan }
import ./roads { RoadId }
import ./roadwork { road_jobs }

pub fn road_cost(plan: Plan) -> Int { road_jobs(plan).sum(job => job.cost) }

pub fn built_by(plan: Plan) -> List<RoadId> {
  road_jobs(plan).filter(job => job.builds_road).map(job => job.road).sorted()
}

// How far each decade is from the goal, or from plenty if there's none, with the furthest first.
pub fn misses(forest: Forest, cuts: [Cuts]) -> List<Int> {
  goal = forest.council.timber_goal else 1_000_000
  flow_of(forest, cuts).map(timber => (timber - goal).abs()).sorted().reversed()
}

// A decade that met the goal still meets it, and any other is within the tolerance of what it had.
pub fn expect_timber_kept(before: Plan, after: Plan) {
  council = before.forest.council
  percent = council.timber_tolerance_percent
  for decade in 0..council.decades {
    had = before.timber(decade)
    goal = council.timber_goal else had
    target = if (had - goal).abs() * 100 <= goal * percent { goal } else { had }
    expect (after.timber(decade) - target).abs() * 100 <= target * percent
  }
}
