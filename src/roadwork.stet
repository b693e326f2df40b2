// The work on roads that a plan calls for.
import ./plan { Plan }
import ./roads { RoadId, StandId }
import ./units { Decade }

// One road's use in one decade.
pub data RoadJob {
  decade: Decade,
  road: RoadId,
  builds_road: Bool,
  cost: Int,
  stands: List<StandId>,  // All whose timber it carries, including those on the roads beyond it.
}

// Returns the jobs in order of their decades.
pub fn road_jobs(plan: Plan) -> List<RoadJob> {
  // No new road is built across a protected stand.
  claim every job in result {
    plan.forest.network.roads.get(job.road) is some(road)
      and not plan.forest.disturbs_protected(road)
  }

  roads = plan.forest.network.roads
  var jobs = List<RoadJob>(), is_built = roads.map(road => road.status is :existing)
  for decade in 0..plan.forest.council.decades {
    for id, stands in stands_by_road(plan, decade) {
      if stands.is_empty() { continue }
      builds_road = not is_built[id]
      cost = roads[id].open_cost + if builds_road { roads[id].build_cost } else { 0 }
      jobs.push(RoadJob { decade, road: id, builds_road, cost, stands })
      is_built[id] = true
    }
  }

  jobs
}

// For each road, the stands whose timber it carries in the decade.
fn stands_by_road(plan: Plan, decade: Decade) -> List<List<StandId>> {
  claim result.size == plan.forest.network.roads.size
  claim every id, road in plan.forest.network.roads {
    if plan.forest.disturbs_protected(road) { result[id].is_empty() }
  }

  network = plan.forest.network
  var carried = List.filled(network.roads.size, List<StandId>())
  for stand in plan.stands_cut_in(decade) {
    for road in network.route(plan.road_to(stand)) { carried[road].push(stand) }
  }

  carried
}
