// The work on roads that a plan calls for.
import ./plan { Plan }
import ./roads { Road, RoadId, StandId }
import ./units { Decade }

// One road's use in one decade.
pub data RoadJob {
  decade: Decade,
  road: RoadId,
  builds_road: Bool,
  cost: Int,
  stands: List<StandId>,  // All whose timber it carries, including those on the roads beyond it.
}

// Whether the stand is cut in the decade, and its timber goes out over the road.
spec fn carries(plan: Plan, road: Int, decade: Int, stand: Int) -> Bool {
  0 <= stand < plan.cuts.size
    and (any cut in plan.cuts[stand] { cut == decade })
    and plan.forest.stands[stand].road is some(start)
    and plan.forest.network.leads_over(start, road)
}

spec fn is_used(plan: Plan, road: Int, decade: Int) -> Bool {
  any stand in 0..plan.cuts.size { carries(plan, road, decade, stand) }
}

spec fn is_used_before(plan: Plan, road: Int, decade: Int) -> Bool {
  any earlier in 0..decade { is_used(plan, road, earlier) }
}

// Whether the job is needed, and has the right stands, work and cost.
spec fn RoadJob.is_right_for(self, plan: Plan) -> Bool {
  road = plan.forest.network.roads.get(@road) else return false
  is_used(plan, @road, @decade)
    and @stands == range_list(0, plan.cuts.size).filter(id => carries(plan, @road, @decade, id))
    and @builds_road == (road.status is :proposed and not is_used_before(plan, @road, @decade))
    and @cost == road.open_cost + if @builds_road { road.build_cost } else { 0 }
}

spec fn RoadJob.is_before(self, decade: Int, road: Int) -> Bool {
  @decade < decade or (@decade == decade and @road < road)
}

spec fn are_in_order(jobs: [RoadJob]) -> Bool {
  every at, job in jobs {
    every earlier in 0..at { jobs[earlier].is_before(job.decade, job.road) }
  }
}

spec fn has_job(jobs: [RoadJob], road: Int, decade: Int) -> Bool {
  any job in jobs { job.road == road and job.decade == decade }
}

// Returns the jobs in order of their decades.
pub fn road_jobs(plan: Plan) -> List<RoadJob> {
  // There's one job for each road in each decade that it's used, and there are no others.
  claim every job in result { job.is_right_for(plan) }
  claim are_in_order(result)
  claim every decade in 0..plan.forest.council.decades {
    every road in 0..plan.forest.network.roads.size {
      if is_used(plan, road, decade) { has_job(result, road, decade) }
    }
  }

  // No new road is built across a protected stand.
  claim every job in result {
    plan.forest.network.roads.get(job.road) is some(road)
      and not plan.forest.disturbs_protected(road)
  }

  // No truck is sent down a road that isn't there yet, and no road is paid for twice.
  claim every job in result {
    plan.forest.network.roads[job.road].status is :existing or any other in result {
      other.builds_road and other.road == job.road and other.decade <= job.decade
    }
  }

  claim every at, job in result {
    every other in result[..at] { not (other.road == job.road and job.builds_road) }
  }

  roads = plan.forest.network.roads
  var jobs = List<RoadJob>(), is_built = roads.map(road => road.status is :existing)
  for decade in 0..plan.forest.council.decades {
    invariant is_built.size == roads.size and every road, built in is_built {
      built == (roads[road].status is :existing or is_used_before(plan, road, decade))
    }

    invariant every road, built in is_built {
      if built and roads[road].status is :proposed {
        any job in jobs { job.builds_road and job.road == road }
      }
    }

    for id, stands in stands_by_road(plan, decade) {
      invariant are_in_order(jobs)
        and every job in jobs { job.is_right_for(plan) and job.is_before(decade, id) }

      invariant every road in 0..id {
        if is_used(plan, road, decade) { has_job(jobs, road, decade) }
      }

      if stands.is_empty() { continue }
      builds_road = not is_built[id]
      cost = roads[id].open_cost + if builds_road { roads[id].build_cost } else { 0 }
      jobs.push(RoadJob { decade, road: id, builds_road, cost, stands })
      is_built[id] = true
    }
  }

  jobs
}

// For each road, the stands whose timber it carries in the decade.
fn stands_by_road(plan: Plan, decade: Decade) -> List<List<StandId>> {
  claim result.size == plan.forest.network.roads.size
  claim every road, stands in result {
    stands == range_list(0, plan.cuts.size).filter(id => carries(plan, road, decade, id))
  }

  claim every road, stands in result { stands.is_empty() == not is_used(plan, road, decade) }
  claim every id, road in plan.forest.network.roads {
    if plan.forest.disturbs_protected(road) { result[id].is_empty() }
  }

  network = plan.forest.network
  var carried = List.filled(network.roads.size, List<StandId>())
  for stand, cuts in plan.cuts {
    invariant carried.size == network.roads.size and every road, stands in carried {
      stands == range_list(0, stand).filter(id => carries(plan, road, decade, id))
    }

    if not cuts.has(decade) { continue }
    route = network.route(plan.road_to(stand))
    spec before = carried
    for at, road in route {
      invariant carried.size == before.size and every other, stands in carried {
        stands == if route[..at].has(other) { before[other] + [stand] } else { before[other] }
      }

      carried[road].push(stand)
    }
  }

  carried
}
