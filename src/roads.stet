// The access roads. Each one leaves the public highway or another road, so they form a tree, and
// timber has one way out.
import ./units { Cost }

// Positions in the forest's lists of roads and of stands.
pub type RoadId = Size
pub type StandId = Size

pub type RoadStatus = existing | proposed

pub data Road {
  name: Text,
  joins: RoadId?,  // This is none for a road that meets the public highway.
  status: RoadStatus,
  build_cost: Cost,  // Paid once, in the first decade that a proposed road is needed.
  open_cost: Cost,   // Paid in each decade that the road carries timber.
  crosses: List<StandId>,
}

// A road comes after the one that it joins, which rules out a loop.
pub data Network { roads: List<Road> }
  where every id, road in roads {
    if road.joins is some(next) { next < id }
  }

// Whether timber that's loaded on `start` travels over `road` on its way out.
pub spec fn Network.leads_over(self, start: Int, road: Int) -> Bool {
  decreases start

  if not 0 <= start < @roads.size { return false }
  start == road or (@roads[start].joins is some(next) and @leads_over(next, road))
}

// Returns the roads from `start` to the highway.
pub fn Network.route(self, start: RoadId) -> List<RoadId> {
  require start < @roads.size
  claim every road: RoadId { result.has(road) == @leads_over(start, road) }
  claim every road in result { road < @roads.size }
  claim every at, road in result {
    every earlier in 0..at { result[earlier] > road }
  }

  var route = List<RoadId>(), current = start
  loop {
    invariant every road: RoadId {
      @leads_over(start, road) == (route.has(road) or @leads_over(current, road))
    }

    route.push(current)
    current = @roads[current].joins else return route
  }
}
