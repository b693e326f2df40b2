// What a draft's roads really cost. Drafts are ranked by this, and it's the total that the report
// shows if the draft becomes the plan.
import ./decade_set { DecadeSet, no_decades }
import ./draft { Change, Draft }
import ./roads { Network, Road, RoadId }

// What a draft spends in all and on each road, and the proposed ones that it builds.
pub data Bill { total: Int, by_road: List<Int>, built: List<RoadId> }

pub fn Bill.new(draft: Draft) -> Bill {
  network = draft.forest.network
  traffic = Traffic.new(draft)
  var bill = Bill { total: traffic.total_cost(network), by_road: [], built: [] }
  for id, open_in in traffic.open_in(network) {
    road = network.roads[id]
    bill.by_road.push(cost_of(road, open_in))
    if road.status is :proposed and not open_in.is_empty() { bill.built.push(id) }
  }

  bill
}

fn cost_of(road: Road, open_in: DecadeSet) -> Int {
  if open_in.is_empty() { 0 } else { road.build_cost + road.open_cost * open_in.size() }
}

// A new road marks the land for good, so fewer of them settle a tie.
pub fn Bill.is_better_than(self, other: Bill) -> Bool {
  (@total, @built.size) < (other.total, other.built.size)
}

// The cuts whose timber is loaded on each road, leaving out what only passes over it. A search
// records its moves here, so that it can have the total without going through every stand.
pub type Traffic {
  roads: List<RoadId?>,        // For each stand.
  stands: List<List<Int>>,     // For each road, and then each decade.
  loaded_in: List<DecadeSet>,  // For each road, the decades in which it has any.
}

pub fn Traffic.new(draft: Draft) -> Traffic {
  road_count = draft.forest.network.roads.size
  var traffic = Traffic {
    roads: draft.forest.stands.map(stand => stand.road),
    stands: List.filled(road_count, List.filled(draft.forest.council.decades, 0)),
    loaded_in: List.filled(road_count, no_decades),
  }

  for change in draft.as_move() { traffic.record(change) }
  traffic
}

pub fn Traffic.record(edit self, change: Change) {
  road = @roads[change.stand] else return
  for decade in change.added().union(change.dropped()) {
    @stands[road][decade] += change.cuts_added_in(decade)
    others = @loaded_in[road].without(decade)
    @loaded_in[road] = if @stands[road][decade] > 0 { others.adding(decade) } else { others }
  }
}

// For each road, the decades in which it carries timber.
pub fn Traffic.open_in(self, network: Network) -> List<DecadeSet> {
  on_the_way_out(network, @loaded_in)
}

pub fn Traffic.total_cost(self, network: Network) -> Int {
  var total = 0
  for id, open_in in @open_in(network) { total += cost_of(network.roads[id], open_in) }
  total
}

// Gives each road the decades of all those beyond it, as well as its own.
pub fn on_the_way_out(network: Network, take decades: List<DecadeSet>) -> List<DecadeSet> {
  for id, road in reverse network.roads {
    if road.joins is some(next) { decades[next] = decades[next].union(decades[id]) }
  }

  decades
}
