// The charges that steer a search toward cheap roads. Nobody pays them: the real costs are in
// bill.stet. A real cost only falls when a road's last stand leaves, which gives a search nothing
// to follow, while a charge falls with each stand.
import ./bill { on_the_way_out }
import ./decade_set { DecadeSet, no_decades }
import ./draft { Change, Draft, each_decade }
import ./roads { Network, Road }
import ./stretches { Load, Stretches }

// Whether a search is charged for building roads, or takes them as built already.
pub type Building = charged | free

fn Building.cost_of(self, road: Road) -> Int {
  if self is :charged { road.build_cost } else { 0 }
}

// The charges for building roads, and for opening them in each decade.
pub type Charges {
  building: Building,
  to_build: Stretches,
  built: Load,
  to_open: Stretches,
  opened: List<Load>,

  // What it takes to use an average road once. The search overlooks savings that are far below it.
  pub readonly typical_cost: F64,
}

pub fn Charges.new(draft: Draft, building: Building) -> Charges {
  to_build = Stretches.new(draft.forest, road => building.cost_of(road))
  to_open = Stretches.new(draft.forest, road => road.open_cost)
  built = to_build.no_load()
  opened = List.filled(draft.forest.council.decades, to_open.no_load())
  typical_cost = mean_cost(draft.forest.network, usable_in(draft), building)
  var charges = Charges { building, to_build, built, to_open, opened, typical_cost }
  for change in draft.as_move() { charges.record(change) }
  charges
}

pub fn Charges.record(edit self, change: Change) {
  @to_build.add(edit @built, change.stand, change.cuts_added())
  for decade in change.added().union(change.dropped()) {
    @to_open.add(edit @opened[decade], change.stand, change.cuts_added_in(decade))
  }
}

pub fn Charges.added_by(self, move: [Change]) -> F64 {
  var added = @to_build.added_charge(@built, move, change => change.cuts_added())
  each_decade(move, decade => {
    added += @to_open.added_charge(@opened[decade], move, change => change.cuts_added_in(decade))
  })

  added
}

// Lowers the typical cost to that of the roads that are open in some decade, if they're cheaper.
pub fn Charges.scale_down_to(edit self, network: Network, open_in: [DecadeSet]) {
  @typical_cost = min(@typical_cost, mean_cost(network, open_in, @building))
}

// For each road, the first decades in which it could carry the timber of the available stands.
fn usable_in(draft: Draft) -> List<DecadeSet> {
  var decades = List.filled(draft.forest.network.roads.size, no_decades)
  for stand, earliest in draft.earliest {
    first = earliest else continue
    road = draft.road_to(stand)
    decades[road] = decades[road].adding(first)
  }

  on_the_way_out(draft.forest.network, decades)
}

// Leaves out the roads that have no decade of use.
fn mean_cost(network: Network, used_in: [DecadeSet], building: Building) -> F64 {
  var total = 0, count = 0
  for id, road in network.roads {
    if used_in[id].is_empty() { continue }
    total += road.open_cost + building.cost_of(road)
    count += 1
  }

  // Straying from the timber targets is priced by this, even if the roads cost nothing.
  max(F64(total) / F64(max(count, 1)), 1.0)
}
