// The aims that group work by road. Opening a road costs the same for one stand as for many, so the
// cheapest schedule is one that cuts a road's stands together.
import ./annealing { Aim }
import ./decade_set { DecadeSet, no_decades }
import ./draft { Change, Draft, each_decade }
import ./flow { Pass, SteadyFlow }
import ./roads { Network, Road, RoadId }
import ./stretches { Load, Stretches }
import ./targets { Targets }
import ./units { Decade }

// The timber that's loaded on each road, leaving out what only passes over it.
type Traffic {
  roads: List<RoadId?>,        // For each stand.
  stands: List<List<Int>>,     // For each road, and then each decade.
  loaded_in: List<DecadeSet>,  // For each road, the decades in which it has any.
}

fn Traffic.new(draft: Draft) -> Traffic {
  road_count = draft.forest.network.roads.size
  var traffic = Traffic {
    roads: draft.forest.stands.map(stand => stand.road),
    stands: List.filled(road_count, List.filled(draft.forest.council.decades, 0)),
    loaded_in: List.filled(road_count, no_decades),
  }

  for change in as_move(draft) { traffic.record(change) }
  traffic
}

// The move that makes all of the draft's cuts in a forest that has none.
fn as_move(draft: Draft) -> List<Change> {
  List.filled_by(draft.cuts.size, stand => Change {
    stand,
    from: no_decades,
    to: draft.cuts[stand],
  })
}

fn Traffic.record(edit self, change: Change) {
  road = @roads[change.stand] else return
  for decade in change.added().union(change.dropped()) {
    @stands[road][decade] += cuts_added_in(change, decade)
    others = @loaded_in[road].without(decade)
    @loaded_in[road] = if @stands[road][decade] > 0 { others.adding(decade) } else { others }
  }
}

// For each road, the decades in which it carries timber.
fn Traffic.open_in(self, network: Network) -> List<DecadeSet> {
  on_the_way_out(network, @loaded_in)
}

// Gives each road the decades of all those beyond it, as well as its own.
fn on_the_way_out(network: Network, take decades: List<DecadeSet>) -> List<DecadeSet> {
  for id, road in reverse network.roads {
    if road.joins is some(next) { decades[next] = decades[next].union(decades[id]) }
  }

  decades
}

fn cost_of(road: Road, open_in: DecadeSet) -> Int {
  if open_in.is_empty() { 0 } else { road.build_cost + road.open_cost * open_in.size() }
}

// What a draft spends on each road, and the proposed ones that it builds.
pub data Bill { by_road: List<Int>, built: List<RoadId> }

pub fn Bill.new(draft: Draft) -> Bill {
  network = draft.forest.network
  var bill = Bill { by_road: [], built: [] }
  for id, open_in in Traffic.new(draft).open_in(network) {
    road = network.roads[id]
    bill.by_road.push(cost_of(road, open_in))
    if road.status is :proposed and not open_in.is_empty() { bill.built.push(id) }
  }

  bill
}

// A new road marks the land for good, so fewer of them settle a tie.
pub fn Bill.is_better_than(self, other: Bill) -> Bool {
  (@by_road.sum(), @built.size) < (other.by_road.sum(), other.built.size)
}

fn cuts_added(change: Change) -> Int { change.to.size() - change.from.size() }

fn cuts_added_in(change: Change, decade: Decade) -> Int {
  Int(change.to.has(decade)) - Int(change.from.has(decade))
}

// The charges for building roads, and for opening them in each decade.
type Charges { to_build: Stretches, built: Load, to_open: Stretches, opened: List<Load> }

fn Charges.new(draft: Draft, charges_for_building: Bool) -> Charges {
  to_build =
    Stretches.new(draft.forest, road => if charges_for_building { road.build_cost } else { 0 })
  to_open = Stretches.new(draft.forest, road => road.open_cost)
  built = to_build.no_load()
  opened = List.filled(draft.forest.council.decades, to_open.no_load())
  var charges = Charges { to_build, built, to_open, opened }
  for change in as_move(draft) { charges.record(change) }
  charges
}

fn Charges.record(edit self, change: Change) {
  @to_build.add(edit @built, change.stand, cuts_added(change))
  for decade in change.added().union(change.dropped()) {
    @to_open.add(edit @opened[decade], change.stand, cuts_added_in(change, decade))
  }
}

fn Charges.added_by(self, move: [Change]) -> F64 {
  var added = @to_build.added_charge(@built, move, cuts_added)
  each_decade(move, decade => {
    added += @to_open.added_charge(@opened[decade], move, change => cuts_added_in(change, decade))
  })

  added
}

// Spends as little on roads as the timber targets allow. In a small forest, one stand is more than
// the whole tolerance, so the search would be stuck if it could never stray from the targets. It
// may do so at a price, which rises until it comes back. A draft that strays is never ranked best.
pub type CheapRoads {
  targets: Targets,
  traffic: Traffic,
  charges: Charges,
  typical_cost: F64,
  typical_yield: F64,
  may_stray: Bool,
  stray_price: F64 = 4.0,  // In typical roads, for each typical stand's timber.

  // The price rises slowly, since a steep rise freezes the search wherever it happens to be.
  price_rise: F64 = 1.005,
  charges_for_building: Bool = true,
  heat: F64 = 1.0,  // Scales the search's temperature.
}

pub fn CheapRoads.new(draft: Draft, targets: Targets, may_stray: Bool) -> CheapRoads {
  CheapRoads {
    targets,
    traffic: Traffic.new(draft),
    charges: Charges.new(draft, charges_for_building: true),
    typical_cost: typical_road_cost(draft, usable_in(draft), with_building: true),
    typical_yield: SteadyFlow.new(draft).typical_yield,
    may_stray,
  }
}

// For a draft that can only use roads that have been chosen already. The search takes them as
// built, so a dear one neither drives its stands away nor hides the savings on the others.
pub fn CheapRoads.on_chosen_roads(
  draft: Draft,
  targets: Targets,
  rounds: Size,
  heat: F64,
) -> CheapRoads {
  CheapRoads {
    targets,
    traffic: Traffic.new(draft),
    charges: Charges.new(draft, charges_for_building: false),
    typical_cost: typical_road_cost(draft, usable_in(draft), with_building: false),
    typical_yield: SteadyFlow.new(draft).typical_yield,
    may_stray: true,
    price_rise: (20.0 / F64(rounds)).exp(),  // It can reach its top in a quarter of the rounds.
    charges_for_building: false,
    heat,
  }
}

// For each road, the first decades in which it could carry the timber of the available stands.
fn usable_in(draft: Draft) -> List<DecadeSet> {
  var decades = List.filled(draft.forest.network.roads.size, no_decades)
  for stand, earliest in draft.earliest {
    first = earliest else continue
    road = draft.road_to(stand)
    decades[road] = decades[road].adding(first)
  }

  on_the_way_out(draft.forest.network, decades)
}

// The search overlooks savings that are far below this, so roads with no decade of use are left
// out.
fn typical_road_cost(draft: Draft, used_in: [DecadeSet], with_building: Bool) -> F64 {
  var total = 0, count = 0
  for id, road in draft.forest.network.roads {
    if used_in[id].is_empty() { continue }
    total += road.open_cost + if with_building { road.build_cost } else { 0 }
    count += 1
  }

  // Straying needs a price even if the roads cost nothing.
  max(F64(total) / F64(max(count, 1)), 1.0)
}

pub CheapRoads is Aim {
  fn loss(self, draft: Draft, move: [Change]) -> F64? {
    stray = F64(@targets.added_stray(draft, move)) / @typical_yield
    if stray > 0.0 and not @may_stray { return none }
    stray * @stray_price * @typical_cost + @charges.added_by(move)
  }

  fn typical_loss(self) -> F64 { @heat * @typical_cost / 6.0 }

  fn record(edit self, move: [Change]) {
    for change in move {
      @traffic.record(change)
      @charges.record(change)
    }
  }

  fn end_round(edit self, draft: Draft) {
    is_on_target = @targets.are_met(draft)
    factor = if is_on_target { 0.9 } else { @price_rise }
    @stray_price = (@stray_price * factor).clamp(1.0, 1_000.0)

    // A dear road that the timber can do without mustn't hide the savings on the others.
    if is_on_target {
      open_in = @traffic.open_in(draft.forest.network)
      @typical_cost = min(@typical_cost, typical_road_cost(draft, open_in, @charges_for_building))
    }
  }

  fn rank(self, draft: Draft) -> List<Int> {
    network = draft.forest.network
    var total = 0
    for id, open_in in @traffic.open_in(network) { total += cost_of(network.roads[id], open_in) }
    [Int(not @targets.are_met(draft)), total]
  }
}

// Wins back what timber it can on the roads that are open already.
pub type FlowOnOpenRoads { flow: SteadyFlow, targets: Targets, open_in: List<DecadeSet> }

pub fn FlowOnOpenRoads.new(draft: Draft, targets: Targets, pass: Pass) -> FlowOnOpenRoads {
  open_in = Traffic.new(draft).open_in(draft.forest.network)
  FlowOnOpenRoads { flow: SteadyFlow.new(draft, pass), targets, open_in }
}

pub FlowOnOpenRoads is Aim {
  fn loss(self, draft: Draft, move: [Change]) -> F64? {
    for change in move {
      // If a stand's own road is open, so is the rest of its way out.
      if not change.added().difference(@open_in[draft.road_to(change.stand)]).is_empty() {
        return none
      }
    }

    if @targets.added_stray(draft, move) == 0 { @flow.loss(draft, move) } else { none }
  }

  fn typical_loss(self) -> F64 { @flow.typical_loss() }

  fn record(edit self, _move: [Change]) {}

  fn end_round(edit self, _draft: Draft) {}

  fn rank(self, draft: Draft) -> List<Int> { @flow.rank(draft) }
}
