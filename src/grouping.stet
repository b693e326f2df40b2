// The aims that group work by road. Opening a road costs the same for one stand as for many, so the
// cheapest schedule is one that cuts a road's stands together.
import ./annealing { Aim, full_cooling }
import ./decade_set { no_decades }
import ./draft { Change, Draft, each_decade }
import ./flow { Pass, SteadyFlow }
import ./roads { Network, Road, RoadId }
import ./units { Decade }

// The timber that each decade has to stay close to while roads are being saved.
pub type Targets { timber: List<Int>, tolerance: List<Int> }

// A decade that meets the goal has to go on meeting it. Any other stays near what it has now.
pub fn Targets.new(steady: Draft) -> Targets {
  council = steady.forest.council
  timber = steady.timber.map(found => {
    if council.timber_goal is some(goal) and council.is_near(found, goal) { goal } else { found }
  })

  Targets { timber, tolerance: timber.map(target => council.tolerance(target)) }
}

fn Targets.miss(self, decade: Decade, timber: Int) -> Int { (timber - @timber[decade]).abs() }

// How far the timber is outside the council's tolerance of the decade's target.
fn Targets.stray(self, decade: Decade, timber: Int) -> Int {
  max(@miss(decade, timber) - @tolerance[decade], 0)
}

fn Targets.added_stray(self, draft: Draft, move: [Change]) -> Int {
  var added = 0
  each_decade(move, decade => {
    added += @stray(decade, draft.timber_after(move, decade)) - @stray(decade, draft.timber[decade])
  })

  added
}

pub fn Targets.are_met(self, draft: Draft) -> Bool {
  every decade, timber in draft.timber { @stray(decade, timber) == 0 }
}

// Gets a draft back to the targets, whatever its roads cost.
pub type OnTarget { targets: Targets, typical_yield: F64 }

pub fn OnTarget.new(draft: Draft, targets: Targets) -> OnTarget {
  OnTarget { targets, typical_yield: SteadyFlow.new(draft).typical_yield }
}

// Whether the draft is close enough that searching on may get it there.
pub fn OnTarget.is_within_reach(self, draft: Draft) -> Bool {
  F64(@rank(draft)[0]) <= @typical_yield / 2.0
}

// A search finds the targets soonest while it's still warm, so it's cooled only as far as the
// tolerance calls for.
pub fn OnTarget.cooling(self) -> F64 {
  tolerance = F64(@targets.tolerance.sum()) / F64(@targets.tolerance.size)
  (tolerance / 2.0 / max(@typical_loss(), 1.0)).clamp(full_cooling, 0.3)
}

// Aiming at the middle of the tolerance keeps a decade inside it while the others catch up.
// Counting the stray as well spreads a shortfall among the decades.
fn OnTarget.charge(self, decade: Decade, timber: Int) -> Int {
  @targets.miss(decade, timber) + @targets.stray(decade, timber)
}

pub OnTarget is Aim {
  fn loss(self, draft: Draft, move: [Change]) -> F64? {
    var added = 0
    each_decade(move, decade => {
      added += @charge(decade, draft.timber_after(move, decade))
        - @charge(decade, draft.timber[decade])
    })

    F64(added) / 2.0
  }

  fn typical_loss(self) -> F64 { @typical_yield / 20.0 }

  fn record(edit self, _move: [Change]) {}

  fn end_round(edit self, _draft: Draft) {}

  fn rank(self, draft: Draft) -> List<Int> {
    var stray = 0
    for decade, timber in draft.timber { stray += @targets.stray(decade, timber) }
    [stray]
  }
}

// How many stands each road carries timber from.
type Traffic {
  routes: List<List<RoadId>>,  // For each stand, from the highway inward.
  by_decade: List<List<Int>>,  // For each road, and then each decade.
  in_all: List<Int>,           // For each road.
}

fn Traffic.new(draft: Draft) -> Traffic {
  network = draft.forest.network
  var traffic = Traffic {
    routes: draft.forest.stands.map(
      stand => stand.road.map(road => network.route(road).reversed()) else []
    ),
    by_decade: List.filled(network.roads.size, List.filled(draft.forest.council.decades, 0)),
    in_all: List.filled(network.roads.size, 0),
  }

  for stand, to in draft.cuts { traffic.record(Change { stand, from: no_decades, to }) }
  traffic
}

fn Traffic.record(edit self, change: Change) {
  for road in @routes[change.stand] {
    for decade in change.dropped() { @by_decade[road][decade] -= 1 }
    for decade in change.added() { @by_decade[road][decade] += 1 }
    @in_all[road] += cuts_added(change)
  }
}

// What's spent on each road, over all the decades.
fn Traffic.costs(self, network: Network) -> List<Int> {
  List.filled_by(network.roads.size, id => {
    road = network.roads[id]
    decades = @by_decade[id].count(stands => stands > 0)
    if decades > 0 { road.build_cost + road.open_cost * decades } else { 0 }
  })
}

// What a draft spends on each road, and the proposed ones that it builds.
pub data Bill { by_road: List<Int>, built: List<RoadId> }

pub fn Bill.new(draft: Draft) -> Bill {
  network = draft.forest.network
  traffic = Traffic.new(draft)
  var built = List<RoadId>()
  for id, road in network.roads {
    if road.status is :proposed and traffic.in_all[id] > 0 { built.push(id) }
  }

  Bill { by_road: traffic.costs(network), built }
}

// A new road marks the land for good, so fewer of them settle a tie.
pub fn Bill.is_better_than(self, other: Bill) -> Bool {
  (@by_road.sum(), @built.size) < (other.by_road.sum(), other.built.size)
}

fn cuts_added(change: Change) -> Int { change.to.size() - change.from.size() }

fn cuts_added_in(change: Change, decade: Decade) -> Int {
  Int(change.to.has(decade)) - Int(change.from.has(decade))
}

// Adds up `count` over the changes whose stands use the road. A road is as many steps from the
// highway on one route as on any other, so only that step has to be looked at.
fn Traffic.sum_on(
  self,
  road: RoadId,
  step: Size,
  changes: [Change],
  count: fn(Change) -> Int,
) -> Int {
  changes.sum(change => if @routes[change.stand].get(step) == road { count(change) } else { 0 })
}

// Spends as little on roads as the timber targets allow. In a small forest, one stand is more than
// the whole tolerance, so the search would be stuck if it could never stray from the targets. It
// may do so at a price, which rises until it comes back. A draft that strays is never ranked best.
pub type CheapRoads {
  targets: Targets,
  traffic: Traffic,
  typical_cost: F64,
  typical_yield: F64,
  may_stray: Bool,
  stray_price: F64 = 4.0,  // In typical roads, for each typical stand's timber.

  // The price rises slowly, since a steep rise freezes the search wherever it happens to be.
  price_rise: F64 = 1.005,
  charges_for_building: Bool = true,
  heat: F64 = 1.0,  // Scales the search's temperature.
}

pub fn CheapRoads.new(draft: Draft, targets: Targets, may_stray: Bool) -> CheapRoads {
  typical_yield = SteadyFlow.new(draft).typical_yield
  traffic = Traffic.new(draft)
  typical_cost = typical_road_cost(draft, traffic, road => road.build_cost + road.open_cost)
  CheapRoads { targets, traffic, typical_cost, typical_yield, may_stray }
}

// For a draft that can only use roads that have been chosen already. The search takes them as
// built, so a dear one neither drives its stands away nor hides the savings on the others.
pub fn CheapRoads.on_chosen_roads(
  draft: Draft,
  targets: Targets,
  rounds: Size,
  heat: F64,
) -> CheapRoads {
  traffic = Traffic.new(draft)

  // Straying needs a price even if the roads cost nothing to open.
  typical_cost = max(typical_road_cost(draft, traffic, road => road.open_cost), 1.0)
  CheapRoads {
    targets,
    traffic,
    typical_cost,
    typical_yield: SteadyFlow.new(draft).typical_yield,
    may_stray: true,
    price_rise: (20.0 / F64(rounds)).exp(),  // It can reach its top in a quarter of the rounds.
    charges_for_building: false,
    heat,
  }
}

// The search overlooks savings that are far below this, so roads that no cut can use are left out.
fn typical_road_cost(draft: Draft, traffic: Traffic, cost: fn(Road) -> Int) -> F64 {
  var usable = Set<RoadId>()
  for stand in draft.available { usable.extend(traffic.routes[stand]) }
  roads = draft.forest.network.roads
  total = usable.keys().sum(id => cost(roads[id]))
  F64(total) / F64(max(usable.size, 1))
}

fn CheapRoads.typical_cost_in_use(self, draft: Draft) -> F64 {
  var total = 0, count = 0
  for id, road in draft.forest.network.roads {
    if @traffic.in_all[id] == 0 { continue }
    total += road.open_cost + if @charges_for_building { road.build_cost } else { 0 }
    count += 1
  }

  max(F64(total) / F64(max(count, 1)), 1.0)
}

// A road's real cost only falls when its last stand leaves, which gives a search nothing to follow.
// So it's charged by the fourth root of its stands, and they drift toward its busier decades.
fn added_charge(cost: Int, stands: Int, added: Int) -> F64 {
  if cost == 0 or added == 0 { return 0.0 }
  F64(cost) * (F64(stands + added).sqrt().sqrt() - F64(stands).sqrt().sqrt())
}

pub CheapRoads is Aim {
  fn loss(self, draft: Draft, move: [Change]) -> F64? {
    stray = F64(@targets.added_stray(draft, move)) / @typical_yield
    if stray > 0.0 and not @may_stray { return none }

    var loss = stray * @stray_price * @typical_cost
    for at, change in move {
      earlier = move[..at]
      for step, id in @traffic.routes[change.stand] {
        road = draft.forest.network.roads[id]
        if @charges_for_building {
          in_all = @traffic.in_all[id] + @traffic.sum_on(id, step, earlier, cuts_added)
          loss += added_charge(road.build_cost, in_all, cuts_added(change))
        }

        for decade in change.added().union(change.dropped()) {
          stands = @traffic.by_decade[id][decade]
            + @traffic.sum_on(id, step, earlier, other => cuts_added_in(other, decade))
          loss += added_charge(road.open_cost, stands, cuts_added_in(change, decade))
        }
      }
    }

    loss
  }

  fn typical_loss(self) -> F64 { @heat * @typical_cost / 6.0 }

  fn record(edit self, move: [Change]) {
    for change in move { @traffic.record(change) }
  }

  fn end_round(edit self, draft: Draft) {
    is_on_target = @targets.are_met(draft)
    factor = if is_on_target { 0.9 } else { @price_rise }
    @stray_price = (@stray_price * factor).clamp(1.0, 1_000.0)

    // A dear road that the timber can do without mustn't hide the savings on the others.
    if is_on_target {
      @typical_cost = min(@typical_cost, @typical_cost_in_use(draft))
    }
  }

  fn rank(self, draft: Draft) -> List<Int> {
    [Int(not @targets.are_met(draft)), @traffic.costs(draft.forest.network).sum()]
  }
}

// Wins back what timber it can on the roads that are open already.
pub type FlowOnOpenRoads { flow: SteadyFlow, targets: Targets, traffic: Traffic }

pub fn FlowOnOpenRoads.new(draft: Draft, targets: Targets, pass: Pass) -> FlowOnOpenRoads {
  FlowOnOpenRoads { flow: SteadyFlow.new(draft, pass), targets, traffic: Traffic.new(draft) }
}

pub FlowOnOpenRoads is Aim {
  fn loss(self, draft: Draft, move: [Change]) -> F64? {
    for change in move {
      for decade in change.added() {
        // If a stand's own road is open, so is the rest of its way out.
        if @traffic.by_decade[draft.road_to(change.stand)][decade] == 0 { return none }
      }
    }

    if @targets.added_stray(draft, move) == 0 { @flow.loss(draft, move) } else { none }
  }

  fn typical_loss(self) -> F64 { @flow.typical_loss() }

  fn record(edit self, _move: [Change]) {}

  fn end_round(edit self, _draft: Draft) {}

  fn rank(self, draft: Draft) -> List<Int> { @flow.rank(draft) }
}
