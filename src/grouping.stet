// The aims that group work by road. Opening a road costs the same for one stand as for many, so the
// cheapest schedule is one that cuts a road's stands together.
import ./annealing { Aim }
import ./bill { Traffic }
import ./charges { Building, Charges }
import ./decade_set { DecadeSet }
import ./draft { Change, Draft }
import ./flow { Pass, SteadyFlow }
import ./targets { Targets }

// The price of straying is in typical roads, for each typical stand's timber. It falls after a
// round that ends on target, and rises after any other. The rise is slow, since a steep one freezes
// the search wherever it happens to be. The sizes of all these were only found by trial.
const first_price = 4.0
const lowest_price = 1.0
const highest_price = 1_000.0
const price_fall = 0.9
const slow_price_rise = 1.005

// A short search has to be back on target before its rounds run out. So its price would grow by e
// to this power over all of them, and can reach the highest in just over a quarter. The size was
// only found by trial.
const short_search_price_growth = 20.0

// The search starts at a temperature of a typical road's cost over this, since moving one stand
// changes only part of a road's charge. The size was only found by trial.
const temperatures_per_road = 6.0

// Spends as little on roads as the timber targets allow. In a small forest, one stand is more than
// the whole tolerance, so the search would be stuck if it could never stray from the targets. It
// may do so at a price, which rises until it comes back. A draft that strays is never ranked best.
pub type CheapRoads {
  targets: Targets,
  traffic: Traffic,  // For the real bill, which ranks the drafts.
  charges: Charges,  // For choosing among moves.
  typical_yield: F64,
  may_stray: Bool,
  stray_price: F64 = first_price,
  price_rise: F64 = slow_price_rise,
  heat: F64 = 1.0,  // Scales the search's temperature.
}

pub fn CheapRoads.new(
  draft: Draft,
  targets: Targets,
  may_stray: Bool,
  building: Building = :charged,
) -> CheapRoads {
  CheapRoads {
    targets,
    traffic: Traffic.new(draft),
    charges: Charges.new(draft, building),
    typical_yield: SteadyFlow.new(draft).typical_yield,
    may_stray,
  }
}

// For a short search of a draft that can only use roads that have been chosen already. It takes
// them as built, so a dear one neither drives its stands away nor hides the savings on the others.
pub fn CheapRoads.on_chosen_roads(
  draft: Draft,
  targets: Targets,
  rounds: Size,
  heat: F64,
) -> CheapRoads {
  var aim = CheapRoads.new(draft, targets, may_stray: true, building: :free)
  aim.price_rise = (short_search_price_growth / F64(rounds)).exp()
  aim.heat = heat
  aim
}

pub CheapRoads is Aim {
  fn loss(self, draft: Draft, move: [Change]) -> F64? {
    stray = F64(@targets.added_stray(draft, move)) / @typical_yield
    if stray > 0.0 and not @may_stray { return none }
    stray * @stray_price * @charges.typical_cost + @charges.added_by(move)
  }

  fn typical_loss(self) -> F64 { @heat * @charges.typical_cost / temperatures_per_road }

  fn record(edit self, move: [Change]) {
    for change in move {
      @traffic.record(change)
      @charges.record(change)
    }
  }

  fn end_round(edit self, draft: Draft) {
    is_on_target = @targets.are_met(draft)
    factor = if is_on_target { price_fall } else { @price_rise }
    @stray_price = (@stray_price * factor).clamp(lowest_price, highest_price)

    // A dear road that the timber can do without mustn't hide the savings on the others.
    if is_on_target {
      network = draft.forest.network
      @charges.scale_down_to(network, @traffic.open_in(network))
    }
  }

  fn rank(self, draft: Draft) -> List<Int> {
    [Int(not @targets.are_met(draft)), @traffic.total_cost(draft.forest.network)]
  }
}

// Wins back what timber it can on the roads that are open already.
pub type FlowOnOpenRoads { flow: SteadyFlow, targets: Targets, open_in: List<DecadeSet> }

pub fn FlowOnOpenRoads.new(draft: Draft, targets: Targets, pass: Pass) -> FlowOnOpenRoads {
  open_in = Traffic.new(draft).open_in(draft.forest.network)
  FlowOnOpenRoads { flow: SteadyFlow.new(draft, pass), targets, open_in }
}

pub FlowOnOpenRoads is Aim {
  fn loss(self, draft: Draft, move: [Change]) -> F64? {
    for change in move {
      // If a stand's own road is open, so is the rest of its way out.
      if not change.added().difference(@open_in[draft.road_to(change.stand)]).is_empty() {
        return none
      }
    }

    if @targets.added_stray(draft, move) == 0 { @flow.loss(draft, move) } else { none }
  }

  fn typical_loss(self) -> F64 { @flow.typical_loss() }

  fn record(edit self, _move: [Change]) {}

  fn end_round(edit self, _draft: Draft) {}

  fn rank(self, draft: Draft) -> List<Int> { @flow.rank(draft) }
}
