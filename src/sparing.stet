// Tries doing without each new road. Grouping moves a stand or two at a time, and a road's
// build_cost is saved only when its last stand leaves, so it often ends with roads that the timber
// doesn't need. Here a road is taken away whole, and the search has to make up for it.
import random
import ./annealing { improve }
import ./bill { Bill }
import ./draft { Draft }
import ./grouping { CheapRoads }
import ./roads { Network, RoadId }
import ./targets { OnTarget, Targets }

// A sweep has one trial for each new road. Others may be built in its place, for less than this
// percentage of its cost. A trial tends to use every road that it may, so less is tried first.
const allowances = [0, 50, 100]

// Fewer rounds than this find too little to be worth setting up a search for.
const short_search = 100

// With more stands to cut than this, a trial has no time to group the whole forest as well as it's
// grouped already. But there are then enough stands to patch the gap that a road leaves.
const large_forest = 200

// The temperatures for grouping, as multiples of the usual one.
const afresh_heat = 3.0
const patch_heat = 0.05

// The draft is the cheapest so far, and always meets the targets.
type Search { draft: Draft, bill: Bill, targets: Targets, rounds_left: Int }

// Returns a draft that still meets the targets, and whose bill is no higher. It takes about three
// times `rounds`, however many roads there are.
pub fn spare_roads(
  take draft: Draft,
  targets: Targets,
  rounds: Size,
  edit rng: random.Rng,
) -> Draft {
  bill = Bill.new(draft)
  if bill.built.is_empty() { return draft }

  // Without this, a trial could win just by being grouped better, and lose a road that pays.
  sweep_rounds = rounds.ceil_div(3)
  var search = Search { draft, bill, targets, rounds_left: 2 * rounds + sweep_rounds }
  search.regroup_as_built(sweep_rounds, edit rng)

  // The sweeps are repeated while time lasts, since a trial can fail by bad luck.
  var sweep = 0
  while search.rounds_left > 0 and not search.bill.built.is_empty() {
    allowance = allowances[sweep % allowances.size]
    dearest_first = search.bill.built.sorted_by(road => -search.bill.by_road[road])
    trial_rounds = max(sweep_rounds / dearest_first.size, min(short_search, rounds))
    for road in dearest_first {
      if search.rounds_left <= 0 or not search.bill.built.has(road) { continue }
      search.try_roads(search.roads_without(road, allowance, edit rng), trial_rounds, edit rng)
    }

    sweep += 1
  }

  // The trial that won may have been too short to group the work well.
  search.regroup_as_built(max(sweep_rounds, search.rounds_left), edit rng)
  search.draft
}

// The built roads, less `spared` and those beyond it, plus random substitutes that cost less to
// build than `allowance` percent of what that saves.
fn Search.roads_without(self, spared: RoadId, allowance: Int, edit rng: random.Rng) -> Set<RoadId> {
  network = @draft.forest.network
  var chosen = Set<RoadId>(), saved = 0
  for road in @bill.built {
    if network.route(road).has(spared) { saved += @bill.by_road[road] } else { chosen.add(road) }
  }

  var funds = saved.mul_div(allowance, 100, :down) else panic("a share is at most the whole")
  var with_timber = Set.of(@draft.available.map(stand => @draft.road_to(stand))).keys()
  rng.shuffle(edit with_timber)
  for road in with_timber {
    added = still_to_build(network, road, chosen)
    cost = added.sum(id => network.roads[id].build_cost)
    if added.has(spared) or cost >= funds { continue }
    chosen.extend(added)
    funds -= cost
  }

  chosen
}

// The proposed roads on the way out from `start`, apart from the chosen ones.
fn still_to_build(network: Network, start: RoadId, chosen: Set<RoadId>) -> List<RoadId> {
  network.route(start).filter(id => network.roads[id].status is :proposed and not chosen.has(id))
}

// Withholds the stands whose way out needs any proposed road but the chosen ones.
fn limited_to(take draft: Draft, chosen: Set<RoadId>) -> Draft {
  network = draft.forest.network
  is_reached =
    List.filled_by(network.roads.size, road => still_to_build(network, road, chosen).is_empty())
  draft.withhold(draft.available.filter(stand => not is_reached[draft.road_to(stand)]))
  draft
}

// Looks for a cheaper schedule that builds none but the chosen roads.
fn Search.try_roads(edit self, chosen: Set<RoadId>, rounds: Size, edit rng: random.Rng) {
  var trial = limited_to(@draft, chosen)
  if @draft.available.size > large_forest {
    @regroup(edit trial, patch_heat, rounds, edit rng)
    if @targets.are_met(trial) { return }
  }

  @make_up_timber(edit trial, rounds, edit rng)
  if @targets.are_met(trial) { @regroup(edit trial, afresh_heat, rounds, edit rng) }
}

// Searches in short steps, so that little time goes to a road that's plainly needed or needless.
fn Search.make_up_timber(edit self, edit trial: Draft, rounds: Size, edit rng: random.Rng) {
  aim = OnTarget.new(trial, @targets)
  step = min(short_search, rounds)
  for _ in 0..rounds.ceil_div(step) {
    trial.adopt(improve(trial, aim, step, edit rng, aim.cooling()))
    @rounds_left -= step
    if @targets.are_met(trial) { return }
    if not aim.is_within_reach(trial) { break }
  }

  // The cuts that are left are usually the best start, but they can be a dead end.
  trial.clear()
  trial.adopt(improve(trial, aim, step, edit rng, aim.cooling()))
  @rounds_left -= step
}

fn Search.regroup_as_built(edit self, rounds: Size, edit rng: random.Rng) {
  var trial = limited_to(@draft, Set.of(@bill.built))
  @regroup(edit trial, afresh_heat, rounds, edit rng)
}

// Groups the trial's work, and takes the result if it meets the targets for less.
fn Search.regroup(edit self, edit trial: Draft, heat: F64, rounds: Size, edit rng: random.Rng) {
  aim = CheapRoads.on_chosen_roads(trial, @targets, rounds, heat)
  trial.adopt(improve(trial, aim, rounds, edit rng))
  @rounds_left -= rounds

  bill = Bill.new(trial)
  if @targets.are_met(trial) and bill.is_better_than(@bill) {
    @draft.adopt(trial.cuts)
    @bill = bill
  }
}
