// The small random moves that a search tries. It's up to the draft to refuse those that break a
// rule.
import random
import ./decade_set { DecadeSet, no_decades }
import ./draft { Change, Draft }
import ./roads { StandId }
import ./units { Decade, DecadeCount }

// The mix of moves. A change to one stand is often blocked by a limit, or unsettles two decades, so
// most moves bring in a second stand. Usually the two trade cuts, which disturbs the flow least.
// The sizes of these chances were only found by trial.
const chance_of_one_stand = 0.3
const chance_of_neighbor = 0.25  // That a second stand is one that touches the first.
const chance_of_trade = 0.75     // That two stands trade cuts, and don't each change at random.

// Fills `move` with a new decade for one cut, and usually a change that makes room for that.
pub fn propose(draft: Draft, edit rng: random.Rng, edit move: List<Change>) {
  first = random_change(draft, random_stand(draft.available, edit rng), edit rng)
  neighbors = draft.neighbors[first.stand]
  move.clear()
  move.push(first)
  if rng.chance(chance_of_one_stand) { return }

  // A neighbor makes room in an opening. Any stand can make room in the flow, the old forest or the
  // timber left.
  is_neighbor = not neighbors.is_empty() and rng.chance(chance_of_neighbor)
  other = if is_neighbor {
    random_stand(neighbors, edit rng)
  } else {
    random_stand(draft.available, edit rng)
  }

  if other == first.stand { return }
  if rng.chance(chance_of_trade) {
    // The two stands take each other's cuts, in some or all of the decades.
    from = draft.cuts[other]
    traded = decades_to_trade(draft, first.from, edit rng)
    move[0].to = first.from.taking(from, traded)
    move.push(Change { stand: other, from, to: from.taking(first.from, traded) })
  } else {
    move.push(random_change(draft, other, edit rng))
  }
}

fn random_stand(stands: [StandId], edit rng: random.Rng) -> StandId {
  stands[rng.below(stands.size)]
}

// Trading all the cuts before or after some decade keeps the rotations on each side of it whole.
fn decades_to_trade(draft: Draft, cuts: DecadeSet, edit rng: random.Rng) -> DecadeSet {
  end = draft.forest.council.decades
  if draft.forest.council.max_cuts_per_stand == 1 { return DecadeSet.span(0, end) }

  middle = rng.below(end)
  match rng.below(4) {
    0 => return DecadeSet.span(0, middle + 1)
    1 => return DecadeSet.span(middle, end)
    else => return around(middle, rng.below(spacing(draft, cuts)), end)
  }
}

// About how far apart the cuts are. That can be much further than regrowth calls for.
fn spacing(draft: Draft, cuts: DecadeSet) -> Int {
  max(draft.forest.council.decades / (cuts.size() + 1), draft.rotation())
}

fn around(middle: Decade, reach: Int, end: DecadeCount) -> DecadeSet {
  DecadeSet.span(max(middle - reach, 0), min(middle + reach + 1, end))
}

fn random_change(draft: Draft, stand: StandId, edit rng: random.Rng) -> Change {
  decades = draft.forest.council.decades
  from = draft.cuts[stand]
  choice = rng.below(decades + 1)
  to = if choice < decades {
    with_cut(draft, from, choice, edit rng)
  } else {
    less_one(from, edit rng)
  }

  Change { stand, from, to }
}

// The new cut takes the place of those that are too close to it, and maybe of others nearby.
fn with_cut(draft: Draft, cuts: DecadeSet, decade: Decade, edit rng: random.Rng) -> DecadeSet {
  council = draft.forest.council
  if council.max_cuts_per_stand == 1 { return no_decades.adding(decade) }

  reach = rng.between(draft.rotation(), spacing(draft, cuts)) - 1
  var kept = cuts.difference(around(decade, reach, council.decades))
  if kept.size() == council.max_cuts_per_stand { kept = less_one(kept, edit rng) }
  kept.adding(decade)
}

// Drops one of the cuts at random, if there are any.
fn less_one(cuts: DecadeSet, edit rng: random.Rng) -> DecadeSet {
  if cuts.size() <= 1 { return no_decades }
  var rest = cuts
  for _ in 0..rng.below(cuts.size()) { _ = rest.next() }
  cuts.without(rest.first() else panic("fewer were skipped than there are"))
}
