// Shares out among the decades what a tight limit allows. A search of the flow moves a stand or two
// at a time, and a decade that gives up timber gains nothing by it. So whichever decades come first
// to the old forest, an opening or the timber left can keep it, however lean the others are. Here
// the richer decades are made to give some back, while the leanest are lifted.
import random
import ./annealing { Aim, improve }
import ./decade_set { DecadeSet }
import ./draft { Change, Draft, each_decade }
import ./flow { SteadyFlow }
import ./units { Decade, TimberGoal }

// The rounds are shared among this many lifts, at most.
const max_lifts = 10

// One lift can fail by bad luck.
const tries_per_level = 2

// Returns a draft whose flow is no worse.
pub fn level_flow(take draft: Draft, rounds: Size, edit rng: random.Rng) -> Draft {
  settling = SteadyFlow.new(draft, :settling)
  lift_rounds = rounds.ceil_div(max_lifts)

  // The decades that haven't been given up on. The others keep what they have.
  var rising = DecadeSet.span(0, draft.timber.size), failures = 0
  for _ in 0..min(max_lifts, rounds) {
    while leanest(draft, rising) is some(decade) and not has_stand_for(draft, decade, rising) {
      rising = rising.without(decade)
    }

    least = draft.timber[leanest(draft, rising) else break]
    if has_enough(draft, least) { break }

    lift = Lift.new(draft, rising, least)
    draft.adopt(improve(draft, lift, lift_rounds, edit rng))

    // The richer decades take back what the lean ones couldn't use.
    draft.adopt(improve(draft, settling, lift_rounds.ceil_div(2), edit rng))

    failures = if lift.decades_below(draft, lift.level).is_empty() { 0 } else { failures + 1 }
    if failures == tries_per_level {
      // Those that are only just above the level are most likely held back by the same limit.
      rising = rising.difference(lift.decades_below(draft, lift.level + lift.level / 20))
      failures = 0
    }
  }

  draft
}

fn leanest(draft: Draft, among: DecadeSet) -> Decade? {
  (copy among).list().min_by(decade => draft.timber[decade])
}

// Whether any further stand could be cut in the decade, and still be cut in those that keep theirs.
fn has_stand_for(draft: Draft, decade: Decade, rising: DecadeSet) -> Bool {
  draft.available.any(stand => {
    cuts = draft.cuts[stand]
    kept = cuts.difference(rising).union(draft.sold[stand])
    not cuts.has(decade) and draft.allows(stand, kept.adding(decade))
  })
}

fn has_enough(draft: Draft, timber: Int) -> Bool {
  council = draft.forest.council
  council.timber_goal is some(goal) and timber >= goal - council.tolerance(goal)
}

// Gets every rising decade up to a level, and then raises the level.
type Lift {
  flow: SteadyFlow,
  rising: DecadeSet,
  before: List<Int>,  // Each decade's timber as the lift began.
  least_before: Int,  // That of the leanest rising decade.
  largest_yield: Int,
  level: Int,
}

fn Lift.new(draft: Draft, rising: DecadeSet, least: Int) -> Lift {
  Lift {
    flow: SteadyFlow.new(draft),
    rising,
    before: draft.timber,
    least_before: least,
    largest_yield: draft.available.map(stand => draft.best_yield(stand)).max() else 0,
    level: level_above(least, draft.forest.council.timber_goal),
  }
}

// A small step finds the highest level best. This one is still large enough for a vast forest.
fn level_above(timber: Int, goal: TimberGoal?) -> Int {
  min(timber + 1 + timber / 1_000, goal else Int.max_value())
}

fn Lift.decades_below(self, draft: Draft, timber: Int) -> DecadeSet {
  DecadeSet.of((copy @rising).filter(decade => draft.timber[decade] < timber))
}

// A rich decade gives up one stand, and twice what the lean ones have gained. Bringing it right
// down to the level would undo the work of the first search, which settling can't redo.
fn Lift.target(self, decade: Decade) -> Int {
  max(@level, @before[decade] - @largest_yield - 2 * (@level - @least_before))
}

// Being short of the level at all costs more than going a whole stand over it.
fn Lift.charge(self, decade: Decade, timber: Int) -> F64 {
  miss = F64((timber - @target(decade)).abs())
  if timber < @level { miss + 2.0 * F64(@largest_yield) } else { miss }
}

Lift is Aim {
  fn loss(self, draft: Draft, move: [Change]) -> F64? {
    var loss = 0.0, is_allowed = true
    each_decade(move, decade => {
      after = draft.timber_after(move, decade)
      if not @rising.has(decade) and after < @before[decade] { is_allowed = false }
      loss += @charge(decade, after) - @charge(decade, draft.timber[decade])
    })

    if is_allowed { loss } else { none }
  }

  fn typical_loss(self) -> F64 { @flow.typical_loss() }

  fn record(edit self, _move: [Change]) {}

  fn end_round(edit self, draft: Draft) {
    least = draft.timber[leanest(draft, @rising) else panic("a lift has a decade to raise")]
    if least >= @level {
      @level = level_above(least, draft.forest.council.timber_goal)
    }
  }

  fn rank(self, draft: Draft) -> List<Int> { @flow.rank(draft) }
}
