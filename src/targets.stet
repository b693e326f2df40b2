// The timber that the later stages of the search have to keep, and the aim of getting back to it.
import ./annealing { Aim, full_cooling }
import ./draft { Change, Draft, each_decade }
import ./flow { SteadyFlow }
import ./units { Decade }

// The timber that each decade has to stay close to while roads are being saved.
pub data Targets { timber: List<Int>, tolerance: List<Int> }

// A decade that meets the goal has to go on meeting it. Any other stays near what it has now.
pub fn Targets.new(steady: Draft) -> Targets {
  council = steady.forest.council
  timber = steady.timber.map(found => {
    if council.timber_goal is some(goal) and council.is_near(found, goal) { goal } else { found }
  })

  Targets { timber, tolerance: timber.map(target => council.tolerance(target)) }
}

fn Targets.miss(self, decade: Decade, timber: Int) -> Int { (timber - @timber[decade]).abs() }

// How far the timber is outside the council's tolerance of the decade's target.
fn Targets.stray(self, decade: Decade, timber: Int) -> Int {
  max(@miss(decade, timber) - @tolerance[decade], 0)
}

pub fn Targets.added_stray(self, draft: Draft, move: [Change]) -> Int {
  var added = 0
  each_decade(move, decade => {
    added += @stray(decade, draft.timber_after(move, decade)) - @stray(decade, draft.timber[decade])
  })

  added
}

pub fn Targets.are_met(self, draft: Draft) -> Bool {
  every decade, timber in draft.timber { @stray(decade, timber) == 0 }
}

// The sizes of the next four were only found by trial.

// A draft that strays by more than this share of a typical stand's timber seldom gets back.
const reach = 0.5

// The search starts at a temperature of a typical stand's timber over this. It has only a small gap
// to close, so it starts cooler than a search of the flow.
const temperatures_per_stand = 20.0

// It ends at this share of the tolerance, which is cool enough to stay inside that.
const last_temperature_per_tolerance = 0.5

// However wide the tolerance is, it ends at no more than this share of its first temperature.
const least_cooling = 0.3

// Gets a draft back to the targets, whatever its roads cost.
pub type OnTarget { targets: Targets, typical_yield: F64 }

pub fn OnTarget.new(draft: Draft, targets: Targets) -> OnTarget {
  OnTarget { targets, typical_yield: SteadyFlow.new(draft).typical_yield }
}

// Whether the draft is close enough that searching on may get it there.
pub fn OnTarget.is_within_reach(self, draft: Draft) -> Bool {
  F64(@rank(draft)[0]) <= @typical_yield * reach
}

// A search finds the targets soonest while it's still warm, so it's cooled only as far as the
// tolerance calls for.
pub fn OnTarget.cooling(self) -> F64 {
  tolerance = F64(@targets.tolerance.sum()) / F64(@targets.tolerance.size)
  last_temperature = tolerance * last_temperature_per_tolerance
  (last_temperature / max(@typical_loss(), 1.0)).clamp(full_cooling, least_cooling)
}

// Aiming at the middle of the tolerance keeps a decade inside it while the others catch up.
// Counting the stray as well spreads a shortfall among the decades.
fn OnTarget.charge(self, decade: Decade, timber: Int) -> Int {
  @targets.miss(decade, timber) + @targets.stray(decade, timber)
}

pub OnTarget is Aim {
  fn loss(self, draft: Draft, move: [Change]) -> F64? {
    var added = 0
    each_decade(move, decade => {
      added += @charge(decade, draft.timber_after(move, decade))
        - @charge(decade, draft.timber[decade])
    })

    // Outside the tolerance, a charge counts each unit of timber twice.
    F64(added) / 2.0
  }

  fn typical_loss(self) -> F64 { @typical_yield / temperatures_per_stand }

  fn record(edit self, _move: [Change]) {}

  fn end_round(edit self, _draft: Draft) {}

  fn rank(self, draft: Draft) -> List<Int> {
    var stray = 0
    for decade, timber in draft.timber { stray += @targets.stray(decade, timber) }
    [stray]
  }
}
