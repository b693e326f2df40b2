// The aim of a steady flow of timber. The decade that's furthest from the goal is helped first,
// then the next furthest, and so on. So a goal that's out of reach is missed evenly, and the early
// decades can't meet it at the cost of the later ones.
import ./annealing { Aim }
import ./draft { Change, Draft, each_decade }

// A search of the flow makes two passes. The best schedule that it finds while roaming is the one
// that's best for the neediest decade, however disordered the rest were at the time. Settling then
// mends the rest, by taking only the moves that leave the flow no worse.
pub type Pass = roaming | settling

pub fn Pass.share_of(self, rounds: Size) -> Size {
  if self is :settling { rounds.ceil_div(10) } else { rounds }
}

pub type SteadyFlow {
  goal: Int?,
  pass: Pass,
  pub readonly typical_yield: F64,

  // Two decades whose misses are about this close are treated as equally needy. That lets the
  // search trade a little timber in one for much more in the other.
  blur: F64,
}

pub fn SteadyFlow.new(draft: Draft, pass: Pass = :roaming) -> SteadyFlow {
  council = draft.forest.council
  supply = F64(draft.available.sum(stand => draft.best_yield(stand)))
  typical_decade = min(supply / F64(council.decades), F64(council.timber_goal else Int.max_value()))
  typical_yield = min(supply / F64(max(draft.available.size, 1)), typical_decade)
  SteadyFlow {
    goal: council.timber_goal,
    pass,
    typical_yield,
    blur: max(typical_decade / 100.0, typical_yield / 4.0),
  }
}

// How far a decade's timber is from what's wanted. With no goal, more is always closer.
fn SteadyFlow.miss(self, timber: Int) -> Int {
  if @goal is some(goal) { (timber - goal).abs() } else { -timber }
}

// A smooth version of `max`, which the smaller value still raises a little if it's close.
fn SteadyFlow.soft_max(self, worst: F64?, timber: Int) -> F64 {
  miss = F64(@miss(timber))
  other = worst else return miss
  max(miss, other) + @blur * (1.0 + (-(miss - other).abs() / @blur).exp()).ln()
}

// Orders decades' timber by the furthest from what's wanted, then the next furthest, and so on.
fn SteadyFlow.misses(self, flow: [Int]) -> List<Int> {
  flow.map(timber => @miss(timber)).sorted_by(miss => -miss)
}

fn SteadyFlow.is_worsened_by(self, draft: Draft, move: [Change]) -> Bool {
  var before = List<Int>(), after = List<Int>()
  each_decade(move, decade => {
    before.push(draft.timber[decade])
    after.push(draft.timber_after(move, decade))
  })

  @misses(after) > @misses(before)
}

pub SteadyFlow is Aim {
  // Only the decades that the move touches are compared. Otherwise one decade that can't be helped,
  // as when nothing is old enough yet, would hide every difference among the rest.
  fn loss(self, draft: Draft, move: [Change]) -> F64? {
    if @pass is :settling {
      return if @is_worsened_by(draft, move) { none } else { 0.0 }
    }

    var before: F64? = none, after: F64? = none
    each_decade(move, decade => {
      before = @soft_max(before, draft.timber[decade])
      after = @soft_max(after, draft.timber_after(move, decade))
    })

    (try after) - (try before)
  }

  fn typical_loss(self) -> F64 { @typical_yield / 4.0 }

  fn record(edit self, _move: [Change]) {}

  fn end_round(edit self, _draft: Draft) {}

  fn rank(self, draft: Draft) -> List<Int> { @misses(draft.timber) }
}
