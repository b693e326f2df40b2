// Chooses when to cut each stand, in four stages. The first steadies the timber, and levels it
// where a limit is tight. The second groups work by road, and the third tries doing without each
// new road, both within the council's tolerance for timber. The fourth steadies the timber again,
// on just the roads that are left. So the council never has to put a price on timber.
import random
import ./annealing { improve }
import ./decade_set { DecadeSet }
import ./draft { Draft, as_schedule }
import ./flow { Pass, SteadyFlow }
import ./forest { Cuts, Forest }
import ./grouping { CheapRoads, FlowOnOpenRoads }
import ./leveling { level_flow }
import ./plan { Breach, Plan, approve, keeps_limits, sold_cuts, only_sold }
import ./sparing { spare_roads }
import ./targets { Targets }

// Fails just when the forest breaks a limit with nothing cut but its sold stands.
pub fn make_plan(forest: Forest, rounds: Size, seed: Int) -> Plan {
  claim succeeds == keeps_limits(forest, sold_cuts(forest))
  claim if succeeds { identical(result.forest, forest) }
  claim if fails Breach(breach) { breach.is_true_of(forest, sold_cuts(forest)) }
  claim if fails Breach(breach) and breach is not :too_little_timber_left(_) {
    every cuts: List<Cuts> { not keeps_limits(forest, cuts) }
  }

  // A sold stand is cut once, in the first decade, so a refusal needs no words for these.
  claim if fails Breach(breach) {
    breach is not :sold_cut_missing(_) | :cut_not_allowed(_, :too_many_cuts | :after_last_decade)
  }

  var rng = random.new(seed)
  var draft = steadied(only_sold(forest), rounds, edit rng)
  targets = Targets.new(draft)

  // Straying from the targets usually saves the most, but a tight forest may never get back to
  // them.
  for may_stray in [true, false] {
    draft.adopt(improve(draft, CheapRoads.new(draft, targets, may_stray), rounds, edit rng))
  }

  draft = spare_roads(draft, targets, rounds, edit rng)

  for pass in Pass.all {
    flow = FlowOnOpenRoads.new(draft, targets, pass)
    draft.adopt(improve(draft, flow, pass.share_of(rounds), edit rng))
  }

  approved(forest, draft.cuts)
}

fn steadied(start: Plan, rounds: Size, edit rng: random.Rng) -> Draft {
  var draft = Draft.new(start)
  draft.withhold_hopeless()
  for pass in Pass.all {
    draft.adopt(improve(draft, SteadyFlow.new(draft, pass), pass.share_of(rounds), edit rng))
  }

  level_flow(draft, rounds, edit rng)
}

fn approved(forest: Forest, cuts: [DecadeSet]) -> Plan {
  claim identical(result.forest, forest)

  approve(forest, as_schedule(cuts)) catch _ {
    panic("the search broke one of the council's limits")
  }
}
