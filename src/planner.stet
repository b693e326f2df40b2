// Chooses a decade for each stand.
import random
import ./annealing { improve }
import ./draft { Draft }
import ./flow { SteadyFlow }
import ./forest { Cut, Forest }
import ./plan { Plan, approve, untouched }

// Fails only if the forest breaks a limit before anything is cut.
pub fn make_plan(forest: Forest, rounds: Size, seed: Int) -> Plan {
  claim if succeeds { identical(result.forest, forest) }

  var rng = random.new(seed)
  uncut = Draft.new(untouched(forest))
  approved(forest, improve(uncut, SteadyFlow.new(uncut), rounds, edit rng))
}

fn approved(forest: Forest, cuts: [Cut]) -> Plan {
  claim identical(result.forest, forest)

  approve(forest, cuts) catch _ { panic("the search broke one of the council's limits") }
}
