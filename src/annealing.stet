// Improves a draft by simulated annealing. It tries small random moves, and takes those that help.
// Early on it also takes some that don't, so that it can find its way out of a dead end.
import random
import ./decade_set { DecadeSet }
import ./draft { Change, Draft }
import ./moves { propose }

// What a search is after.
pub trait Aim {
  // How much worse the move would make the draft, or none if the aim rules it out.
  loss(self, draft: Draft, move: [Change]) -> F64?

  // The size of loss that's often taken at the start of the search.
  typical_loss(self) -> F64

  // Is called for each move that's made.
  record(edit self, move: [Change])

  // Lets the aim adjust itself to how the search is going.
  end_round(edit self, draft: Draft)

  // Orders whole drafts, with the best lowest.
  rank(self, draft: Draft) -> List<Int>
}

// A round tries one move for every few stands, and more than that in a small forest.
const stands_per_try = 4
const min_tries = 500

// The last round's temperature, as a share of the first's. This much leaves a schedule frozen.
pub const full_cooling = 0.005

// Returns the best schedule that any round ended on, or the draft's own if none was better.
pub fn improve<A: Aim>(
  take draft: Draft,
  take aim: A,
  rounds: Size,
  edit rng: random.Rng,
  cooling: F64 = full_cooling,
) -> List<DecadeSet> {
  var best = copy draft.cuts, best_rank = aim.rank(draft), move = List<Change>()
  if draft.available.is_empty() { return best }

  for round in 0..rounds {
    temperature = aim.typical_loss() * cooling.pow(F64(round + 1) / F64(rounds))
    for _ in 0..max(draft.available.size / stands_per_try, min_tries) {
      propose(draft, edit rng, edit move)
      if not move.all(
        change => change.from != change.to and draft.allows(change.stand, change.to)
      ) {
        continue
      }

      loss = aim.loss(draft, move) else continue
      if is_wanted(loss, temperature, edit rng) and draft.try_move(move) is none {
        aim.record(move)
      }
    }

    aim.end_round(draft)
    rank = aim.rank(draft)
    if rank < best_rank { (best, best_rank) = (draft.cuts, rank) }
  }

  best
}

// Takes a loss of x temperatures with a chance of e^-x.
fn is_wanted(loss: F64, temperature: F64, edit rng: random.Rng) -> Bool {
  if loss <= 0.0 { return true }
  draw = rng.float()

  // That chance is below 1 / (1 + x), which rules out most moves more quickly.
  draw * (temperature + loss) < temperature and draw < (-loss / temperature).exp()
}
