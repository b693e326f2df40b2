// The stands that no plan can cut. The search leaves them out, and the report says why.
import ./forest { Barrier, Cuts, Forest }
import ./openings { area_of, is_opening }
import ./plan { keeps_limits }
import ./roads { StandId }

// What keeps a stand from being cut, whatever becomes of the others.
pub type Obstacle = barrier(Barrier) | too_large | too_young | no_timber

pub fn obstacle(forest: Forest, id: StandId) -> Obstacle? {
  require id < forest.stands.size

  spec stand = forest.stands[id]
  spec council = forest.council
  claim match result {
    some(:barrier(barrier)) => forest.is_barred_by(stand, barrier)
    some(:too_large) => stand.area > council.max_opening_area
    some(:too_young) => every decade in 0..council.decades {
      not council.is_mature(stand, [], decade)
    }
    some(:no_timber) => every decade in 0..council.decades {
      if council.is_mature(stand, [], decade) { stand.timber_at([], decade) == 0 }
    }
    none => forest.may_cut(stand)
      and stand.area <= council.max_opening_area
      and any decade in 0..council.decades {
        council.is_mature(stand, [], decade) and stand.timber_at([], decade) > 0
      }
  }

  // The department isn't told to give up on a stand that some other schedule could cut.
  claim if result is some(:barrier(_) | :too_large | :too_young) {
    every cuts: List<Cuts> {
      if keeps_limits(forest, cuts) { cuts[id].is_empty() }
    }
  }

  if forest.barrier(id) is some(barrier) { return :barrier(barrier) }
  if forest.stands[id].area > forest.council.max_opening_area {
    // Once it's cut, it's an opening by itself.
    prove every cuts: List<Cuts> {
      if keeps_limits(forest, cuts) and cuts[id].first() is some(decade) {
        is_opening(forest, cuts, decade, [id]) and area_of(forest, [id]) == stand.area.units
      }
    }

    return :too_large
  }

  if not forest.council.is_mature(forest.stands[id], [], forest.council.decades - 1) {
    return :too_young
  }

  if forest.council.first_harvest(forest.stands[id], []) is none { :no_timber } else { none }
}
