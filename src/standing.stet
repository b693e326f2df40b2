// Why a plan leaves a stand standing.
import ./decade_set { DecadeSet, no_decades }
import ./draft { Change, Draft, Limit }
import ./obstacles { Obstacle, obstacle }
import ./roads { StandId }

pub type Reason =
  | obstacle(Obstacle)
  | limits(List<Limit>)  // One of these is in the way in each decade that it could be cut in.
  | not_chosen

// Tries adding the stand to each decade, to see what's in the way. The draft ends as it began.
pub fn why_standing(edit draft: Draft, id: StandId) -> Reason {
  claim if result is :obstacle(found) { obstacle((old draft).forest, id) == found }

  // A stand that no plan could cut is never called allowed, or blamed on the rest of the plan.
  claim if result is not :obstacle(_) { obstacle((old draft).forest, id) is none }

  if obstacle(draft.forest, id) is some(found) { return :obstacle(found) }

  var limits = Set<Limit>()
  for decade in 0..draft.forest.council.decades {
    to = DecadeSet.of([decade])
    if not draft.allows(id, to) { continue }
    limit =
      draft.limit_against([Change { stand: id, from: no_decades, to }]) else return :not_chosen
    limits.add(limit)
  }

  :limits(Limit.all.filter(limit => limits.has(limit)))
}
