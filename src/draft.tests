import random
import ./growth { GrowthPoint, GrowthTable }
import ./model { flow_of, ground_in, has_bare_cut, just_sold, keeps_rules, timber_left }
import ./openings { largest_opening }
import ./plan { approve, only_sold }
import ./random_forests { any_forest, random_cuts }
import ./samples { row_of }

fn cutting(stand: StandId, decade: Decade) -> Change {
  Change { stand, from: no_decades, to: DecadeSet.of([decade]) }
}

test "a cut that would join two clearings waits for them to regrow" {
  var draft = Draft.new(approve(row_of([90, 90, 90]), [[0], [], [0]]))
  expect draft.try_move([cutting(1, each(0, 1))]) == :opening
  expect as_schedule(draft.cuts) == [[0], [], [0]] and draft.timber == [1800, 0, 0, 0]
  expect draft.try_move([cutting(1, 2)]) is none
  expect as_schedule(draft.cuts) == [[0], [2], [0]] and draft.timber == [1800, 0, 1000, 0]
}

test "one old stand can be cut in place of another" {
  var forest = row_of([200, 200])
  forest.council.min_old_forest_area = 10
  var draft = Draft.new(approve(forest, [[0], []]))
  expect draft.try_move([cutting(1, 3)]) == :old_forest
  expect draft.try_move([cutting(1, 3), cutting(0, 0).undone()]) is none
}

fn falling_table() -> Frozen<GrowthTable> {
  points: List<GrowthPoint> = [
    GrowthPoint { age: 100, stocking: 100 },
    GrowthPoint { age: 110, stocking: 0 },
  ]
  Frozen.of(GrowthTable { points })
}

test "withholding a stand whose regrowth was relied on still leaves the timber" {
  // The first stand has 300 at the end if it's cut at once, and nothing if it isn't.
  var forest = row_of([90, 90])
  forest.stands[0].growth = falling_table()
  forest.council.min_timber_left = 600
  var draft = Draft.new(approve(forest, [[0], [0]]))
  expect draft.try_move([cutting(0, 0).undone()]) == :timber_left

  draft.withhold([0])
  expect draft.cuts[0].is_empty() and keeps_rules(forest, as_schedule(draft.cuts))
}

test "a stand isn't given up on if another's regrowth could leave the timber in its place" {
  // The first stand has 300 at the end if it's cut at once, and nothing if it isn't.
  var forest = row_of([90, 90])
  forest.stands[0].growth = falling_table()
  forest.stands[1].area = 1
  forest.council.min_timber_left = 100
  var draft = Draft.new(only_sold(forest))
  draft.withhold_hopeless()
  expect draft.available == [0, 1] and draft.try_move([cutting(0, 0), cutting(1, 3)]) is none
}

test "a stand is available from the decade that it's old enough" {
  var forest = row_of([60, 45, 29, 90])
  forest.stands[3].is_protected = true
  draft = Draft.new(only_sold(forest))
  expect draft.earliest == [0, 2, none, none] and draft.available == [0, 1]
}

test "a later cut waits for the stand to regrow, and counts toward the council's limit" {
  var forest = row_of([90])
  forest.council.decades = 100
  forest.council.min_harvest_age = each(51, 60)
  forest.council.max_cuts_per_stand = 3
  draft = Draft.new(only_sold(forest))
  expect draft.allows(0, DecadeSet.of([60, 67, 99]))
  expect not draft.allows(0, DecadeSet.of([60, 66]))
  expect not draft.allows(0, DecadeSet.of([0, 60, 67, 99]))
}

test "a sold cut can't be moved, withheld or cleared, and counts as one of the stand's cuts" {
  var forest = row_of([90, 90])
  forest.stands[0].is_sold = true
  forest.council.decades = 20
  forest.council.max_cuts_per_stand = 2
  var draft = Draft.new(approve(forest, [[0, 7], [3]]))
  expect draft.allows(0, DecadeSet.of([0, 8]))
  refused: List<Cuts> = [[], [1], [1, 8], [0, 6], [0, 7, 14]]
  for cuts in refused { expect not draft.allows(0, DecadeSet.of(cuts)) }

  if each(true, false) { draft.withhold([0, 1]) } else { draft.clear() }
  expect as_schedule(draft.cuts) == [[0], []]
}

fn makes_bare_cut(forest: Forest, change: Change) -> Bool {
  has_bare_cut(forest.stands[change.stand], (copy change.to).list())
}

test "a draft, the final check and the model agree on every move" (seed: u32) {
  var rng = random.new(seed)
  forest = any_forest(edit rng, 8)
  start = only_sold(forest) catch _ {
    expect not keeps_rules(forest, just_sold(forest))
    return
  }

  var draft = Draft.new(start)
  for _ in 0..25 {
    var move = List<Change>(), wanted = as_schedule(draft.cuts)
    for stand in rng.sample(List.filled_by(8, id => Size(id)), rng.between(1, 2)) {
      wanted[stand] = random_cuts(edit rng, forest)
      move.push(Change { stand, from: draft.cuts[stand], to: DecadeSet.of(wanted[stand]) })
    }

    is_fair = keeps_rules(forest, wanted)
    is_approved = (approve(forest, wanted).cuts == wanted) catch _ { false }
    expect is_approved == is_fair
    if not move.all(change => draft.allows(change.stand, change.to)) {
      // The draft asks one thing more, which is that each cut it chooses has timber.
      expect not is_fair or move.any(change => makes_bare_cut(forest, change))
      continue
    }

    var flow = copy draft.timber
    each_decade(move, decade => { flow[decade] = draft.timber_after(move, decade) })
    expect flow == flow_of(forest, wanted)
    expect not move.any(change => makes_bare_cut(forest, change))
    expect (draft.try_move(move) is none) == is_fair
  }

  end = approve(forest, as_schedule(draft.cuts))
  expect draft.timber_left == timber_left(forest, end.cuts, forest.council.decades - 1)
  for decade in 0..forest.council.decades {
    ground = ground_in(forest, end.cuts, decade)
    expect end.open_ground(decade) == ground.open and end.old_forest(decade) == ground.old_forest
    expect draft.open_ground[decade] == ground.open
    expect largest_opening(forest, end.cuts, decade).area == ground.largest_opening
    expect draft.timber[decade] == end.timber(decade)
      and draft.old_forest[decade] == ground.old_forest
  }
}
