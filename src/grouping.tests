import random
import ./draft { as_schedule }
import ./measures { road_cost }
import ./model { way_out }
import ./plan { approve, only_sold }
import ./random_forests { any_forest, random_cuts }

// What the search charges for the whole draft, which a loss is a change in. These forests have so
// few roads that each is charged by itself.
fn whole_charge(draft: Draft) -> F64 {
  forest = draft.forest
  var total = 0.0
  for id, road in forest.network.roads {
    var stands = List.filled(forest.council.decades, 0)
    for stand, cuts in as_schedule(draft.cuts) {
      if not way_out(forest, forest.stands[stand].road).has(id) { continue }
      for decade in cuts { stands[decade] += 1 }
    }

    total += F64(road.build_cost) * F64(stands.sum()).pow(0.25)
    for count in stands { total += F64(road.open_cost) * F64(count).pow(0.25) }
  }

  total
}

test "the search's running charges and bill match those that are worked out afresh" (seed: u32) {
  var rng = random.new(seed)
  forest = any_forest(edit rng, 8)
  var draft = Draft.new(only_sold(forest) catch _ { return })
  any_timber = Targets {
    timber: List.filled(forest.council.decades, 1_000_000),
    tolerance: List.filled(forest.council.decades, 1_000_000),
  }

  var aim = CheapRoads.new(draft, any_timber, may_stray: false)
  for _ in 0..30 {
    stands = rng.sample(List.filled_by(8, id => Size(id)), rng.between(1, 2))
    move = stands.map(stand => Change {
      stand,
      from: draft.cuts[stand],
      to: DecadeSet.of(random_cuts(edit rng, forest)),
    })

    if not move.all(change => change.from != change.to and draft.allows(change.stand, change.to)) {
      continue
    }

    expected = whole_charge(draft) + (aim.loss(draft, move) else panic("any timber is allowed"))
    if draft.try_move(move) is not none { continue }
    aim.record(move)
    expect (whole_charge(draft) - expected).abs() < 0.000_001
    expect aim.rank(draft) == [0, road_cost(approve(forest, as_schedule(draft.cuts)))]
  }
}
