import random
import ./decade_set { DecadeSet, no_decades }
import ./forest { Stand }
import ./samples { existing_road, row_of, stand_aged }
import ./units { Cost }

// Has a stand on each road. The roads run in long lines, or branch often. Now and then one is free,
// or very dear.
fn deep_forest(size: Size, edit rng: random.Rng) -> Forest {
  branching = rng.choice([0.0, 0.02, 0.5]) else panic("there are choices")
  var roads = List<Road>()
  for id in 0..size {
    back = if rng.chance(branching) { rng.between(2, 20) } else { 1 }
    open_cost: Cost = match rng.below(50) {
      0 => 1_000_000_000
      1..=5 => 0
      else => rng.between(100, 900)
    }

    roads.push(Road { ..existing_road(RoadId.of(id - back)), open_cost })
  }

  stands = List.filled_by(size, road => Stand { ..stand_aged(100), road })
  Forest { ..row_of([]), stands, network: Network { roads } }
}

fn cutting(stand: StandId) -> Change { Change { stand, from: no_decades, to: DecadeSet.of([0]) } }

test "a stand that's cut alone is charged what its way out costs" (seed: u32) {
  var rng = random.new(seed)
  forest = deep_forest(rng.between(1, 150), edit rng)
  stretches = Stretches.new(forest, road => road.open_cost)
  for stand in 0..forest.stands.size {
    cost = F64(forest.network.route(stand).sum(id => forest.network.roads[id].open_cost))
    charge = stretches.added_charge(stretches.no_load(), [cutting(stand)], Change.cuts_added)
    expect (charge - cost).abs() <= cost / 100.0
  }
}

test "a move is charged as its changes would be, one after the other" (seed: u32) {
  var rng = random.new(seed)
  stretches = Stretches.new(deep_forest(100, edit rng), road => road.open_cost)
  cut = List.filled_by(5, _ => StandId(rng.below(100)))
  var load = stretches.no_load()
  for stand in cut { stretches.add(edit load, stand, 1) }

  dropping = Change { stand: cut[0], from: DecadeSet.of([0]), to: no_decades }
  var move: List<Change> = [dropping, cutting(rng.below(100))], in_turn = 0.0
  rng.shuffle(edit move)
  at_once = stretches.added_charge(load, move, Change.cuts_added)
  for change in move {
    in_turn += stretches.added_charge(load, [change], Change.cuts_added)
    stretches.add(edit load, change.stand, change.cuts_added())
  }

  expect (at_once - in_turn).abs() < 0.01
}

test "among thousands of roads, a way out has only a few dozen stretches" {
  var rng = random.new(each(0..6))
  stretches = Stretches.new(deep_forest(4_000, edit rng), road => road.open_cost)
  expect stretches.ways.all(way => way.size <= 64)
}
