// Random small forests, and random plans for them.
import random
import ./forest { Council, Cuts, Forest, Stand }
import ./growth { GrowthPoint, GrowthTable }
import ./model { just_sold, keeps_rules, timber_left, uncut }
import ./plan { Plan, approve }
import ./roads { Network, Road, RoadId, StandId }
import ./units { Area, Decade, Stocking }

pub fn random_forest(edit rng: random.Rng, size: Size) -> Forest {
  var roads = List<Road>(), stands = List<Stand>(), borders = List<(StandId, StandId)>()
  for id in 0..rng.between(1, 4) { roads.push(random_road(edit rng, id, size)) }
  for id in 0..size {
    point = GrowthPoint {
      age: rng.between(1, 150),
      stocking: if rng.chance(0.05) { 0 } else { 300 },
    }

    stands.push(Stand {
      name: "s{id}",
      area: Area(rng.between(1, 10)),
      age: rng.below(160),
      growth: Frozen.of(GrowthTable { points: [point] }),
      road: if rng.chance(0.1) { none } else { rng.below(roads.size) },
      is_protected: rng.chance(0.15),
    })

    for other in 0..id {
      if rng.chance(0.4) {
        borders.push(if rng.chance(0.5) { (id, other) } else { (other, id) })
      }
    }
  }

  old_forest_age = rng.between(25, 120)
  old_area = stands.filter(stand => stand.age >= old_forest_age).sum(stand => stand.area.units)
  council = Council {
    decades: rng.between(1, 6),
    max_opening_area: Area(rng.between(6, 20)),
    regrowth_years: rng.between(1, 25),
    old_forest_age,
    min_old_forest_area: Area(rng.between(0, old_area / 100 + 1)),
    min_harvest_age: rng.below(80),
    timber_goal: if rng.chance(0.3) { none } else { rng.between(500, 6_000) },
    timber_tolerance_percent: rng.below(30),
  }

  Forest { council, stands, borders, network: Network { roads } }
}

// A random forest with less tidy numbers. Its areas have hundredths, and its stands share a few
// growth tables, which may fall as well as rise. Its council may allow later cuts, and require
// timber to be left. Some of its stands may be sold.
pub fn uneven_forest(edit rng: random.Rng, size: Size) -> Forest {
  var forest = random_forest(edit rng, size)
  tables = List.filled_by(3, _ => Frozen.of(random_table(edit rng)))
  for id in 0..size {
    forest.stands[id].area += Area.units(rng.below(100))
    forest.stands[id].growth = tables[rng.below(tables.size)]
  }

  if rng.chance(0.7) {
    forest.council.max_cuts_per_stand = rng.between(2, 4)
    forest.council.decades = rng.between(2, 9)
    forest.council.min_harvest_age = rng.below(45)
  }

  if rng.chance(0.6) {
    most = timber_left(forest, uncut(forest), forest.council.decades - 1)
    forest.council.min_timber_left = most * rng.between(50, 103) / 100
  }

  if rng.chance(0.5) { sell_stands(edit forest, edit rng) }
  forest
}

// Now and then, a sale breaks one of the rules.
pub fn sell_stands(edit forest: Forest, edit rng: random.Rng) {
  for id in 0..forest.stands.size {
    if not rng.chance(0.4) { continue }
    forest.stands[id].is_sold = true
    if not keeps_rules(forest, just_sold(forest)) { forest.stands[id].is_sold = rng.chance(0.1) }
  }
}

// A random forest of either kind.
pub fn any_forest(edit rng: random.Rng, size: Size) -> Forest {
  if rng.chance(0.5) { random_forest(edit rng, size) } else { uneven_forest(edit rng, size) }
}

fn random_table(edit rng: random.Rng) -> GrowthTable {
  var points = List<GrowthPoint>(), age = rng.below(40)
  for _ in 0..rng.between(1, 5) {
    stocking = Stocking.units(if rng.chance(0.3) { 0 } else { rng.below(60_000) })
    points.push(GrowthPoint { age, stocking })
    age += rng.between(1, 70)
  }

  GrowthTable { points }
}

fn random_road(edit rng: random.Rng, id: RoadId, stand_count: Size) -> Road {
  is_new = rng.chance(0.5)
  Road {
    name: "r{id}",
    joins: if id == 0 or rng.chance(0.3) { none } else { rng.below(id) },
    status: if is_new { :proposed } else { :existing },
    build_cost: if is_new { rng.below(500) } else { 0 },
    open_cost: rng.below(100),
    crosses: List.filled_by(min(stand_count, 2), _ => Size(rng.below(stand_count))),
  }
}

// Now and then, these are more than the council allows.
pub fn random_cuts(edit rng: random.Rng, forest: Forest) -> Cuts {
  if rng.chance(0.25) { return [] }
  count = rng.between(1, forest.council.max_cuts_per_stand) + Int(rng.chance(0.1))
  Set.of(List.filled_by(count, _ => Decade(rng.below(forest.council.decades)))).keys().sorted()
}

// An uneven forest with random cuts that keep the model's rules.
pub fn random_plan(edit rng: random.Rng, size: Size) -> Plan {
  var forest = uneven_forest(edit rng, size)
  while not keeps_rules(forest, just_sold(forest)) { forest = uneven_forest(edit rng, size) }
  var cuts = just_sold(forest)
  for id in 0..size {
    before = replace(edit cuts[id], random_cuts(edit rng, forest))
    if not keeps_rules(forest, cuts) { cuts[id] = before }
  }

  approve(forest, cuts)
}
