// Random small forests, and a slow model of the rules. The model is written from the spec's words,
// a year at a time, and calls none of the program's logic. Only `random_plan` needs `approve`.
import random
import ./forest { Council, Cuts, Forest, Stand }
import ./growth { GrowthPoint, GrowthTable }
import ./plan { Plan, approve }
import ./roads { Network, Road, RoadId, StandId }
import ./units { Area, Decade, Stocking }

pub fn random_forest(edit rng: random.Rng, size: Size) -> Forest {
  var roads = List<Road>(), stands = List<Stand>(), borders = List<(StandId, StandId)>()
  for id in 0..rng.between(1, 4) { roads.push(random_road(edit rng, id, size)) }
  for id in 0..size {
    point = GrowthPoint {
      age: rng.between(1, 150),
      stocking: if rng.chance(0.05) { 0 } else { 300 },
    }

    stands.push(Stand {
      name: "s{id}",
      area: Area(rng.between(1, 10)),
      age: rng.below(160),
      growth: Frozen.of(GrowthTable { points: [point] }),
      road: if rng.chance(0.1) { none } else { rng.below(roads.size) },
      is_protected: rng.chance(0.15),
    })

    for other in 0..id {
      if rng.chance(0.4) {
        borders.push(if rng.chance(0.5) { (id, other) } else { (other, id) })
      }
    }
  }

  old_forest_age = rng.between(25, 120)
  old_area = stands.filter(stand => stand.age >= old_forest_age).sum(stand => stand.area.units)
  council = Council {
    decades: rng.between(1, 6),
    max_opening_area: Area(rng.between(6, 20)),
    regrowth_years: rng.between(1, 25),
    old_forest_age,
    min_old_forest_area: Area(rng.between(0, old_area / 100 + 1)),
    min_harvest_age: rng.below(80),
    timber_goal: if rng.chance(0.3) { none } else { rng.between(500, 6_000) },
    timber_tolerance_percent: rng.below(30),
  }

  Forest { council, stands, borders, network: Network { roads } }
}

// A random forest with less tidy numbers. Its areas have hundredths, and its stands share a few
// growth tables, which may fall as well as rise. Its council may allow later cuts, and require
// timber to be left. Some of its stands may be sold.
pub fn uneven_forest(edit rng: random.Rng, size: Size) -> Forest {
  var forest = random_forest(edit rng, size)
  tables = List.filled_by(3, _ => Frozen.of(random_table(edit rng)))
  for id in 0..size {
    forest.stands[id].area += Area.units(rng.below(100))
    forest.stands[id].growth = tables[rng.below(tables.size)]
  }

  if rng.chance(0.7) {
    forest.council.max_cuts_per_stand = rng.between(2, 4)
    forest.council.decades = rng.between(2, 9)
    forest.council.min_harvest_age = rng.below(45)
  }

  if rng.chance(0.6) {
    most = timber_left(forest, uncut(forest), forest.council.decades - 1)
    forest.council.min_timber_left = most * rng.between(50, 103) / 100
  }

  if rng.chance(0.5) { sell_stands(edit forest, edit rng) }
  forest
}

// Now and then, a sale breaks one of the rules.
pub fn sell_stands(edit forest: Forest, edit rng: random.Rng) {
  for id in 0..forest.stands.size {
    if not rng.chance(0.4) { continue }
    forest.stands[id].is_sold = true
    if not keeps_rules(forest, just_sold(forest)) { forest.stands[id].is_sold = rng.chance(0.1) }
  }
}

// A random forest of either kind.
pub fn any_forest(edit rng: random.Rng, size: Size) -> Forest {
  if rng.chance(0.5) { random_forest(edit rng, size) } else { uneven_forest(edit rng, size) }
}

fn random_table(edit rng: random.Rng) -> GrowthTable {
  var points = List<GrowthPoint>(), age = rng.below(40)
  for _ in 0..rng.between(1, 5) {
    stocking = Stocking.units(if rng.chance(0.3) { 0 } else { rng.below(60_000) })
    points.push(GrowthPoint { age, stocking })
    age += rng.between(1, 70)
  }

  GrowthTable { points }
}

fn random_road(edit rng: random.Rng, id: RoadId, stand_count: Size) -> Road {
  is_new = rng.chance(0.5)
  Road {
    name: "r{id}",
    joins: if id == 0 or rng.chance(0.3) { none } else { rng.below(id) },
    status: if is_new { :proposed } else { :existing },
    build_cost: if is_new { rng.below(500) } else { 0 },
    open_cost: rng.below(100),
    crosses: List.filled_by(min(stand_count, 2), _ => Size(rng.below(stand_count))),
  }
}

// The youngest that a stand could be during the decade, whichever year of its own decade it's cut.
fn youngest(stand: Stand, cuts: Cuts, decade: Int) -> Int {
  var age: Int = stand.age, lowest = Int.max_value()
  for year in 0..(decade + 1) * 10 {
    is_being_cut = cuts.has(year / 10)
    if is_being_cut { age = 0 }
    if year / 10 == decade { lowest = min(lowest, age) }
    if not is_being_cut { age += 1 }
  }

  lowest
}

// A stand's age after this many decades, if its crew comes on the last day that it may.
pub fn age_after(stand: Stand, cuts: Cuts, decades: Int) -> Int {
  var age: Int = stand.age
  for year in 0..decades * 10 {
    age = if year % 10 == 9 and cuts.has(year / 10) { 0 } else { age + 1 }
  }

  age
}

pub data Ground { open: Area = 0, largest_opening: Area = 0, old_forest: Area = 0 }

pub fn ground_in(forest: Forest, cuts: [Cuts], decade: Int) -> Ground {
  ages = List.filled_by(cuts.size, id => youngest(forest.stands[id], cuts[id], decade))
  is_open = ages.map(age => age < forest.council.regrowth_years)
  var ground = Ground {}
  for id, stand in forest.stands {
    if ages[id] >= forest.council.old_forest_age { ground.old_forest += stand.area }
    if not is_open[id] { continue }
    ground.open += stand.area

    var merged = Set<StandId>(), area: Area = 0
    merged.add(id)
    for _ in forest.stands {
      for (one, other) in forest.borders {
        if merged.has(one) and is_open[other] { merged.add(other) }
        if merged.has(other) and is_open[one] { merged.add(one) }
      }
    }

    for member in merged { area += forest.stands[member].area }
    ground.largest_opening = max(ground.largest_opening, area)
  }

  ground
}

// The timber from cutting the stand in the decade.
pub fn timber_of(stand: Stand, cuts: Cuts, decade: Int) -> Int {
  volume(stand, age_after(stand, cuts, decade))
}

pub fn flow_of(forest: Forest, cuts: [Cuts]) -> List<Int> {
  var flow = List.filled(forest.council.decades, 0)
  for id, stand in forest.stands {
    for decade in cuts[id] { flow[decade] += timber_of(stand, cuts[id], decade) }
  }

  flow
}

// What cutting every stand would give once the decade is over.
pub fn timber_left(forest: Forest, cuts: [Cuts], decade: Int) -> Int {
  var total = 0
  for id, stand in forest.stands {
    total += volume(stand, age_after(stand, cuts[id], decade + 1))
  }

  total
}

fn volume(stand: Stand, age: Int) -> Int {
  points = stand.growth.points
  before = points.last_where(point => point.age <= age) else GrowthPoint { age: 0, stocking: 0 }
  after = points.first_where(point => point.age > age) else GrowthPoint { ..before, age: age + 1 }

  span = after.age - before.age
  gain = (after.stocking.units - before.stocking.units) * (age - before.age)
  exact = stand.area.units * (before.stocking.units * span + gain)
  (exact + span * 5_000) / (span * 10_000)
}

// The roads that a stand's timber goes out on.
pub fn way_out(forest: Forest, from: RoadId?) -> List<RoadId> {
  road = from else return []
  way_out(forest, forest.network.roads[road].joins) + [road]
}

pub fn keeps_rules(forest: Forest, cuts: [Cuts]) -> Bool {
  council = forest.council
  for id, stand in forest.stands {
    if stand.is_sold and cuts[id].first() != 0 { return false }
    if cuts[id].is_empty() { continue }
    if cuts[id].size > council.max_cuts_per_stand { return false }
    if stand.is_protected or stand.road is none { return false }
    for decade in cuts[id] {
      if decade >= council.decades { return false }
      if age_after(stand, cuts[id], decade) < council.min_harvest_age { return false }
    }

    for road_id in way_out(forest, stand.road) {
      road = forest.network.roads[road_id]
      crosses_protected = road.crosses.any(crossed => forest.stands[crossed].is_protected)
      if road.status is :proposed and crosses_protected { return false }
    }
  }

  for decade in 0..council.decades {
    ground = ground_in(forest, cuts, decade)
    if ground.largest_opening > council.max_opening_area { return false }
    if ground.old_forest < council.min_old_forest_area { return false }
  }

  timber_left(forest, cuts, council.decades - 1) >= council.min_timber_left
}

// What the report should say of a stand that no crew may go to, however old it is.
pub fn reason_barred(forest: Forest, stand: Stand) -> Text? {
  if stand.is_protected { return "protected" }
  if stand.road is none { return "no road" }
  for road_id in way_out(forest, stand.road).reversed() {
    road = forest.network.roads[road_id]
    for crossed in road.crosses {
      if road.status is :proposed and forest.stands[crossed].is_protected {
        return "new road {road.name} would cross protected stand {forest.stands[crossed].name}"
      }
    }
  }

  none
}

// What the report should say of a stand that isn't cut, found by trying it in each decade.
pub fn reason_standing(forest: Forest, cuts: [Cuts], id: StandId) -> Text {
  council = forest.council
  stand = forest.stands[id]
  if reason_barred(forest, stand) is some(reason) { return reason }
  if stand.area > council.max_opening_area { return "larger than an opening may be" }

  decades = List.filled_by(council.decades, decade => decade)
  old_enough = decades.filter(decade => stand.age + 10 * decade >= council.min_harvest_age)
  if old_enough.is_empty() { return "too young" }
  worth_cutting = old_enough.filter(decade => timber_of(stand, [], decade) > 0)
  if worth_cutting.is_empty() { return "no timber" }

  var trial = copy cuts, is_in_the_way = [false; 3]
  for cut in worth_cutting {
    trial[id] = [cut]
    if keeps_rules(forest, trial) { return "allowed, but not chosen" }
    grounds = decades.map(decade => ground_in(forest, trial, decade))
    if grounds.any(ground => ground.old_forest < council.min_old_forest_area) {
      is_in_the_way[0] = true
    } else if grounds.any(ground => ground.largest_opening > council.max_opening_area) {
      is_in_the_way[1] = true
    } else {
      is_in_the_way[2] = true
    }
  }

  var reasons = List<Text>()
  if is_in_the_way[0] { reasons.push("needed as old forest") }
  if is_in_the_way[1] { reasons.push("would make too large an opening") }
  if is_in_the_way[2] { reasons.push("needed for the timber left") }
  reasons.join(", or ")
}

pub fn uncut(forest: Forest) -> List<Cuts> { List.filled(forest.stands.size, []) }

pub fn just_sold(forest: Forest) -> List<Cuts> {
  var cuts = uncut(forest)
  for id, stand in forest.stands {
    if stand.is_sold { cuts[id] = [0] }
  }

  cuts
}

// Whether any of the cuts gives no timber, apart from one that's sold.
pub fn has_bare_cut(stand: Stand, cuts: Cuts) -> Bool {
  cuts.any(decade => timber_of(stand, cuts, decade) == 0 and not (stand.is_sold and decade == 0))
}

// Now and then, these are more than the council allows.
pub fn random_cuts(edit rng: random.Rng, forest: Forest) -> Cuts {
  if rng.chance(0.25) { return [] }
  count = rng.between(1, forest.council.max_cuts_per_stand) + Int(rng.chance(0.1))
  Set.of(List.filled_by(count, _ => Decade(rng.below(forest.council.decades)))).keys().sorted()
}

// An uneven forest with random cuts that keep the model's rules.
pub fn random_plan(edit rng: random.Rng, size: Size) -> Plan {
  var forest = uneven_forest(edit rng, size)
  while not keeps_rules(forest, just_sold(forest)) { forest = uneven_forest(edit rng, size) }
  var cuts = just_sold(forest)
  for id in 0..size {
    before = replace(edit cuts[id], random_cuts(edit rng, forest))
    if not keeps_rules(forest, cuts) { cuts[id] = before }
  }

  approve(forest, cuts)
}
