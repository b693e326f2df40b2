// A slow model of the rules. It's written from the spec's words, a year at a time, and calls none
// of the program's logic.
import ./forest { Cuts, Forest, Stand }
import ./growth { GrowthPoint }
import ./roads { RoadId, StandId }
import ./units { Area }

// The youngest that a stand could be during the decade, whichever year of its own decade it's cut.
fn youngest(stand: Stand, cuts: Cuts, decade: Int) -> Int {
  var age: Int = stand.age, lowest = Int.max_value()
  for year in 0..(decade + 1) * 10 {
    is_being_cut = cuts.has(year / 10)
    if is_being_cut { age = 0 }
    if year / 10 == decade { lowest = min(lowest, age) }
    if not is_being_cut { age += 1 }
  }

  lowest
}

// A stand's age after this many decades, if its crew comes on the last day that it may.
pub fn age_after(stand: Stand, cuts: Cuts, decades: Int) -> Int {
  var age: Int = stand.age
  for year in 0..decades * 10 {
    age = if year % 10 == 9 and cuts.has(year / 10) { 0 } else { age + 1 }
  }

  age
}

pub data Ground { open: Area = 0, largest_opening: Area = 0, old_forest: Area = 0 }

pub fn ground_in(forest: Forest, cuts: [Cuts], decade: Int) -> Ground {
  ages = List.filled_by(cuts.size, id => youngest(forest.stands[id], cuts[id], decade))
  is_open = ages.map(age => age < forest.council.regrowth_years)
  var ground = Ground {}
  for id, stand in forest.stands {
    if ages[id] >= forest.council.old_forest_age { ground.old_forest += stand.area }
    if not is_open[id] { continue }
    ground.open += stand.area

    var merged = Set<StandId>(), area: Area = 0
    merged.add(id)
    for _ in forest.stands {
      for (one, other) in forest.borders {
        if merged.has(one) and is_open[other] { merged.add(other) }
        if merged.has(other) and is_open[one] { merged.add(one) }
      }
    }

    for member in merged { area += forest.stands[member].area }
    ground.largest_opening = max(ground.largest_opening, area)
  }

  ground
}

// The timber from cutting the stand in the decade.
pub fn timber_of(stand: Stand, cuts: Cuts, decade: Int) -> Int {
  volume(stand, age_after(stand, cuts, decade))
}

pub fn flow_of(forest: Forest, cuts: [Cuts]) -> List<Int> {
  var flow = List.filled(forest.council.decades, 0)
  for id, stand in forest.stands {
    for decade in cuts[id] { flow[decade] += timber_of(stand, cuts[id], decade) }
  }

  flow
}

// What cutting every stand would give once the decade is over.
pub fn timber_left(forest: Forest, cuts: [Cuts], decade: Int) -> Int {
  var total = 0
  for id, stand in forest.stands {
    total += volume(stand, age_after(stand, cuts[id], decade + 1))
  }

  total
}

fn volume(stand: Stand, age: Int) -> Int {
  points = stand.growth.points
  before = points.last_where(point => point.age <= age) else GrowthPoint { age: 0, stocking: 0 }
  after = points.first_where(point => point.age > age) else GrowthPoint { ..before, age: age + 1 }

  span = after.age - before.age
  gain = (after.stocking.units - before.stocking.units) * (age - before.age)
  exact = stand.area.units * (before.stocking.units * span + gain)
  (exact + span * 5_000) / (span * 10_000)
}

// The roads that a stand's timber goes out on.
pub fn way_out(forest: Forest, from: RoadId?) -> List<RoadId> {
  road = from else return []
  way_out(forest, forest.network.roads[road].joins) + [road]
}

pub fn keeps_rules(forest: Forest, cuts: [Cuts]) -> Bool {
  council = forest.council
  for id, stand in forest.stands {
    if stand.is_sold and cuts[id].first() != 0 { return false }
    if cuts[id].is_empty() { continue }
    if cuts[id].size > council.max_cuts_per_stand { return false }
    if stand.is_protected or stand.road is none { return false }
    for decade in cuts[id] {
      if decade >= council.decades { return false }
      if age_after(stand, cuts[id], decade) < council.min_harvest_age { return false }
    }

    for road_id in way_out(forest, stand.road) {
      road = forest.network.roads[road_id]
      crosses_protected = road.crosses.any(crossed => forest.stands[crossed].is_protected)
      if road.status is :proposed and crosses_protected { return false }
    }
  }

  for decade in 0..council.decades {
    ground = ground_in(forest, cuts, decade)
    if ground.largest_opening > council.max_opening_area { return false }
    if ground.old_forest < council.min_old_forest_area { return false }
  }

  timber_left(forest, cuts, council.decades - 1) >= council.min_timber_left
}

// What the report should say of a stand that no crew may go to, however old it is.
pub fn reason_barred(forest: Forest, stand: Stand) -> Text? {
  if stand.is_protected { return "protected" }
  if stand.road is none { return "no road" }
  for road_id in way_out(forest, stand.road).reversed() {
    road = forest.network.roads[road_id]
    for crossed in road.crosses {
      if road.status is :proposed and forest.stands[crossed].is_protected {
        return "new road {road.name} would cross protected stand {forest.stands[crossed].name}"
      }
    }
  }

  none
}

// What the report should say of a stand that isn't cut, found by trying it in each decade.
pub fn reason_standing(forest: Forest, cuts: [Cuts], id: StandId) -> Text {
  council = forest.council
  stand = forest.stands[id]
  if reason_barred(forest, stand) is some(reason) { return reason }
  if stand.area > council.max_opening_area { return "larger than an opening may be" }

  decades = List.filled_by(council.decades, decade => decade)
  old_enough = decades.filter(decade => stand.age + 10 * decade >= council.min_harvest_age)
  if old_enough.is_empty() { return "too young" }
  worth_cutting = old_enough.filter(decade => timber_of(stand, [], decade) > 0)
  if worth_cutting.is_empty() { return "no timber" }

  var trial = copy cuts, is_in_the_way = [false; 3]
  for cut in worth_cutting {
    trial[id] = [cut]
    if keeps_rules(forest, trial) { return "allowed, but not chosen" }
    grounds = decades.map(decade => ground_in(forest, trial, decade))
    if grounds.any(ground => ground.old_forest < council.min_old_forest_area) {
      is_in_the_way[0] = true
    } else if grounds.any(ground => ground.largest_opening > council.max_opening_area) {
      is_in_the_way[1] = true
    } else {
      is_in_the_way[2] = true
    }
  }

  var reasons = List<Text>()
  if is_in_the_way[0] { reasons.push("needed as old forest") }
  if is_in_the_way[1] { reasons.push("would make too large an opening") }
  if is_in_the_way[2] { reasons.push("needed for the timber left") }
  reasons.join(", or ")
}

pub fn uncut(forest: Forest) -> List<Cuts> { List.filled(forest.stands.size, []) }

pub fn just_sold(forest: Forest) -> List<Cuts> {
  var cuts = uncut(forest)
  for id, stand in forest.stands {
    if stand.is_sold { cuts[id] = [0] }
  }

  cuts
}

// Whether any of the cuts gives no timber, apart from one that's sold.
pub fn has_bare_cut(stand: Stand, cuts: Cuts) -> Bool {
  cuts.any(decade => timber_of(stand, cuts, decade) == 0 and not (stand.is_sold and decade == 0))
}
