// What the command should print for a schedule, worked out with the model alone. Rows come without
// headings, and in no particular order.
import ./files { road_name }
import ./forest { Council, Cuts, Forest }
import ./model {
  age_after, ground_in, just_sold, reason_barred, reason_standing, timber_left, timber_of, way_out,
}
import ./roads { StandId }

pub type Rows = List<List<Text>>

pub data Tables { decades: Rows = [], harvests: Rows = [], roads: Rows = [], standing: Rows = [] }

pub fn expected_tables(forest: Forest, cuts: [Cuts]) -> Tables {
  var tables = Tables {}, built = Set<Int>()
  for decade in 0..forest.council.decades {
    var cut = List<StandId>(), timber = 0, road_cost = 0
    for id, stand in forest.stands {
      if not cuts[id].has(decade) { continue }
      cut.push(id)
      timber += timber_of(stand, cuts[id], decade)
      tables.harvests.push([
        "{decade + 1}",
        road_name(forest, stand.road),
        stand.name,
        "{stand.area}",
        "{age_after(stand, cuts[id], decade)}",
        "{timber_of(stand, cuts[id], decade)}",
      ])
    }

    for road_id, road in forest.network.roads {
      users = cut.filter(id => way_out(forest, forest.stands[id].road).has(road_id))
      if users.is_empty() { continue }
      is_new = road.status is :proposed and not built.has(road_id)
      built.add(road_id)
      cost = if is_new { road.build_cost + road.open_cost } else { road.open_cost }
      road_cost += cost
      tables.roads.push([
        "{decade + 1}",
        road.name,
        if is_new { "build" } else { "open" },
        "{cost}",
        "{users.size}",
        "{users.sum(id => timber_of(forest.stands[id], cuts[id], decade))}",
      ])
    }

    ground = ground_in(forest, cuts, decade)
    tables.decades.push([
      "{decade + 1}",
      "{timber}",
      outcome(forest.council, timber),
      "{ground.open}",
      "{ground.largest_opening}",
      "{ground.old_forest}",
      "{road_cost}",
      "{timber_left(forest, cuts, decade)}",
    ])
  }

  for id, stand in forest.stands {
    if cuts[id].is_empty() {
      tables.standing.push([stand.name, "{stand.area}", reason_standing(forest, cuts, id)])
    }
  }

  tables
}

fn outcome(council: Council, timber: Int) -> Text {
  goal = council.timber_goal else return "none"
  if timber * 100 < goal * (100 - council.timber_tolerance_percent) {
    return "short by {goal - timber}"
  }

  if timber * 100 > goal * (100 + council.timber_tolerance_percent) {
    return "over by {timber - goal}"
  }

  "met"
}

// How the refusal of a forest starts and ends, or none if it should get a plan. An opening's stands
// are named in between. Sold stands come in the order that stands.csv has `listed` them.
pub fn expected_refusal(forest: Forest, listed: [Text]) -> (Text, Text)? {
  council = forest.council
  var sold = List<Text>()
  in_order = forest.stands.sorted_by(stand => listed.find(stand.name) else panic("all are listed"))
  for stand in in_order {
    if not stand.is_sold { continue }
    sold.push(stand.name)
    barred = reason_barred(forest, stand)
    if barred is none and stand.age >= council.min_harvest_age { continue }
    return (
      "harvest: no plan can keep the limits: sold stand {stand.name} may not be cut in decade 1: ",
      "{barred else "too young"}",
    )
  }

  even_if = if sold.is_empty() {
    "even if nothing is cut"
  } else {
    "even if only the sold stands are cut"
  }

  end = if sold.is_empty() { "" } else { ". Sold: {sold.join(", ")}" }
  for decade in 0..council.decades {
    ground = ground_in(forest, just_sold(forest), decade)
    start = "harvest: no plan can keep the limits: {even_if}, decade {decade + 1} has"
    if ground.largest_opening > council.max_opening_area {
      return (
        "{start} an opening of {ground.largest_opening} (",
        "), and the limit is {council.max_opening_area}{end}",
      )
    }

    if ground.old_forest < council.min_old_forest_area {
      return (
        "{start} {ground.old_forest} of old forest, ",
        "and {council.min_old_forest_area} is required{end}",
      )
    }
  }

  left = timber_left(forest, just_sold(forest), council.decades - 1)
  if left >= council.min_timber_left { return none }
  (
    "harvest: no plan: {even_if}, the timber left is {left}, ",
    "and {council.min_timber_left} is required{end}",
  )
}
