// Writes a forest as the five files, in the many ways that a department might.
import csv
import random
import ./forest { Council, Forest }
import ./growth { GrowthTable }
import ./input { Sources }
import ./random_forests { uneven_forest }
import ./roads { Network, RoadId }

// Names that are easy to confuse with each other, or with a row's number, or that need quotes.
const awkward_names: List<Text> = [
  "0",
  "1",
  "01",
  "10",
  "a",
  "A",
  "a b",
  "a  b",
  "Elk Creek, east",
  `the "Knob"`,
  "two\nlines",
  "x̌ʷéʔ",
  "yes",
  "stand",
]

// Its stands and roads draw on the same names.
pub fn awkward_forest(edit rng: random.Rng, size: Size) -> Forest {
  var forest = uneven_forest(edit rng, size), roads = copy forest.network.roads
  for id, name in rng.sample(awkward_names, size) { forest.stands[id].name = name }
  for id, name in rng.sample(awkward_names, roads.size) {
    roads[id].name = name
    roads[id].crosses.truncate(rng.below(3))
  }

  forest.network = Network { roads }
  forest
}

pub fn files_for(forest: Forest, edit rng: random.Rng) -> Sources {
  var stands = List<List<Text>>(), growth = List<List<Text>>(), tables = List<GrowthTable>()
  for stand in forest.stands {
    if not tables.has(stand.growth) { tables.push(stand.growth) }
    table = tables.find(stand.growth) else panic("it was just added")
    marks = if stand.is_protected { ["yes", "Yes", "TRUE"] } else { ["no", "No", "FALSE"] }
    sales = if stand.is_sold { ["yes", "Y", "TRUE"] } else { ["no", "", "FALSE"] }
    stands.push([
      stand.name,
      "{stand.area}",
      "{stand.age}",
      awkward_names[table],
      road_name(forest, stand.road),
      marks[rng.below(3)],
      sales[rng.below(3)],
    ])
  }

  for id, table in tables {
    for point in table.points {
      growth.push([awkward_names[id], "{point.age}", "{point.stocking}"])
    }
  }

  var neighbors = List<List<Text>>()
  for (one, other) in forest.borders {
    pair: List<Text> = [forest.stands[one].name, forest.stands[other].name]
    neighbors.push(pair)
    if rng.chance(0.3) { neighbors.push(pair.reversed()) }
  }

  roads = forest.network.roads.map(road => {
    separator = if rng.chance(0.5) { ";" } else { " ; " }
    row: List<Text> = [
      road.name,
      road_name(forest, road.joins),
      road.status.name,
      "{road.build_cost}",
      "{road.open_cost}",
      road.crosses.map(id => forest.stands[id].name).join(separator),
    ]
    row
  })

  Sources {
    council: council_json(forest.council),
    stands: sheet("stand,area,age,growth_table,road,protected,sold", stands, edit rng),
    neighbors: sheet("stand,neighbor", neighbors, edit rng),
    growth: sheet("growth_table,age,volume", growth, edit rng),
    roads: sheet("road,joins,status,build_cost,open_cost,crosses", roads, edit rng),
  }
}

pub fn road_name(forest: Forest, road: RoadId?) -> Text {
  if road is some(id) { forest.network.roads[id].name } else { "" }
}

fn council_json(council: Council) -> Text {
  goal = if council.timber_goal is some(volume) { `"timber_goal": ` + "{volume}," } else { "" }
  """
    \{
      {goal}
      "decades": {council.decades},
      "max_opening_area": {council.max_opening_area},
      "regrowth_years": {council.regrowth_years},
      "old_forest_age": {council.old_forest_age},
      "min_old_forest_area": {council.min_old_forest_area},
      "min_harvest_age": {council.min_harvest_age},
      "max_cuts_per_stand": {council.max_cuts_per_stand},
      "min_timber_left": {council.min_timber_left},
      "timber_tolerance_percent": {council.timber_tolerance_percent}
    }
    """
}

// Shuffles the rows and columns, and adds a column of notes, stray spaces and empty rows.
fn sheet(headings: Str, take rows: List<List<Text>>, edit rng: random.Rng) -> Text {
  names = "{headings},notes".split(',').map(name => "{name}")
  var columns = List.filled_by(names.size, at => at)
  rng.shuffle(edit columns)
  rng.shuffle(edit rows)

  var writer = csv.Writer.for_programs(',', if rng.chance(0.5) { :lf } else { :crlf })
  writer.write_row(columns.map(at => names[at]))
  for row in rows {
    padding = if rng.chance(0.3) { " " } else { "" }
    writer.write_row(columns.map(at => "{padding}{row.get(at) else "see map, p. 2"}{padding}"))
    if rng.chance(0.1) { writer.write_row(columns.map(_ => "")) }
  }

  writer.take_text()
}
