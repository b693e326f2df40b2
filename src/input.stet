// Reads the department's files into a Forest. Anything doubtful is refused, since a name that was
// misspelled and skipped could hide a neighbor or a protected place.
import csv
import graph
import json
import ./forest { Council, Forest, Stand }
import ./growth { GrowthPoint, GrowthTable }
import ./roads { Network, Road, RoadStatus, StandId }
import ./units { Cost, StandArea, TableStocking, Years }

pub table Source | file_name: Str {
  council        | "council.json"
  stands         | "stands.csv"
  neighbors      | "neighbors.csv"
  growth         | "growth.csv"
  roads          | "roads.csv"
}

// The text of each file.
pub data Sources { council: Text, stands: Text, neighbors: Text, growth: Text, roads: Text }

pub data InputError { source: Source, message: Text }

data StandRow is csv.Csv {
  stand: Text,
  area: StandArea,
  age: Years,
  growth_table: Text,
  road: Text?,
  protected: Bool,
}

data NeighborRow is csv.Csv { stand: Text, neighbor: Text }
data GrowthRow is csv.Csv { growth_table: Text, age: Years, volume: TableStocking }

data RoadRow is csv.Csv {
  road: Text,
  joins: Text?,
  status: RoadStatus,
  build_cost: Cost,
  open_cost: Cost,
  crosses: Text,
}

// Where a row came from.
data Place { source: Source, line: Size }

fn Place.error(self, message: Str) -> InputError {
  InputError { source: @source, message: "line {@line}: {message}" }
}

// The names that one file defines, numbered in the order that they were added.
type Names { kind: Text, ids: Map<Text, Size> = Map() }

fn Names.add(edit self, name: Str, place: Place) {
  if name.is_blank() { fail place.error("the {@kind} has no name") }
  if @ids.has(name) { fail place.error("{@kind} \"{name}\" is listed twice") }
  @ids[name] = @ids.size
}

fn Names.id_of(self, name: Str, place: Place) -> Size {
  @ids.get(name) else fail place.error("there is no {@kind} \"{name}\"")
}

pub fn parse(sources: Sources) -> Forest {
  council = json.decode_strict<Council>(sources.council) catch e {
    fail InputError { source: :council, message: "{e}" }
  }

  stand_rows = read_rows<StandRow>(:stands, sources.stands)
  var stand_names = Names { kind: "stand" }
  for (place, row) in stand_rows {
    stand_names.add(row.stand, place)

    // In `crosses`, such a name would be read as some other stand's.
    if row.stand.has(';') { fail place.error("a stand's name can't have a semicolon") }
    if row.stand.trim() != row.stand {
      fail place.error("a stand's name can't begin or end with a line break")
    }
  }

  tables = parse_growth(sources.growth)
  (network, road_names) = parse_roads(sources.roads, stand_names)
  stands = stand_rows.map(((place, row)) => row.to_stand(place, tables, road_names))
  Forest { council, stands, borders: parse_borders(sources.neighbors, stand_names), network }
}

// `spills` names a column that someone might carry on into the cells to its right. Those are
// refused if they have no heading, since ignoring one would lose a neighbor or a crossing.
fn read_rows<T: csv.Csv + Owned>(
  source: Source,
  text: Str,
  spills: Str? = none,
) -> List<(Place, T)> {
  var rows = List<(Place, T)>()
  {
    var reader = csv.named_reader(text, ',')
    reader.rename_columns(name => name.trim().lower_ascii())
    for column in csv.column_names<T>() {
      if not reader.names.has(column) {
        fail InputError { source, message: "there is no column \"{column}\"" }
      }
    }

    spill_from = reader.names.find_where(name => name == spills) else reader.names.size
    while reader.next() {
      // A spreadsheet saves an empty row as a line of commas.
      if reader.row.all(cell => cell.is_blank()) { continue }
      place = Place { source, line: reader.line }
      for at in spill_from..reader.names.size {
        if reader.names[at].is_blank() and not reader.row[at].is_blank() {
          fail place.error("\"{reader.row[at]}\" is in a column with no heading")
        }
      }

      rows.push((place, reader.decode<T>(csv.RecordOptions { trim_cells: true })))
    }
  } catch e {
    fail match e {
      InputError(error) => error
      csv.ParseError(error) => InputError { source, message: "{error}" }
      csv.RecordError(error) => InputError { source, message: "{error}" }
    }
  }

  rows
}

fn StandRow.to_stand(
  self,
  place: Place,
  tables: Map<Text, Frozen<GrowthTable>>,
  road_names: Names,
) -> Stand {
  growth =
    tables.get(@growth_table) else fail place.error("there is no growth table \"{@growth_table}\"")
  road = @road.map(name => road_names.id_of(name, place))
  Stand { name: @stand, area: @area, age: @age, growth, road, is_protected: @protected }
}

fn parse_borders(text: Str, stand_names: Names) -> List<(StandId, StandId)> {
  var borders = Set<(StandId, StandId)>()
  for (place, row) in read_rows<NeighborRow>(:neighbors, text, spills: "neighbor") {
    one = stand_names.id_of(row.stand, place)
    other = stand_names.id_of(row.neighbor, place)
    if one == other {
      fail place.error("stand \"{row.stand}\" can't be its own neighbor")
    }

    borders.add((min(one, other), max(one, other)))
  }

  borders.keys()
}

fn parse_growth(text: Str) -> Map<Text, Frozen<GrowthTable>> {
  var tables = Map<Text, List<GrowthPoint>>()
  for (place, row) in read_rows<GrowthRow>(:growth, text).sorted_by(entry => entry.1.age) {
    if row.growth_table.is_empty() { fail place.error("the growth table has no name") }
    edit points = tables.get_or_insert(row.growth_table, [])
    if points.last()?.age == row.age {
      fail place.error("growth table \"{row.growth_table}\" has age {row.age} twice")
    }

    points.push(GrowthPoint { age: row.age, stocking: row.volume })
  }

  Map.of_pairs(tables.map((name, points) => (name, Frozen.of(GrowthTable { points }))))
}

fn parse_roads(text: Str, stand_names: Names) -> (Network, Names) {
  var roads = List<Road>(), names = Names { kind: "road" }
  for (place, row) in from_highway_outward(read_rows<RoadRow>(:roads, text, spills: "crosses")) {
    // If it's really a new road, calling it an existing one would let it cross a protected stand.
    if row.status is :existing and row.build_cost > 0 {
      fail place.error("road \"{row.road}\" exists already, so its build_cost must be 0")
    }

    crossed = row.crosses.split(';').filter(name => not name.is_blank())
    roads.push(Road {
      name: row.road,
      joins: row.joins.map(name => names.id_of(name, place)),
      status: row.status,
      build_cost: row.build_cost,
      open_cost: row.open_cost,
      crosses: crossed.map(name => stand_names.id_of(name.trim(), place)),
    })

    names.add(row.road, place)
  }

  (Network { roads }, names)
}

// Puts each road after the one that it joins.
fn from_highway_outward(rows: [(Place, RoadRow)]) -> List<(Place, RoadRow)> {
  var names = Names { kind: "road" }, junctions = graph.Graph.new()
  for (place, row) in rows { names.add(row.road, place) }
  for (place, row) in rows {
    if row.joins is some(name) { junctions.add(names.id_of(name, place)) }
    junctions.end_node()
  }

  order = junctions.reverse_toposort() catch cycle {
    (place, row) = rows[cycle.nodes[0]]
    fail place.error("road \"{row.road}\" leads back to itself, and never to the highway")
  }

  order.map(at => rows[at])
}
