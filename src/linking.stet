// Joins the files' rows into a Forest. What it means to do that rightly is at the end.
part of input

// The names that one file defines, numbered in the order that they were added.
type Names { kind: Text, list: List<Text> = [], ids: Map<Text, Size> = Map() }
  claim every name, id in @ids { @list.get(id) == name }
  claim every id, name in @list { @ids.get(name) == id }

fn Names.add(edit self, name: Str, place: Place) {
  claim if succeeds {
    @list.size == (old @list).size + 1 and @list[@list.size - 1] == name
  }

  claim every id, before in old @list { @list.get(id) == before }

  if name.is_blank() { fail place.error("the {@kind} has no name") }
  if @ids.has(name) { fail place.error("{@kind} \"{name}\" is listed twice") }
  @ids[name] = @list.size
  @list.push(name)
}

fn Names.id_of(self, name: Str, place: Place) -> Size {
  claim if succeeds { @list.get(result) == name }

  @ids.get(name) else fail place.error("there is no {@kind} \"{name}\"")
}

// Turns names into positions. The limits mean nothing if a row is lost here, or tied to the wrong
// stand.
fn link(council: Council, rows: Rows) -> Forest {
  claim if succeeds { result.council == council and rows.describe(result) }

  var stand_names = Names { kind: "stand" }
  for at, (place, row) in rows.stands {
    invariant stand_names.list.size == at
      and every id in 0..at { stand_names.list[id] == rows.stands[id].1.stand }

    stand_names.add(row.stand, place)

    // In `crosses`, such a name would be read as some other stand's.
    if row.stand.has(';') { fail place.error("a stand's name can't have a semicolon") }
    if row.stand.trim() != row.stand {
      fail place.error("a stand's name can't begin or end with a line break")
    }
  }

  tables = link_growth(rows.growth)
  (network, road_names) = link_roads(rows.roads, stand_names)
  var stands = List<Stand>()
  for at, (place, row) in rows.stands {
    invariant stands.size == at and every id, stand in stands {
      rows.stands[id].1.describes(stand, road_names.list)
        and describe_table(rows.growth, rows.stands[id].1.growth_table, stand.growth.points)
    }

    stands.push(row.to_stand(place, tables, road_names))
  }

  prove stands.map(stand => stand.name) == stand_names.list
  Forest { council, stands, borders: link_borders(rows.neighbors, stand_names), network }
}

fn StandRow.to_stand(
  self,
  place: Place,
  tables: Map<Text, Frozen<GrowthTable>>,
  road_names: Names,
) -> Stand {
  growth =
    tables.get(@growth_table) else fail place.error("there is no growth table \"{@growth_table}\"")
  road = @road.map(name => road_names.id_of(name, place))
  Stand {
    name: @stand,
    area: @area,
    age: @age,
    growth,
    road,
    is_protected: @protected,
    is_sold: @sold else false,
  }
}

fn link_borders(rows: [(Place, NeighborRow)], stand_names: Names) -> List<(StandId, StandId)> {
  claim if succeeds { describe_borders(rows, result, stand_names.list) }

  var borders = Set<(StandId, StandId)>()
  for at, (place, row) in rows {
    invariant describe_borders(rows[..at], borders.keys(), stand_names.list)

    one = stand_names.id_of(row.stand, place)
    other = stand_names.id_of(row.neighbor, place)
    if one == other {
      fail place.error("stand \"{row.stand}\" can't be its own neighbor")
    }

    borders.add((min(one, other), max(one, other)))
  }

  borders.keys()
}

fn link_growth(rows: [(Place, GrowthRow)]) -> Map<Text, Frozen<GrowthTable>> {
  claim if succeeds {
    every name, table in result { describe_table(rows, name, table.points) }
  }

  var tables = Map<Text, List<GrowthPoint>>()
  by_age = rows.sorted_by(entry => entry.1.age)
  for at, (place, row) in by_age {
    invariant every name, points in tables { describe_table(by_age[..at], name, points) }
    invariant every done in 0..at { tables.has(by_age[done].1.growth_table) }

    if row.growth_table.is_empty() { fail place.error("the growth table has no name") }
    edit points = tables.get_or_insert(row.growth_table, [])
    if points.last()?.age == row.age {
      fail place.error("growth table \"{row.growth_table}\" has age {row.age} twice")
    }

    points.push(GrowthPoint { age: row.age, stocking: row.volume })
  }

  Map.of_pairs(tables.map((name, points) => (name, Frozen.of(GrowthTable { points }))))
}

fn link_roads(rows: [(Place, RoadRow)], stand_names: Names) -> (Network, Names) {
  claim if succeeds {
    result.1.list == result.0.roads.map(road => road.name)
      and describe_roads(rows, result.0.roads, stand_names.list)
  }

  var roads = List<Road>(), names = Names { kind: "road" }
  ordered = from_highway_outward(rows)
  for at, (place, row) in ordered {
    invariant roads.size == at and names.list == roads.map(road => road.name)
    invariant every id, road in roads {
      ordered[id].1.describes(road, names.list, stand_names.list)
    }

    // If it's really a new road, calling it an existing one would let it cross a protected stand.
    if row.status is :existing and row.build_cost > 0 {
      fail place.error("road \"{row.road}\" exists already, so its build_cost must be 0")
    }

    roads.push(Road {
      name: row.road,
      joins: row.joins.map(name => names.id_of(name, place)),
      status: row.status,
      build_cost: row.build_cost,
      open_cost: row.open_cost,
      crosses: listed_stands(row.crosses, place, stand_names),
    })

    names.add(row.road, place)
  }

  (Network { roads }, names)
}

fn listed_stands(cell: Str, place: Place, stand_names: Names) -> List<StandId> {
  claim if succeeds { are_same_stands(cell, result, stand_names.list) }

  listed = cell.split(';').filter(name => not name.is_blank())
  listed.map(name => stand_names.id_of(name.trim(), place))
}

// Puts each road after the one that it joins.
fn from_highway_outward(rows: [(Place, RoadRow)]) -> List<(Place, RoadRow)> {
  claim if succeeds {
    result.size == rows.size
      and (every row in rows { result.has(row) })
      and every row in result { rows.has(row) }
  }

  var names = Names { kind: "road" }, junctions = graph.Graph.new()
  for (place, row) in rows { names.add(row.road, place) }
  for (place, row) in rows {
    if row.joins is some(name) { junctions.add(names.id_of(name, place)) }
    junctions.end_node()
  }

  order = junctions.reverse_toposort() catch cycle {
    (place, row) = rows[cycle.nodes[0]]
    fail place.error("road \"{row.road}\" leads back to itself, and never to the highway")
  }

  order.map(at => rows[at])
}

// Whether the forest has all that the rows say, and nothing else.
spec fn Rows.describe(self, forest: Forest) -> Bool {
  stand_names = forest.stands.map(stand => stand.name)
  road_names = forest.network.roads.map(road => road.name)
  are_different(stand_names)
    and are_different(road_names)
    and forest.stands.size == @stands.size
    and (every id, (_, row) in @stands { row.describes(forest.stands[id], road_names) })
    and (every id, (_, row) in @stands {
      describe_table(@growth, row.growth_table, forest.stands[id].growth.points)
    })
    and describe_borders(@neighbors, forest.borders, stand_names)
    and describe_roads(@roads, forest.network.roads, stand_names)
}

spec fn are_different(names: [Text]) -> Bool {
  every at, name in names {
    every earlier in 0..at { names[earlier] != name }
  }
}

spec fn describe_table(rows: [(Place, GrowthRow)], name: Str, points: [GrowthPoint]) -> Bool {
  (every _, (_, row) in rows {
    if row.growth_table == name {
      any point in points { row.describes(point) }
    }
  })
    and every point in points {
      any _, (_, row) in rows { row.growth_table == name and row.describes(point) }
    }
}

spec fn describe_borders(
  rows: [(Place, NeighborRow)],
  borders: [(StandId, StandId)],
  stand_names: [Text],
) -> Bool {
  (every _, (_, row) in rows {
    any border in borders { row.describes(border, stand_names) }
  })
    and every border in borders {
      any _, (_, row) in rows { row.describes(border, stand_names) }
    }
}

spec fn describe_roads(rows: [(Place, RoadRow)], roads: [Road], stand_names: [Text]) -> Bool {
  road_names = roads.map(road => road.name)
  roads.size == rows.size
    and (every _, (_, row) in rows {
      any road in roads { row.describes(road, road_names, stand_names) }
    })
    and every road in roads {
      any _, (_, row) in rows { row.describes(road, road_names, stand_names) }
    }
}

spec fn StandRow.describes(self, stand: Stand, road_names: [Text]) -> Bool {
  stand.name == @stand
    and stand.area == @area
    and stand.age == @age
    and stand.is_protected == @protected
    and stand.is_sold == (@sold == true)
    and is_same_road(@road, stand.road, road_names)
}

spec fn GrowthRow.describes(self, point: GrowthPoint) -> Bool {
  point.age == @age and point.stocking == @volume
}

spec fn NeighborRow.describes(self, border: (StandId, StandId), stand_names: [Text]) -> Bool {
  one = stand_names.get(border.0)
  other = stand_names.get(border.1)
  (one == @stand and other == @neighbor) or (one == @neighbor and other == @stand)
}

spec fn RoadRow.describes(self, road: Road, road_names: [Text], stand_names: [Text]) -> Bool {
  road.name == @road
    and road.status == @status
    and road.build_cost == @build_cost
    and road.open_cost == @open_cost
    and is_same_road(@joins, road.joins, road_names)
    and are_same_stands(@crosses, road.crosses, stand_names)
}

// Whether a cell that may name a road became the position of that road.
spec fn is_same_road(name: Text?, id: RoadId?, road_names: [Text]) -> Bool {
  if id is some(road) { road < road_names.size and name == road_names[road] } else { name is none }
}

// Whether these are just the stands that a cell lists, with semicolons between them.
spec fn are_same_stands(cell: Str, ids: [StandId], stand_names: [Text]) -> Bool {
  (every part in cell.split(';') {
    part.is_blank() or any id in ids { id < stand_names.size and stand_names[id] == part.trim() }
  })
    and every id in ids {
      id < stand_names.size and any part in cell.split(';') { stand_names[id] == part.trim() }
    }
}
