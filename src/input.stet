// Reads the department's files into a Forest. Anything doubtful is refused, since a name that was
// misspelled and skipped could hide a neighbor or a protected place.
part linking

import csv
import graph
import json
import ./forest { Council, Forest, Stand }
import ./growth { GrowthPoint, GrowthTable }
import ./roads { Network, Road, RoadId, RoadStatus, StandId }
import ./units { Cost, StandArea, TableStocking, Years }

pub table Source | file_name: Str {
  council        | "council.json"
  stands         | "stands.csv"
  neighbors      | "neighbors.csv"
  growth         | "growth.csv"
  roads          | "roads.csv"
}

// The text of each file.
pub data Sources { council: Text, stands: Text, neighbors: Text, growth: Text, roads: Text }

pub data InputError { source: Source, message: Text }

data StandRow is csv.Csv {
  stand: Text,
  area: StandArea,
  age: Years,
  growth_table: Text,
  road: Text?,
  protected: Bool,
  sold: Bool?,
}

data NeighborRow is csv.Csv { stand: Text, neighbor: Text }
data GrowthRow is csv.Csv { growth_table: Text, age: Years, volume: TableStocking }

data RoadRow is csv.Csv {
  road: Text,
  joins: Text?,
  status: RoadStatus,
  build_cost: Cost,
  open_cost: Cost,
  crosses: Text,
}

// Where a row came from.
data Place { source: Source, line: Size }

fn Place.error(self, message: Str) -> InputError {
  InputError { source: @source, message: "line {@line}: {message}" }
}

// The rows of the four CSV files, which still refer to each other by name.
data Rows {
  stands: List<(Place, StandRow)>,
  neighbors: List<(Place, NeighborRow)>,
  growth: List<(Place, GrowthRow)>,
  roads: List<(Place, RoadRow)>,
}

pub fn parse(sources: Sources) -> Forest {
  council = json.decode_strict<Council>(sources.council) catch e {
    fail InputError { source: :council, message: "{e}" }
  }

  stands = read_rows<StandRow>(:stands, sources.stands, optional_columns: ["sold"])
  stand_names = Set.of(stands.map(entry => entry.1.stand))
  neighbor = StandColumn { heading: "neighbor", stem: "neighbo", stand_names }
  crosses = StandColumn { heading: "crosses", stem: "cross", stand_names }
  link(council, Rows {
    stands,
    neighbors: read_rows<NeighborRow>(:neighbors, sources.neighbors, spills: neighbor),
    growth: read_rows<GrowthRow>(:growth, sources.growth),
    roads: read_rows<RoadRow>(:roads, sources.roads, spills: crosses),
  })
}

// A column of stands that someone might carry on into other columns. Ignoring those would lose a
// neighbor or a crossing.
data StandColumn {
  heading: Str,
  stem: Str,  // What the headings of such columns have in common, however they're spelled.
  stand_names: read Set<Text>,
}

fn StandColumn.refuse_spills(self, reader: csv.Reader, place: Place) {
  own = reader.names.find(@heading) else panic("the file has all of its columns")
  for at, heading in reader.names {
    cell = reader.row[at]
    if cell.is_blank() { continue }
    if at > own and heading.is_blank() {
      fail place.error("\"{cell}\" is in a column with no heading")
    }

    if at != own and heading.contains(@stem) and @stand_in(cell) is some(stand) {
      fail place.error(
        "\"{heading}\" names stand \"{stand}\", but only \"{@heading}\" is read. "
          + "Move the stand, or rename the column"
      )
    }
  }
}

// The first stand that a cell lists, with semicolons or commas between its names.
fn StandColumn.stand_in(self, cell: Str) -> Text? {
  for part in cell.split(';') {
    if @stand_names.has(part.trim()) { return part.trim() }
    for name in part.split(',') {
      if @stand_names.has(name.trim()) { return name.trim() }
    }
  }

  none
}

// The `sold` column may be left out, so a misspelling of its heading would pass for an extra
// column, and lose its sales.
fn refuse_lost_sales(headings: [Text], row: [Text], place: Place) {
  for at, heading in headings {
    name = column_name(heading)
    if name == "sold" or not (name.is_blank() or name.contains("sold")) { continue }
    if not means_yes(row[at]) { continue }
    column = if name.is_blank() {
      "in column {at + 1}, which has no heading,"
    } else {
      "under \"{heading.trim()}\""
    }

    fail place.error(
      "\"{row[at].trim()}\" {column} may mark a sale, but only \"sold\" is read. "
        + "Move the mark, or rename the column"
    )
  }
}

data Mark is csv.Csv { is_yes: Bool }

// Reads the cell as the `sold` column would, so that the two can't differ over a word.
fn means_yes(cell: Str) -> Bool {
  var sheet = csv.Writer.for_programs(',')
  sheet.write_header<Mark>()
  sheet.write_cell(cell)
  options = csv.RecordOptions { trim_cells: true }
  csv.decode<Mark>(sheet.take_text(), ',', options).any(mark => mark.is_yes) catch _ { false }
}

// Two stray quotation marks, such as ditto marks, make one cell of all that's between them. That
// cell starts with the rest of its own row, and ends with the start of a later one.
fn refuse_swallowed_rows(row: [Text], place: Place) {
  for at, cell in row {
    (first_line, some(rest)) = cell.cut('\n') else continue
    last_line = rest.cut_last('\n').1 else rest
    if first_line.count(",") >= row.size - 1 - at and last_line.count(",") >= at {
      fail place.error("a quotation mark seems to have put the next row inside a cell")
    }
  }
}

fn column_name(heading: Str) -> Text { heading.trim().lower_ascii() }

fn read_rows<T: csv.Csv + Owned>(
  source: Source,
  text: Str,
  spills: StandColumn? = none,
  optional_columns: [Str] = [],
) -> List<(Place, T)> {
  options = csv.RecordOptions { allow_missing: optional_columns, trim_cells: true }
  var rows = List<(Place, T)>()
  {
    var reader = csv.named_reader(text, ',')
    refuse_swallowed_rows(reader.names, Place { source, line: 1 })
    headings = copy reader.names
    reader.rename_columns(column_name)
    for column in csv.column_names<T>() {
      if not reader.names.has(column) and not optional_columns.has(column) {
        fail InputError { source, message: "there is no column \"{column}\"" }
      }
    }

    while reader.next() {
      // A spreadsheet saves an empty row as a line of commas.
      if reader.row.all(cell => cell.is_blank()) { continue }
      place = Place { source, line: reader.line }
      refuse_swallowed_rows(reader.row, place)
      if spills is some(column) { column.refuse_spills(reader, place) }
      if source is :stands { refuse_lost_sales(headings, reader.row, place) }
      rows.push((place, reader.decode<T>(options)))
    }
  } catch e {
    fail match e {
      InputError(error) => error
      csv.ParseError(error) => InputError { source, message: "{error}" }
      csv.RecordError(error) => InputError { source, message: "{error}" }
    }
  }

  rows
}
