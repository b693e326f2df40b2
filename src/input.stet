// Reads the department's files into a Forest. Anything doubtful is refused, since a name that was
// misspelled and skipped could hide a neighbor or a protected place.
part linking

import csv
import graph
import json
import ./forest { Council, Forest, Stand }
import ./growth { GrowthPoint, GrowthTable }
import ./lost_cells { ExtraCell, ExtraColumn, lost_crossing, lost_neighbor, lost_rows, lost_sale }
import ./roads { Network, Road, RoadId, RoadStatus, StandId }
import ./units { Cost, StandArea, TableStocking, Years }

pub table Source | file_name: Str  | optional_columns: [Str] {
  council        | "council.json"  | []
  stands         | "stands.csv"    | ["sold"]
  neighbors      | "neighbors.csv" | []
  growth         | "growth.csv"    | []
  roads          | "roads.csv"     | []
}

// The text of each file.
pub data Sources { council: Text, stands: Text, neighbors: Text, growth: Text, roads: Text }

pub data InputError { source: Source, message: Text }

data StandRow is csv.Csv {
  stand: Text,
  area: StandArea,
  age: Years,
  growth_table: Text,
  road: Text?,
  protected: Bool,
  sold: Bool?,
}

data NeighborRow is csv.Csv { stand: Text, neighbor: Text }
data GrowthRow is csv.Csv { growth_table: Text, age: Years, volume: TableStocking }

data RoadRow is csv.Csv {
  road: Text,
  joins: Text?,
  status: RoadStatus,
  build_cost: Cost,
  open_cost: Cost,
  crosses: Text,
}

// Where a row came from.
data Place { source: Source, line: Size }

fn Place.error(self, message: Str) -> InputError {
  InputError { source: @source, message: "line {@line}: {message}" }
}

fn Place.refuse_any(self, complaint: Text?) {
  if complaint is some(message) { fail @error(message) }
}

// The rows of the four CSV files, which still refer to each other by name.
data Rows {
  stands: List<(Place, StandRow)>,
  neighbors: List<(Place, NeighborRow)>,
  growth: List<(Place, GrowthRow)>,
  roads: List<(Place, RoadRow)>,
}

pub fn parse(sources: Sources) -> Forest {
  council = json.decode_strict<Council>(sources.council) catch e {
    fail InputError { source: :council, message: "{e}" }
  }

  stands = read_rows<StandRow>(:stands, sources.stands, lost_sale)
  names = Set.of(stands.map(entry => entry.1.stand))
  neighbors =
    read_rows<NeighborRow>(:neighbors, sources.neighbors, cell => lost_neighbor(cell, names))
  growth = read_rows<GrowthRow>(:growth, sources.growth, _ => none)
  roads = read_rows<RoadRow>(:roads, sources.roads, cell => lost_crossing(cell, names))
  link(council, Rows { stands, neighbors, growth, roads })
}

fn column_name(heading: Str) -> Text { heading.trim().lower_ascii() }

fn extra_columns(headings: [Text], own_columns: [Text]) -> List<ExtraColumn> {
  var extra = List<ExtraColumn>()
  for at, heading in headings {
    name = column_name(heading)
    if not own_columns.has(name) { extra.push(ExtraColumn { at, heading, name }) }
  }

  extra
}

// A filled cell that T has no field for is ignored only if the guard has no complaint about it.
fn read_rows<T: csv.Csv + Owned>(
  source: Source,
  text: Str,
  guard: fn(ExtraCell) -> Text?,
) -> List<(Place, T)> {
  own_columns = csv.column_names<T>()
  options = csv.RecordOptions { allow_missing: source.optional_columns, trim_cells: true }
  var rows = List<(Place, T)>()
  {
    var reader = csv.named_reader(text, ',')
    Place { source, line: 1 }.refuse_any(lost_rows(reader.names))
    extra = extra_columns(reader.names, own_columns)
    reader.rename_columns(column_name)
    for column in own_columns {
      if not reader.names.has(column) and not source.optional_columns.has(column) {
        fail InputError { source, message: "there is no column \"{column}\"" }
      }
    }

    while reader.next() {
      // A spreadsheet saves an empty row as a line of commas.
      if reader.row.all(cell => cell.is_blank()) { continue }
      place = Place { source, line: reader.line }
      place.refuse_any(lost_rows(reader.row))
      for column in extra {
        cell = ExtraCell {
          text: reader.row[column.at],
          column,
          columns_before: reader.names[..column.at],
        }

        if not cell.text.is_blank() { place.refuse_any(guard(cell)) }
      }

      rows.push((place, reader.decode<T>(options)))
    }
  } catch e {
    fail match e {
      InputError(error) => error
      csv.ParseError(error) => InputError { source, message: "{error}" }
      csv.RecordError(error) => InputError { source, message: "{error}" }
    }
  }

  rows
}
