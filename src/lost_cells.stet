// No cell that matters is silently ignored. The files may have extra columns, so a sale, neighbor
// or crossing could be lost under the wrong heading, and whole rows could be lost inside a quoted
// cell. Each guard here returns a complaint if it sees such a loss, and the file is then refused.
import csv

// A column that isn't read.
pub data ExtraColumn {
  at: Size,
  heading: Text,  // As it's written.
  name: Text,     // As it's compared, with no capitals or spaces around it.
}

// A filled cell that's about to be ignored.
pub data ExtraCell {
  text: Str,
  column: read ExtraColumn,
  columns_before: [Text],  // The names of all the columns to its left.
}

// The `sold` column may be left out, so a misspelling of its heading would pass for an extra
// column.
pub fn lost_sale(cell: ExtraCell) -> Text? {
  column = cell.column
  may_hold_sales = column.name.is_blank() or column.name.contains("sold")
  if not (may_hold_sales and means_yes(cell.text)) { return none }
  position = if column.name.is_blank() {
    "in column {column.at + 1}, which has no heading,"
  } else {
    "under \"{column.heading.trim()}\""
  }

  "\"{cell.text.trim()}\" {position} may mark a sale, but only \"sold\" is read. "
    + "Move the mark, or rename the column"
}

data Mark is csv.Csv { is_yes: Bool }

// Reads the cell as the `sold` column would, so that the two can't differ over a word.
fn means_yes(cell: Str) -> Bool {
  var sheet = csv.Writer.for_programs(',')
  sheet.write_header<Mark>()
  sheet.write_cell(cell)
  options = csv.RecordOptions { trim_cells: true }
  csv.decode<Mark>(sheet.take_text(), ',', options).any(mark => mark.is_yes) catch _ { false }
}

pub fn lost_neighbor(cell: ExtraCell, stand_names: Set<Text>) -> Text? {
  lost_stand(cell, "neighbor", stem: "neighbo", stand_names)
}

pub fn lost_crossing(cell: ExtraCell, stand_names: Set<Text>) -> Text? {
  lost_stand(cell, "crosses", stem: "cross", stand_names)
}

// Someone might carry a column of stands on into further columns. The stem is what the headings of
// those have in common, however they're spelled.
fn lost_stand(cell: ExtraCell, own_column: Str, stem: Str, stand_names: Set<Text>) -> Text? {
  name = cell.column.name
  if name.is_blank() and cell.columns_before.has(own_column) {
    return "\"{cell.text}\" is in a column with no heading"
  }

  if not name.contains(stem) { return none }
  stand = try stand_in(cell.text, stand_names)
  "\"{name}\" names stand \"{stand}\", but only \"{own_column}\" is read. "
    + "Move the stand, or rename the column"
}

// The first stand that a cell lists, with semicolons or commas between its names.
fn stand_in(cell: Str, stand_names: Set<Text>) -> Text? {
  for part in cell.split(';') {
    if stand_names.has(part.trim()) { return part.trim() }
    for name in part.split(',') {
      if stand_names.has(name.trim()) { return name.trim() }
    }
  }

  none
}

// Two stray quotation marks, such as ditto marks, make one cell of all that's between them. That
// cell starts with the rest of its own row, and ends with the start of a later one.
pub fn lost_rows(row: [Text]) -> Text? {
  for at, cell in row {
    (first_line, some(rest)) = cell.cut('\n') else continue
    last_line = rest.cut_last('\n').1 else rest
    if first_line.count(",") >= row.size - 1 - at and last_line.count(",") >= at {
      return "a quotation mark seems to have put the next row inside a cell"
    }
  }

  none
}
