import random
import ./files { awkward_forest, files_for, road_name }

const council_text = """
  \{
    "decades": 4, "max_opening_area": 20, "regrowth_years": 10,
    "old_forest_age": 150, "min_old_forest_area": 7.5, "min_harvest_age": 60
  }
  """

fn sample() -> Sources {
  Sources {
    council: council_text,
    stands: "stand,area,age,growth_table,road,protected\nA,12.5,80,fir,spur,no\nB,9,300,fir,,yes\n",
    neighbors: "stand,neighbor\nA,B\nB,A\n",
    growth: "growth_table,age,volume\nfir,100,500\nfir,50,100\n",
    roads: "road,joins,status,build_cost,open_cost,crosses\n"
      + "spur,main,proposed,90,5,A; B\nmain,,existing,0,7,\n",
  }
}

fn Sources.text_of(self, source: Source) -> edit Text {
  match source {
    :council => @council
    :stands => @stands
    :neighbors => @neighbors
    :growth => @growth
    :roads => @roads
  }
}

// The message for the sample with one edit, which has to blame the file that was edited.
fn complaint(source: Source, from: Str, to: Str) -> Text {
  var sources = sample()
  edit text = sources.text_of(source)
  text = text.replace(from, to)
  _ = parse(sources) catch e {
    return if e.source == source { e.message } else { "wrong file" }
  }

  "accepted"
}

test "the five files make a forest, whatever order their rows are in" {
  forest = parse(sample())
  expect forest.council.min_old_forest_area == 7.5 and forest.council.timber_goal is none
  expect forest.stands.map(stand => stand.is_protected) == [false, true]
  expect forest.stands[0].road == 1 and forest.stands[1].road is none
  expect forest.stands[0].timber_at([], 0) == 4250
  expect forest.borders == [(0, 1)]
  expect forest.network.roads[1] == Road {
    name: "spur",
    joins: 0,
    status: :proposed,
    build_cost: 90,
    open_cost: 5,
    crosses: [0, 1],
  }
}

// All that the forest says, by name, so that the order of its lists makes no difference.
fn facts(forest: Forest) -> List<Text> {
  names = forest.stands.map(stand => stand.name)
  var lines = List<Text>()
  for stand in forest.stands {
    lines.push("stand {(stand.name, stand.area, stand.age, stand.is_protected, stand.is_sold)}")
    lines.push("{stand.name} is on road {road_name(forest, stand.road)}")
    lines.push("{stand.name} grows by {stand.growth.points}")
  }

  for (one, other) in forest.borders { lines.push("border {[names[one], names[other]].sorted()}") }
  for road in forest.network.roads {
    lines.push("road {(road.name, road.status, road.build_cost, road.open_cost)}")
    lines.push("{road.name} joins {road_name(forest, road.joins)}")
    lines.push("{road.name} crosses {road.crosses.map(id => names[id])}")
  }

  lines.sorted()
}

test "a random forest that's written to the files is read back the same" (seed: u32) {
  var rng = random.new(seed)
  written = awkward_forest(edit rng, rng.below(13))
  forest = parse(files_for(written, edit rng))
  expect forest.council == written.council
  expect facts(forest) == facts(written)
}

fn edit_cells(edit text: Text, change: fn(edit List<List<Text>>)) {
  var rows = csv.rows(text, ','), writer = csv.Writer.for_programs(',')
  change(edit rows)
  for row in rows { writer.write_row(row) }
  text = writer.take_text()
}

const further_columns: List<(Source, Text)> = [
  (:neighbors, "neighbor2"),
  (:neighbors, "neighbor.1"),
  (:neighbors, "Second Neighbour"),
  (:neighbors, "other_neighbors"),
  (:roads, "crosses_2"),
  (:roads, "Also crosses"),
  (:roads, "crossing 2"),
]

test "a further column of neighbors or crossings is ignored only if it names no stand" (seed: u32) {
  var rng = random.new(seed)
  written = awkward_forest(edit rng, rng.between(2, 12))
  (source, heading) = further_columns[rng.below(further_columns.size)]
  var sources = files_for(written, edit rng), is_named = false
  edit_cells(edit sources.text_of(source), rows => {
    column = rng.between(0, rows[0].size)
    rows[0].insert(column, heading)
    for edit row in rows[1..] {
      if row.all(cell => cell.is_blank()) or rng.chance(0.5) {
        row.insert(column, "")
      } else if is_named or rng.chance(0.5) {
        row.insert(column, "120.5")
      } else {
        name = written.stands[rng.below(written.stands.size)].name
        row.insert(column, if rng.chance(0.5) { name } else { "the creek; {name} " })
        is_named = true
      }
    }
  })

  if is_named {
    expect parse(sources) fails InputError { .. }
  } else {
    expect facts(parse(sources)) == facts(written)
  }
}

fn notes_column(rows: [List<Text>]) -> Size {
  rows[0].find("notes") else panic("each random file has notes")
}

test "stray quotation marks in the notes are refused, so that they lose no row" (seed: u32) {
  var rng = random.new(seed)
  written = awkward_forest(edit rng, rng.between(2, 12))
  var sources = files_for(written, edit rng)
  edit text = sources.text_of(each(:stands, :neighbors, :growth, :roads))
  edit_cells(edit text, rows => {
    column = notes_column(rows)
    first = rng.below(rows.size)
    for edit row in rows[1..] { row[column] = "" }
    rows[first][column] = "OPENS"
    rows[min(first + rng.between(1, 3), rows.size - 1)][column] = "CLOSES"
  })

  text = text.replace("OPENS", [`"`, `"see map`, `"see map, p. 2`][rng.below(3)])
  text = text.replace("CLOSES", [`"`, `culvert 24"`][rng.below(2)])
  expect parse(sources) fails InputError { .. }
}

test "a note that runs over several lines is ignored" (seed: u32) {
  var rng = random.new(seed)
  written = awkward_forest(edit rng, rng.below(13))
  var sources = files_for(written, edit rng)
  edit_cells(edit sources.text_of(each(:stands, :neighbors, :growth, :roads)), rows => {
    column = notes_column(rows)
    for edit row in rows[1..] {
      if not row[column].is_blank() {
        row[column] = "Seen in May.\nSteep, wet, rocky.\nSee the map."
      }
    }
  })

  expect facts(parse(sources)) == facts(written)
}

test "a spreadsheet's marks, capitals, spaces, empty rows and extra columns are accepted" {
  neighbors = "\u{feff}Neighbor, Stand ,length\r\n A , B,120\r\n,,\r\n"
  expect parse(Sources { ..sample(), neighbors }).borders == [(0, 1)]
}

test "a name that isn't defined is refused" {
  expect complaint(:stands, "spur", "spr") == `line 2: there is no road "spr"`
  expect complaint(:stands, "300,fir", "300,oak") == `line 3: there is no growth table "oak"`
  expect complaint(:neighbors, "B,A", "B,a") == `line 3: there is no stand "a"`
  expect complaint(:roads, "A; B", "A B") == `line 2: there is no stand "A B"`
  expect complaint(:roads, "spur,main", "spur,man") == `line 2: there is no road "man"`
}

test "a name that's missing, repeated or ambiguous is refused" {
  expect complaint(:stands, "B,", "A,") == `line 3: stand "A" is listed twice`
  expect complaint(:stands, "B,", ",") == "line 3: the stand has no name"
  expect complaint(:stands, "B,", "B;C,") == "line 3: a stand's name can't have a semicolon"
  expect complaint(:roads, "spur,", "main,") == `line 3: road "main" is listed twice`
  expect complaint(:growth, "fir,50", ",50") == "line 3: the growth table has no name"
  expect complaint(:growth, "fir,50", "fir,100") == `line 3: growth table "fir" has age 100 twice`
  expect complaint(:neighbors, "B,A", "B,B") == `line 3: stand "B" can't be its own neighbor`
}

// `crosses` would drop the first of these as blank, and take the others for stand A.
test "a stand's name that a crossing would lose or mistake is refused" {
  expect complaint(:stands, "B,", "\u{a0},") == "line 3: the stand has no name"
  expect complaint(:stands, "B,", each("\"A\n\",", "\"\r\nA\","))
    == "line 3: a stand's name can't begin or end with a line break"
}

test "a second neighbor or crossing that's typed in the next cell is refused" {
  expect complaint(:neighbors, "neighbor\nA,B\nB,A", "neighbor,\nA,B,\nB,A,C")
    == `line 3: "C" is in a column with no heading`
  expect complaint(
    :roads,
    "crosses\nspur,main,proposed,90,5,A; B",
    "crosses,,\nspur,main,proposed,90,5,A,,B",
  ) == `line 2: "B" is in a column with no heading`
}

test "a further column may list its stands with commas" {
  expect complaint(:neighbors, "neighbor\nA,B\nB,A", "neighbor,neighbors\nA,B,\"creek, B\"")
    .starts_with(`line 2: "neighbors" names stand "B", but only "neighbor" is read.`)
}

test "other cells with no heading are ignored" {
  neighbors = ",stand,neighbor,\n0,A,B,\n"
  growth = "growth_table,age,volume,\nfir,100,500,a guess\n"
  expect parse(Sources { ..sample(), neighbors, growth }).borders == [(0, 1)]
}

test "roads that make no sense are refused" {
  expect complaint(:roads, "main,,", "main,spur,")
    == `line 2: road "spur" leads back to itself, and never to the highway`
  expect complaint(:roads, "proposed", "existing")
    == `line 2: road "spur" exists already, so its build_cost must be 0`
}

test "whether a stand is protected has to be said plainly" {
  expect complaint(:stands, "protected", "sacred") == `there is no column "protected"`
  expect complaint(:stands, "yes", "")
    == "protected: is empty, but must be true or false, on line 3"
  expect complaint(:stands, "yes", "maybe") == "protected: must be true or false, on line 3"
}

// The sample, with these cells as the first stand's marks.
fn marked(protected: Str, sold: Str) -> Sources {
  stands = "stand,area,age,growth_table,road,protected, Sold\n"
    + "A,12.5,80,fir,spur,{protected},{sold}\nB,9,300,fir,,yes,no\n"
  Sources { ..sample(), stands }
}

test "a stand isn't sold if the column is missing, or its cell is blank" {
  expect not parse(sample()).stands.any(stand => stand.is_sold)
  expect not parse(marked("no", each("", " ", `""`))).stands[0].is_sold
}

test "sold takes the same words as protected" {
  word = each("yes", "no", "Y", "n", " TRUE ", "False", "1", "0", "t", "on", "x", "-", "null", "2")
  as_protected: Bool? = parse(marked(word, "no")).stands[0].is_protected catch _ { none }
  as_sold: Bool? = parse(marked("no", word)).stands[0].is_sold catch _ { none }
  expect as_sold == as_protected
}

test "any other word for sold is refused" {
  expect parse(marked("no", "pending")) fails InputError {
    source: :stands,
    message: "sold: must be true or false, on line 2",
  }
}

const sale_headings: List<Text> = [
  "",
  " ",
  "\u{a0}",
  "Sold?",
  "is_sold",
  "SOLD 2027",
  "preSold",
  "sold\u{a0}",
  "sold\nalready",
]

const other_headings: List<Text> = ["thinned", "sale", "so ld"]

const marks: List<Text> = [
  "yes",
  "Y",
  " TRUE ",
  "t",
  "1",
  "On",
  "no",
  "0",
  "off",
  "",
  "x",
  "10",
  "yes, in May",
  `"y"`,
]

// Whether a stand with this in its `sold` column is sold.
fn sells(mark: Str) -> Bool {
  var sources = marked("no", "")
  edit_cells(edit sources.stands, rows => { rows[1][6] = mark })
  parse(sources).stands[0].is_sold catch _ { false }
}

test "a further column is ignored just when that loses no sale" (seed: u32) {
  var rng = random.new(seed)
  written = awkward_forest(edit rng, rng.between(1, 6))
  heading = rng.choice(sale_headings + other_headings) else panic("there are headings")
  var sources = files_for(written, edit rng), lost_lines = List<Int>()
  edit_cells(edit sources.stands, rows => {
    column = rng.between(0, rows[0].size)
    var line = 1
    for at, edit row in rows {
      mark = if row.all(cell => cell.is_blank()) { "" } else { marks[rng.below(marks.size)] }
      row.insert(column, if at == 0 { heading } else { mark })
      if at > 0 and sells(mark) and sale_headings.has(heading) { lost_lines.push(line) }
      line += 1 + row.sum(cell => cell.count("\n"))
    }
  })

  forest = parse(sources) catch e {
    expect e.source is :stands and e.message.starts_with("line {lost_lines.first() else 0}: ")
    expect e.message.contains(if heading.is_blank() { "no heading" } else { heading })
    return
  }

  expect lost_lines == [] and facts(forest) == facts(written)
}

test "a number outside its range is refused" {
  expect complaint(:stands, "12.5", each("0", "-1", "1000001"))
    == "area: must be 0.01 to 1000000, on line 2"
  expect complaint(:stands, "12.5", "12.505")
    == "area: must be a number with at most 2 decimal places, on line 2"
  expect complaint(:council, `"decades": 4`, `"decades": 0`) == `"decades": must be 1 to 100`
  expect complaint(:council, "150", "5") == "old_forest_age must be at least regrowth_years"
  expect complaint(:council, `"regrowth_years": 10`, `"regrowth_years": 0`)
    == "regrowth_years must be at least 1"
}

test "a stand is cut once and no timber has to be left, unless the council says otherwise" {
  council = parse(sample()).council
  expect council.max_cuts_per_stand == 1 and council.min_timber_left == 0
}

test "a bad max_cuts_per_stand is refused by name" {
  value = each("0", "101", "-1", "2.5", `"2"`, "true", "null")
  expect complaint(:council, `"decades": 4`, `"decades": 4, "max_cuts_per_stand": ` + value)
    .starts_with(`"max_cuts_per_stand": `)
}

test "a bad min_timber_left is refused by name" {
  value = each("-1", "2.5", `"9"`, "true", "null", "9223372036854775808")
  expect complaint(:council, `"decades": 4`, `"decades": 4, "min_timber_left": ` + value)
    .starts_with(`"min_timber_left": `)
}

test "a misspelled setting is refused" {
  expect complaint(:council, `"decades": 4`, `"decades": 4, "timber_gaol": 9`)
    == "line 2: timber_gaol isn't allowed here. Did you mean timber_goal?"
}

test "a setting or a column that's given twice is refused, and so is a cell too many" {
  expect complaint(:council, `"decades": 4`, `"decades": 4, "max_opening_area": 99`)
    == `"max_opening_area": appears twice`
  expect complaint(:stands, "protected", "protected,Protected")
    == "two columns have the same name, on line 1"
  expect complaint(:roads, "A; B", "A,B")
    == "a row has a different number of cells than the header, on line 2"
}

test "a damaged file is read or refused, and never causes a panic" (
  source: Source,
  position: u16,
  byte: u8?,
) {
  var sources = sample()
  edit text = sources.text_of(source)
  var bytes = copy text.bytes
  at = Int(position) % bytes.size
  if byte is some(new_byte) { bytes[at] = new_byte } else { bytes.truncate(at) }
  text = bytes.utf8_lossy()
  _ = parse(sources) catch e { expect not e.message.is_empty() }
}
