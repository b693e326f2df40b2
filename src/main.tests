// The command as a whole: its plans, refusals and exit codes.
import csv
import random
import server/scenarios { run_command, start_command }
import ./audit { Rows, expected_refusal, expected_tables }
import ./command {
  Folder, Settings, bad_input, decade_headings, harvest_headings, no_plan, printed, with_files,
}
import ./files { awkward_forest, files_for }
import ./forest { Cuts, Forest }
import ./model { has_bare_cut, keeps_rules }
import ./units { Decade }

// A and B touch, and are too large to be open together. C is the only old forest.
const three_stands = Folder {
  council: Settings {
    decades: 3,
    max_opening_area: 15,
    min_old_forest_area: 8,
    min_harvest_age: 60,
  },
  stands: """
    stand,area,age,growth_table,road,protected
    A,10,80,fir,main,no
    B,10,45,fir,main,no
    C,8,300,fir,,yes
    """,
  neighbors: """
    stand,neighbor
    A,B
    B,C
    """,
  growth: """
    growth_table,age,volume
    fir,100,100
    """,
  roads: """
    road,joins,status,build_cost,open_cost,crosses
    main,,proposed,50,5,A
    """,
}

test "two neighbors are cut far enough apart, and the protected stand isn't" with scenarios {
  expect three_stands.run("--rounds 3 --csv harvests")
    == printed([harvest_headings, "1,main,A,10.00,80,800", "3,main,B,10.00,65,650"])
  expect three_stands.run("--rounds 3 --csv decades") == printed([
    decade_headings,
    "1,800,none,10.00,10.00,8.00,55,1350",
    "2,0,none,10.00,10.00,8.00,0,1550",
    "3,650,none,10.00,10.00,8.00,5,1000",
  ])
  expect three_stands.run("--rounds 3").stdout.ends_with("\nC      8.00  protected\n")
}

test "nothing is cut if the only road would cross a protected stand" with scenarios {
  var folder = three_stands
  folder.roads = """
    road,joins,status,build_cost,open_cost,crosses
    main,,proposed,50,5,A;C
    """
  expect folder.run().stdout.contains("Harvests\nnone\n\nRoad work\nnone\n")
}

test "a crossing under a second heading doesn't let a road through" with scenarios {
  var folder = three_stands
  folder.roads = """
    road,joins,status,build_cost,open_cost,crosses,crosses2
    main,,proposed,50,5,A,C
    """
  expect folder.run("--rounds 3 --csv roads") == bad_input(
    `roads.csv: line 2: "crosses2" names stand "C", but only "crosses" is read. `
      + "Move the stand, or rename the column"
  )
}

test "ditto marks in a column of notes don't hide a neighbor" with scenarios {
  var folder = three_stands
  folder.neighbors = """
    stand,neighbor,notes
    B,C,"
    A,B,"

    """
  expect folder.run("--rounds 3 --csv harvests") == bad_input(
    "neighbors.csv: line 2: a quotation mark seems to have put the next row inside a cell"
  )
}

test "a forest that already has too little old forest gets no plan" with scenarios {
  var folder = three_stands
  folder.stands = """
    stand,area,age,growth_table,road,protected
    A,10,80,fir,main,no
    B,10,45,fir,main,no
    C,7.99,300,fir,,yes
    """
  expect folder.run() == no_plan(
    "no plan can keep the limits: even if nothing is cut, "
      + "decade 1 has 7.99 of old forest, and 8.00 is required"
  )
}

test "a forest that already has too large an opening gets no plan" with scenarios {
  var folder = three_stands
  folder.stands = """
    stand,area,age,growth_table,road,protected
    A,10,0,fir,main,no
    B,10,9,fir,main,no
    C,8,300,fir,,yes
    """
  expect folder.run() == no_plan(
    "no plan can keep the limits: even if nothing is cut, "
      + "decade 1 has an opening of 20.00 (A, B), and the limit is 15.00"
  )
}

test "input that can't be read or understood exits with 2" with scenarios {
  with_files(three_stands.files(), () => {
    expect run_command("x") == bad_input(`"x/council.json": no such file or folder`)
    for arguments in ["", "f --rounds 0", "f --csv trees"] {
      expect run_command(arguments).exit_code == 2
    }
  })

  var folder = three_stands
  folder.neighbors = """
    stand,neighbor
    A,B
    B,D
    """
  expect folder.run() == bad_input(`neighbors.csv: line 3: there is no stand "D"`)
}

test "a reader that goes away ends the tool with 141" with scenarios {
  with_files(three_stands.files(), () => {
    process = start_command("f --rounds 1")
    process.close_output()
    expect process.wait_for_exit(1m) == 141
  })
}

fn printed_rows(section: Section) -> Rows {
  run = run_command("f --rounds 1 --csv {section.name}")
  expect run.exit_code == 0 and run.stderr == ""
  csv.rows(run.stdout, ',')[1..].sorted()
}

// A message stays on one line, even if a name in it has a line break.
fn escaped(message: Str) -> Text { message.replace("\n", `\x0a`) }

// Judges the command by the forest that was written to its files, and not by the one that it read.
fn audit_command(forest: Forest, sources: Sources) {
  sheet = csv.rows(sources.stands, ',')
  column = sheet[0].find("stand") else panic("each stand has a name")
  listed: List<Text> = sheet[1..].map(row => "{row[column].trim()}")
  if expected_refusal(forest, listed) is some((start, end)) {
    run = run_command("f")
    expect run.exit_code == 1 and run.stdout == ""
    expect run.stderr.starts_with(escaped(start)) and run.stderr.ends_with(escaped(end) + "\n")
    return
  }

  harvests = printed_rows(:harvests)
  cuts: List<Cuts> = forest.stands.map(stand => {
    rows = harvests.filter(row => row[2] == stand.name)
    rows.map(row => Decade((row[0].to_int() else panic("a decade is a number")) - 1)).sorted()
  })

  for id, stand in forest.stands { expect not has_bare_cut(stand, cuts[id]) }
  expect keeps_rules(forest, cuts)

  expected = expected_tables(forest, cuts)
  expect harvests == expected.harvests.sorted()
  expect printed_rows(:decades) == expected.decades.sorted()
  expect printed_rows(:roads) == expected.roads.sorted()
  expect printed_rows(:standing) == expected.standing.sorted()
}

test "from a random forest's files to the printed tables, all agrees with the model" (seed: u32)
    with scenarios {
  var rng = random.new(seed)
  forest = awkward_forest(edit rng, 10)
  sources = files_for(forest, edit rng)
  with_files(sources, () => audit_command(forest, sources))
}
