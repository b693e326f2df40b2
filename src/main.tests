// These tests run the real main on a simulated machine.
import csv
import random
import server/scenarios { CommandResult, read_file, run_command, start_command, write_file }
import ./audit { Rows, expected_refusal, expected_tables }
import ./files { awkward_forest, files_for }
import ./forest { Cuts, Forest }
import ./model { has_bare_cut, keeps_rules }
import ./units { Decade }

const council = `{"decades": 3, "max_opening_area": 15, "regrowth_years": 10, `
  + `"old_forest_age": 150, "min_old_forest_area": 8, "min_harvest_age": 60}`

const stands = """
  stand,area,age,growth_table,road,protected
  A,10,80,fir,main,no
  B,10,45,fir,main,no
  C,8,300,fir,,yes
  """

fn with_forest(scene: fn()) {
  scenarios.run(
    main,
    autostart: false,
    files: [
      ("f/council.json", council),
      ("f/stands.csv", stands),
      ("f/neighbors.csv", "stand,neighbor\nA,B\nB,C\n"),
      ("f/growth.csv", "growth_table,age,volume\nfir,100,100\n"),
      ("f/roads.csv", "road,joins,status,build_cost,open_cost,crosses\nmain,,proposed,50,5,A\n"),
    ],
    scene,
  )
}

fn edit_file(path: Str, from: Str, to: Str) {
  write_file(path, (read_file(path) else panic("it's one of the forest's files")).replace(from, to))
}

test "two neighbors are cut far enough apart, and the protected stand isn't" with scenarios {
  with_forest(() => {
    expect run_command("f --rounds 3 --csv harvests") == CommandResult {
      stdout: "decade,road,stand,area,age,timber\n1,main,A,10.00,80,800\n3,main,B,10.00,65,650\n",
    }

    expect run_command("f --rounds 3 --csv decades").stdout.lines() == [
      "decade,timber,goal,open_ground,largest_opening,old_forest,road_cost,timber_left",
      "1,800,none,10.00,10.00,8.00,55,1350",
      "2,0,none,10.00,10.00,8.00,0,1550",
      "3,650,none,10.00,10.00,8.00,5,1000",
    ]
    expect run_command("f --rounds 3").stdout.ends_with("\nC      8.00  protected\n")
  })
}

test "nothing is cut if the only road would cross a protected stand" with scenarios {
  with_forest(() => {
    edit_file("f/roads.csv", ",A", ",A;C")
    expect run_command("f").stdout.contains("Harvests\nnone\n\nRoad work\nnone\n")
  })
}

test "a crossing under a second heading doesn't let a road through" with scenarios {
  with_forest(() => {
    edit_file("f/roads.csv", "crosses", "crosses,crosses2")
    edit_file("f/roads.csv", ",A", ",A,C")
    expect run_command("f --rounds 3 --csv roads") == CommandResult {
      exit_code: 2,
      stderr: "harvest: roads.csv: line 2: \"crosses2\" names stand \"C\", but only \"crosses\" "
        + "is read. Move the stand, or rename the column\n",
    }
  })
}

test "ditto marks in a column of notes don't hide a neighbor" with scenarios {
  with_forest(() => {
    write_file("f/neighbors.csv", "stand,neighbor,notes\nB,C,\"\nA,B,\"\n")
    expect run_command("f --rounds 3 --csv harvests") == CommandResult {
      exit_code: 2,
      stderr: "harvest: neighbors.csv: line 2: "
        + "a quotation mark seems to have put the next row inside a cell\n",
    }
  })
}

fn no_plan(reason: Str) -> CommandResult {
  stderr = "harvest: no plan can keep the limits: even if nothing is cut, {reason}\n"
  CommandResult { exit_code: 1, stderr }
}

test "a forest that already breaks a limit gets no plan" with scenarios {
  with_forest(() => {
    edit_file("f/stands.csv", "8,300", "7.99,300")
    expect run_command("f") == no_plan("decade 1 has 7.99 of old forest, and 8.00 is required")

    write_file("f/stands.csv", stands.replace("80", "0").replace("45", "9"))
    expect run_command("f")
      == no_plan("decade 1 has an opening of 20.00 (A, B), and the limit is 15.00")
  })
}

test "input that can't be read or understood exits with 2" with scenarios {
  with_forest(() => {
    expect run_command("x") == CommandResult {
      exit_code: 2,
      stderr: "harvest: \"x/council.json\": no such file or folder\n",
    }

    for arguments in ["", "f --rounds 0", "f --csv trees"] {
      expect run_command(arguments).exit_code == 2
    }

    edit_file("f/neighbors.csv", "B,C", "B,D")
    expect run_command("f") == CommandResult {
      exit_code: 2,
      stderr: "harvest: neighbors.csv: line 3: there is no stand \"D\"\n",
    }
  })
}

test "a reader that goes away ends the tool with 141" with scenarios {
  with_forest(() => {
    process = start_command("f --rounds 1")
    process.close_output()
    expect process.wait_for_exit(1m) == 141
  })
}

fn printed_rows(section: Section) -> Rows {
  run = run_command("f --rounds 1 --csv {section.name}")
  expect run.exit_code == 0 and run.stderr == ""
  csv.rows(run.stdout, ',')[1..].sorted()
}

// A message stays on one line, even if a name in it has a line break.
fn escaped(message: Str) -> Text { message.replace("\n", `\x0a`) }

// Judges the command by the forest that was written to its files, and not by the one that it read.
fn audit_command(forest: Forest, edit rng: random.Rng) {
  sources = files_for(forest, edit rng)
  write_file("f/council.json", sources.council)
  write_file("f/stands.csv", sources.stands)
  write_file("f/neighbors.csv", sources.neighbors)
  write_file("f/growth.csv", sources.growth)
  write_file("f/roads.csv", sources.roads)

  sheet = csv.rows(sources.stands, ',')
  column = sheet[0].find("stand") else panic("each stand has a name")
  listed: List<Text> = sheet[1..].map(row => "{row[column].trim()}")
  if expected_refusal(forest, listed) is some((start, end)) {
    run = run_command("f")
    expect run.exit_code == 1 and run.stdout == ""
    expect run.stderr.starts_with(escaped(start)) and run.stderr.ends_with(escaped(end) + "\n")
    return
  }

  harvests = printed_rows(:harvests)
  cuts: List<Cuts> = forest.stands.map(stand => {
    rows = harvests.filter(row => row[2] == stand.name)
    rows.map(row => Decade((row[0].to_int() else panic("a decade is a number")) - 1)).sorted()
  })

  for id, stand in forest.stands { expect not has_bare_cut(stand, cuts[id]) }
  expect keeps_rules(forest, cuts)

  expected = expected_tables(forest, cuts)
  expect harvests == expected.harvests.sorted()
  expect printed_rows(:decades) == expected.decades.sorted()
  expect printed_rows(:roads) == expected.roads.sorted()
  expect printed_rows(:standing) == expected.standing.sorted()
}

test "from a random forest's files to the printed tables, all agrees with the model" (seed: u32)
    with scenarios {
  var rng = random.new(seed)
  forest = awkward_forest(edit rng, 10)
  with_forest(() => audit_command(forest, edit rng))
}
