// The department's own cases of sold stands, and sales that break a limit, run through the real
// main.
import server/scenarios { CommandResult, run_command }
import ./main

data Case {
  stands: List<Text>,
  last_headings: Text = "sold",
  neighbors: Text = "",
  settings: Text = usual_settings,
  growth: Text = usual_growth,
}

const shared_settings = `"max_opening_area": 40, "regrowth_years": 10, "old_forest_age": 150, `
  + `"timber_tolerance_percent": 0`

const usual_settings =
  `"decades": 2, "min_old_forest_area": 0, "min_harvest_age": 50, "timber_goal": 2000`

const usual_growth = "growth_table,age,volume\nfir,50,100\nfir,100,200\nfir,200,300\nscrub,50,0\n"

const roads = """
  road,joins,status,build_cost,open_cost,crosses
  Main,,existing,0,100,
  Spur,Main,proposed,50000,300,A
  """

fn lines(rows: [Str]) -> Text { rows.join("\n") + "\n" }

// Runs the command with these options, and checks all that it does.
fn Case.expect_result(self, options: Str, expected: CommandResult) {
  headings = "stand,area,age,growth_table,road,protected,{@last_headings}"
  scenarios.run(
    main.main,
    autostart: false,
    files: [
      ("f/council.json", "\{{@settings}, {shared_settings}}"),
      ("f/stands.csv", "{headings}\n{@stands.join("\n")}"),
      ("f/neighbors.csv", "stand,neighbor\n{@neighbors}"),
      ("f/growth.csv", @growth),
      ("f/roads.csv", roads),
    ],
    () => { expect run_command("f {options}") == expected },
  )
}

fn Case.expect_output(self, options: Str, rows: [Str]) {
  @expect_result("--rounds 300 {options}", CommandResult { stdout: lines(rows) })
}

fn Case.expect_refusal(self, message: Str) {
  @expect_result("", CommandResult { exit_code: 1, stderr: "harvest: {message}\n" })
}

const harvest_headings = "decade,road,stand,area,age,timber"

test "a sold stand is cut first, though waiting would meet the goal" with scenarios {
  case = Case {
    stands: ["A,10,90,fir,Main,no,yes", "B,10,100,fir,Main,no,no", "C,5,60,fir,Main,no,no"],
  }

  case.expect_output("--csv harvests", [
    harvest_headings,
    "1,Main,A,10.00,90,1800",
    "2,Main,B,10.00,110,2100",
  ])
}

test "sold stands may take the decade over its goal" with scenarios {
  case = Case { stands: ["A,10,100,fir,Main,no,yes", "B,15,80,fir,Main,no,yes"] }
  stdout = lines([
    "decade,timber,goal,open_ground,largest_opening,old_forest,road_cost,timber_left",
    "1,4400,over by 2400,25.00,15.00,0.00,100,0",
    "2,0,short by 2000,25.00,15.00,0.00,0,500",
  ])

  case.expect_result("--csv decades --rounds 1 --seed 7", CommandResult { stdout })
}

test "a road that only a sold stand needs is built and paid for" with scenarios {
  case = Case {
    stands: ["A,10,100,fir,Main,no,", "B,10,90,fir,Main,no,", "C,10,100,fir,Spur,no,yes"],
  }

  case.expect_output("--csv roads", [
    "decade,road,work,cost,stands,timber",
    "1,Main,open,100,1,2000",
    "1,Spur,build,50300,1,2000",
    "2,Main,open,100,1,2000",
  ])
}

test "other stands make up the rest of the first decade" with scenarios {
  case = Case {
    stands: [
      "A,4,100,fir,Main,no,Y", "B,6,100,fir,Main,no,", "C,10,100,fir,Main,no,",
      "D,10,90,fir,Main,no,FALSE",
    ],
  }

  case.expect_output("--csv harvests", [
    harvest_headings,
    "1,Main,A,4.00,100,800",
    "1,Main,B,6.00,100,1200",
    "2,Main,D,10.00,100,2000",
  ])
}

test "a sold stand may be cut again" with scenarios {
  case = Case {
    settings: `"decades": 4, "min_old_forest_area": 0, "min_harvest_age": 20, `
      + `"max_cuts_per_stand": 2, "timber_goal": 400`,
    stands: ["A,10,50,fir,Main,no,yes"],
  }

  case.expect_output("--csv harvests", [
    harvest_headings,
    "1,Main,A,10.00,50,1000",
    "4,Main,A,10.00,20,400",
  ])
}

test "a sold stand is cut even if it has no timber" with scenarios {
  case = Case { stands: ["A,10,90,scrub,Main,no,yes", "B,10,90,scrub,Main,no,no"] }
  case.expect_output("--csv harvests", [harvest_headings, "1,Main,A,10.00,90,0"])
}

test "the text report counts the sold stands after its other top lines" with scenarios {
  case = Case {
    settings: usual_settings + `, "min_timber_left": 400`,
    stands: [
      "A,4,100,fir,Main,no,yes", "B,6,100,fir,Main,no,yes", "C,10,90,fir,Main,no,",
      "D,5,20,fir,Main,no,",
    ],
  }

  case.expect_output("", [
    "Openings: at most 40.00 each",
    "Old forest: at least 0.00",
    "Timber goal: 2000 a decade, give or take 0%",
    "Timber left: at least 400",
    "Sold stands: 2",
    "",
    "Decades",
    "decade  timber  goal  open ground  largest opening  old forest  road cost  timber left",
    "     1    2000  met         10.00             6.00        0.00        100         2300",
    "     2    2000  met         20.00            10.00        0.00        100          600",
    "",
    "Harvests",
    "decade  road  stand   area  age  timber",
    "     1  Main  A       4.00  100     800",
    "     1  Main  B       6.00  100    1200",
    "     2  Main  C      10.00  100    2000",
    "",
    "Road work",
    "decade  road  work  cost  stands  timber",
    "     1  Main  open   100       2    2000",
    "     2  Main  open   100       1    2000",
    "",
    "Left standing",
    "stand  area  reason",
    "D      5.00  too young",
  ])
}

test "with nothing sold, the report doesn't mention sales" with scenarios {
  case = Case {
    stands: ["A,10,90,fir,Main,no,no", "B,10,100,fir,Main,no,", "C,5,60,fir,Main,no,no"],
  }

  case.expect_output("", [
    "Openings: at most 40.00 each",
    "Old forest: at least 0.00",
    "Timber goal: 2000 a decade, give or take 0%",
    "",
    "Decades",
    "decade  timber  goal  open ground  largest opening  old forest  road cost  timber left",
    "     1    2000  met         10.00            10.00        0.00        100         2700",
    "     2    2000  met         20.00            10.00        0.00        100         1000",
    "",
    "Harvests",
    "decade  road  stand   area  age  timber",
    "     1  Main  B      10.00  100    2000",
    "     2  Main  A      10.00  100    2000",
    "",
    "Road work",
    "decade  road  work  cost  stands  timber",
    "     1  Main  open   100       1    2000",
    "     2  Main  open   100       1    2000",
    "",
    "Left standing",
    "stand  area  reason",
    "C      5.00  allowed, but not chosen",
  ])
}

test "a sale that isn't a plain yes or no exits with 2" with scenarios {
  case = Case { stands: ["A,10,90,fir,Main,no,no", "B,10,100,fir,Main,no,pending"] }
  case.expect_result("", CommandResult {
    exit_code: 2,
    stderr: "harvest: stands.csv: sold: must be true or false, on line 3\n",
  })
}

test "a sale under another heading like sold, or under none, exits with 2" with scenarios {
  (heading, named) = each(
    ("Sold?", `under "Sold?"`),
    ("is_sold", `under "is_sold"`),
    ("", "in column 7, which has no heading,"),
  )

  case = Case {
    last_headings: heading,
    stands: ["A,8,70,fir,Main,no,no", "B,10,90,fir,Main,no,yes", "C,10,100,fir,Main,no,"],
  }

  case.expect_result("--csv harvests", CommandResult {
    exit_code: 2,
    stderr: `harvest: stands.csv: line 3: "yes" `
      + named
      + ` may mark a sale, but only "sold" is read. Move the mark, or rename the column`
      + "\n",
  })
}

test "other columns about sales, and marks under other headings, are ignored" with scenarios {
  case = Case {
    settings: `"decades": 2, "min_old_forest_area": 0, "min_harvest_age": 70, "timber_goal": 7000`,
    growth: "growth_table,age,volume\nfir,60,420\nfir,80,580\nfir,100,690\nfir,150,840\n",
    last_headings: "sold,sold_to,resold,thinned",
    stands: [
      "A,8,70,fir,Main,no,no,,no,yes",
      "B,10,90,fir,Main,no,yes,River Mill,no,no",
      "C,10,100,fir,Main,no,,,,yes",
      "D,6,60,fir,Main,no,no,,no,",
    ],
  }

  case.expect_output("--csv harvests", [
    harvest_headings,
    "1,Main,B,10.00,90,6350",
    "2,Main,C,10.00,110,7200",
  ])
}

test "there's no plan if a sold stand is protected, out of reach or too young" with scenarios {
  (row, reason) = each(
    ("B,10,90,fir,Main,yes,yes", "protected"),
    ("B,10,90,fir,,no,yes", "no road"),
    ("B,10,90,fir,Spur,no,yes", "new road Spur would cross protected stand A"),
    ("B,10,49,fir,Main,no,yes", "too young"),
  )

  case = Case { stands: ["A,10,90,fir,Main,yes,no", row] }
  case.expect_refusal(
    "no plan can keep the limits: sold stand B may not be cut in decade 1: {reason}"
  )
}

const sold_pair: List<Text> = [
  "A,20,150,fir,Main,no,yes", "B,20.01,100,fir,Main,no,yes", "C,5,200,fir,Main,no,no",
]

test "there's no plan if the sold cuts make too large an opening" with scenarios {
  case = Case { stands: sold_pair, neighbors: "A,B\n" }
  case.expect_refusal(
    "no plan can keep the limits: even if only the sold stands are cut, "
      + "decade 1 has an opening of 40.01 (A, B), and the limit is 40.00. Sold: A, B"
  )
}

test "there's no plan if the sold cuts take old forest that's required" with scenarios {
  case = Case { stands: sold_pair, settings: usual_settings.replace(`area": 0`, `area": 6`) }
  case.expect_refusal(
    "no plan can keep the limits: even if only the sold stands are cut, "
      + "decade 1 has 5.00 of old forest, and 6.00 is required. Sold: A, B"
  )
}

test "there's no plan if the sold cuts leave too little timber" with scenarios {
  case = Case { stands: sold_pair, settings: usual_settings + `, "min_timber_left": 2301` }
  case.expect_refusal(
    "no plan: even if only the sold stands are cut, "
      + "the timber left is 2300, and 2301 is required. Sold: A, B"
  )
}
