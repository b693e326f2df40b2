// The council's own cases of later cuts and of the timber left, run through the real main.
import server/scenarios { CommandResult, run_command }
import ./main

data Case {
  settings: Text,  // Those that differ from one case to the next.
  stands: Text,
  neighbors: Text = "",
}

// Runs the command with these options, and checks all that it does.
fn Case.expect_result(self, options: Str, expected: CommandResult) {
  scenarios.run(
    main.main,
    autostart: false,
    files: [
      ("f/council.json", "\{{@settings}, {shared_settings}}"),
      ("f/stands.csv", "stand,area,age,growth_table,road,protected\n{@stands}"),
      ("f/neighbors.csv", "stand,neighbor\n{@neighbors}"),
      ("f/growth.csv", "growth_table,age,volume\nfir,20,100\nfir,40,300\nfir,100,600\n"),
      ("f/roads.csv", roads),
    ],
    () => { expect run_command("f --rounds 300 {options}") == expected },
  )
}

fn Case.expect_table(self, name: Str, lines: [Str]) {
  @expect_result("--csv {name}", CommandResult { stdout: lines.join("\n") + "\n" })
}

const shared_settings =
  `"max_opening_area": 40, "regrowth_years": 10, "timber_tolerance_percent": 0`

const no_old_forest = `"old_forest_age": 150, "min_old_forest_area": 0, "min_harvest_age": 20`

const roads = """
  road,joins,status,build_cost,open_cost,crosses
  River,,existing,0,100,
  Spur,River,proposed,5000,50,
  """

const decade_headings =
  "decade,timber,goal,open_ground,largest_opening,old_forest,road_cost,timber_left"

const three_stands = "A,10,30,fir,River,no\nB,12,10,fir,River,no\nC,15,0,fir,River,no\n"

const two_rotations: List<Text> = [
  "decade,road,stand,area,age,timber",
  "1,River,A,10.00,30,2000",
  "2,River,B,12.00,20,1200",
  "3,River,C,15.00,20,1500",
  "4,River,A,10.00,20,1000",
  "5,River,B,12.00,20,1200",
  "6,River,C,15.00,20,1500",
]

test "each cut has its own row, with the age at that cut" with scenarios {
  case = Case {
    settings: no_old_forest + `, "decades": 7, "max_cuts_per_stand": 3, "timber_goal": 1500`,
    stands: three_stands,
  }

  case.expect_table("harvests", two_rotations + ["7,River,A,10.00,20,1000"])
}

test "the last cut is given up for the timber left" with scenarios {
  case = Case {
    settings: no_old_forest
      + `, "decades": 7, "max_cuts_per_stand": 3, "min_timber_left": 2500, "timber_goal": 2000`,
    stands: three_stands,
  }

  case.expect_table("harvests", two_rotations)
}

test "a road that's built for the first cut is only opened for the next" with scenarios {
  case = Case {
    settings: no_old_forest + `, "decades": 7, "max_cuts_per_stand": 2, "timber_goal": 2000`,
    stands: "A,10,30,fir,Spur,no\n",
  }

  case.expect_table("roads", [
    "decade,road,work,cost,stands,timber",
    "1,River,open,100,1,2000",
    "1,Spur,build,5050,1,2000",
    "5,River,open,100,1,2000",
    "5,Spur,open,50,1,2000",
  ])
}

test "neighbors take turns in every rotation" with scenarios {
  case = Case {
    settings: no_old_forest + `, "decades": 7, "max_cuts_per_stand": 2, "timber_goal": 5000`,
    stands: "A,25,30,fir,River,no\nB,20,10,fir,River,no\n",
    neighbors: "A,B\n",
  }

  case.expect_table("decades", [
    decade_headings,
    "1,5000,met,25.00,25.00,0.00,100,2000",
    "2,0,short by 5000,25.00,25.00,0.00,0,5250",
    "3,4000,short by 1000,20.00,20.00,0.00,100,2500",
    "4,0,short by 5000,20.00,20.00,0.00,0,6000",
    "5,5000,met,25.00,25.00,0.00,100,2000",
    "6,0,short by 5000,25.00,25.00,0.00,0,5250",
    "7,4000,short by 1000,20.00,20.00,0.00,100,2500",
  ])
}

test "a stand that has grown old again waits for another to take its place" with scenarios {
  case = Case {
    settings: `"old_forest_age": 20, "min_old_forest_area": 10, "min_harvest_age": 40, `
      + `"decades": 9, "max_cuts_per_stand": 2, "timber_goal": 4000`,
    stands: "A,10,60,fir,River,no\nB,14,30,fir,River,no\n",
  }

  case.expect_table("decades", [
    decade_headings,
    "1,4000,met,10.00,10.00,14.00,100,4200",
    "2,0,short by 4000,10.00,10.00,14.00,0,5400",
    "3,0,short by 4000,0.00,0.00,14.00,0,6600",
    "4,5600,over by 1600,14.00,14.00,10.00,100,2000",
    "5,0,short by 4000,14.00,14.00,10.00,0,3700",
    "6,0,short by 4000,0.00,0.00,10.00,0,4900",
    "7,0,short by 4000,0.00,0.00,24.00,0,6800",
    "8,4000,met,10.00,10.00,14.00,100,4200",
    "9,0,short by 4000,10.00,10.00,14.00,0,5400",
  ])
}

test "young, protected and roadless stands count as timber left" with scenarios {
  case = Case {
    settings: no_old_forest + `, "decades": 4, "timber_goal": 2000`,
    stands: "A,10,30,fir,River,no\nGrove,5.55,45,fir,River,yes\nFar,3,5,fir,,no\n",
  }

  case.expect_table("decades", [
    decade_headings,
    "1,2000,met,13.00,10.00,0.00,100,2306",
    "2,0,short by 2000,10.00,10.00,0.00,0,3309",
    "3,0,short by 2000,0.00,0.00,0.00,0,4386",
    "4,0,short by 2000,0.00,0.00,0.00,0,5889",
  ])
}

test "each limit is the reason for leaving one stand" with scenarios {
  case = Case {
    settings: `"old_forest_age": 150, "min_old_forest_area": 30, "min_harvest_age": 20, `
      + `"decades": 1, "max_cuts_per_stand": 2, "min_timber_left": 41100`,
    stands: "A,10,100,fir,River,no\nB,20,100,fir,River,no\nC,30,200,fir,River,no\n"
      + "D,16,100,fir,River,no\nBurn,30,0,fir,River,yes\n",
    neighbors: "D,Burn\n",
  }

  case.expect_table("standing", [
    "stand,area,reason",
    "B,20.00,needed for the timber left",
    "C,30.00,needed as old forest",
    "D,16.00,would make too large an opening",
    "Burn,30.00,protected",
  ])
}

test "a forest that would leave too little even if it's uncut gets no plan" with scenarios {
  case = Case {
    settings: no_old_forest + `, "decades": 2, "max_cuts_per_stand": 2, "min_timber_left": 3501`,
    stands: "A,10,30,fir,River,no\n",
  }

  case.expect_result("", CommandResult {
    exit_code: 1,
    stderr: "harvest: no plan: even if nothing is cut, the timber left is 3500, "
      + "and 3501 is required\n",
  })
}
