// The council's own cases of later cuts and of the timber left, run through the real main.
import server/scenarios { CommandResult, run_command }
import ./main

data Case {
  settings: Text,  // Those that differ from one case to the next.
  stands: Text,
  neighbors: Text = "",
}

// Runs the command with these options, and checks all that it does.
fn Case.expect_result(self, options: Str, expected: CommandResult) {
  scenarios.run(
    main.main,
    autostart: false,
    files: [
      ("f/council.json", "\{{@settings}, {shared_settings}}"),
      ("f/stands.csv", "stand,area,age,growth_table,road,protected\n{@stands}"),
      ("f/neighbors.csv", "stand,neighbor\n{@neighbors}"),
      ("f/growth.csv", "growth_table,age,volume\nfir,20,100\nfir,40,300\nfir,100,600\n"),
      ("f/roads.csv", roads),
    ],
    () => { expect run_command("f --rounds 300 {options}") == expected },
  )
}

fn Case.expect_table(self, name: Str, lines: [Str]) {
  @expect_result("--csv {name}", CommandResult { stdout: lines.join("\n") + "\n" })
}

const shared_settings =
  `"max_opening_area": 40, "regrowth_years": 10, "timber_tolerance_percent": 0`

const no_old_forest = `"old_forest_age": 150, "min_old_forest_area": 0, "min_harvest_age": 20`

const roads = """
  road,joins,status,build_cost,open_cost,crosses
  River,,existing,0,100,
  """

const decade_headings =
  "decade,timber,goal,open_ground,largest_opening,old_forest,road_cost,timber_left"

test "young, protected and roadless stands count as timber left" with scenarios {
  case = Case {
    settings: no_old_forest + `, "decades": 4, "timber_goal": 2000`,
    stands: "A,10,30,fir,River,no\nGrove,5.55,45,fir,River,yes\nFar,3,5,fir,,no\n",
  }

  case.expect_table("decades", [
    decade_headings,
    "1,2000,met,13.00,10.00,0.00,100,2306",
    "2,0,short by 2000,10.00,10.00,0.00,0,3309",
    "3,0,short by 2000,0.00,0.00,0.00,0,4386",
    "4,0,short by 2000,0.00,0.00,0.00,0,5889",
  ])
}

test "each limit is the reason for leaving one stand" with scenarios {
  case = Case {
    settings: `"old_forest_age": 150, "min_old_forest_area": 30, "min_harvest_age": 20, `
      + `"decades": 1, "min_timber_left": 41100`,
    stands: "A,10,100,fir,River,no\nB,20,100,fir,River,no\nC,30,200,fir,River,no\n"
      + "D,16,100,fir,River,no\nBurn,30,0,fir,River,yes\n",
    neighbors: "D,Burn\n",
  }

  case.expect_table("standing", [
    "stand,area,reason",
    "B,20.00,needed for the timber left",
    "C,30.00,needed as old forest",
    "D,16.00,would make too large an opening",
    "Burn,30.00,protected",
  ])
}

test "a forest that would leave too little even if it's uncut gets no plan" with scenarios {
  case = Case {
    settings: no_old_forest + `, "decades": 2, "min_timber_left": 3501`,
    stands: "A,10,30,fir,River,no\n",
  }

  case.expect_result("", CommandResult {
    exit_code: 1,
    stderr: "harvest: no plan: even if nothing is cut, the timber left is 3500, "
      + "and 3501 is required\n",
  })
}
