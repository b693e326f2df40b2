// The one way that tests run the command: its real main, on a simulated machine.
import json { Json }
import server/scenarios { CommandResult, run_command }
import ./input { Sources }
import ./main

// What council.json says. A setting that's none is left out of the file.
pub data Settings {
  decades: Int,
  max_opening_area: Int = 40,
  regrowth_years: Int = 10,
  old_forest_age: Int = 150,
  min_old_forest_area: Int = 0,
  min_harvest_age: Int,
  timber_goal: Int? = none,
  timber_tolerance_percent: Int? = none,
  max_cuts_per_stand: Int? = none,
  min_timber_left: Int? = none,
}

Settings is Json

// A forest's folder, with the whole text of each CSV file.
pub data Folder {
  council: Settings,
  stands: Text = "stand,area,age,growth_table,road,protected\n",
  neighbors: Text = "stand,neighbor\n",
  growth: Text,
  roads: Text,
}

pub fn Folder.files(self) -> Sources {
  council = json.encode(@council)
  Sources { council, stands: @stands, neighbors: @neighbors, growth: @growth, roads: @roads }
}

// Plays the scene on a machine that has the files in a folder named f.
pub fn with_files(files: Sources, scene: fn()) {
  scenarios.run(
    main.main,
    autostart: false,
    files: [
      ("f/council.json", files.council),
      ("f/stands.csv", files.stands),
      ("f/neighbors.csv", files.neighbors),
      ("f/growth.csv", files.growth),
      ("f/roads.csv", files.roads),
    ],
    scene,
  )
}

// Runs the command on the folder, with these options.
pub fn Folder.run(self, options: Str = "") -> CommandResult {
  var outcome = CommandResult {}
  with_files(@files(), () => { outcome = run_command("f {options}") })
  outcome
}

// The ways that a run can end.
pub fn printed(lines: [Str]) -> CommandResult { CommandResult { stdout: lines.join("\n") + "\n" } }

pub fn no_plan(message: Str) -> CommandResult { stopped(1, message) }

pub fn bad_input(message: Str) -> CommandResult { stopped(2, message) }

fn stopped(exit_code: u8, message: Str) -> CommandResult {
  CommandResult { exit_code, stderr: "harvest: {message}\n" }
}

pub const decade_headings =
  "decade,timber,goal,open_ground,largest_opening,old_forest,road_cost,timber_left"

pub const harvest_headings = "decade,road,stand,area,age,timber"
pub const road_headings = "decade,road,work,cost,stands,timber"
pub const standing_headings = "stand,area,reason"
