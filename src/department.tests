// The department's own cases of reasons, road work, spreadsheets and refusals, run through the real
// main with its default options.
import server/scenarios
import ./command {
  Folder, Settings, bad_input, harvest_headings, no_plan, printed, road_headings, standing_headings,
}

const usual = Folder {
  council: Settings { decades: 2, min_harvest_age: 50, timber_tolerance_percent: 0 },
  growth: """
    growth_table,age,volume
    fir,50,100.00
    fir,100,200.00
    fir,200,300.00
    scrub,50,0.00
    """,
  roads: """
    road,joins,status,build_cost,open_cost,crosses
    Main,,existing,0,100,
    """,
}

test "each stand that no plan could cut is listed with its reason" with scenarios {
  var folder = usual
  folder.council.timber_goal = 2_000
  folder.stands = """
    stand,area,age,growth_table,road,protected
    A,10.00,100,fir,Main,no
    Spring,5.00,200,fir,Main,yes
    Far,10.00,100,fir,,no
    Behind,10.00,100,fir,Top,no
    Vast,40.01,100,fir,Main,no
    Young,10.00,39,fir,Main,no
    Brush,10.00,100,scrub,Main,no
    """
  folder.roads = """
    road,joins,status,build_cost,open_cost,crosses
    Main,,existing,0,100,
    Spur,Main,proposed,5000,50,Spring
    Top,Spur,existing,0,100,
    """

  expect folder.run("--csv standing") == printed([
    standing_headings,
    "Spring,5.00,protected",
    "Far,10.00,no road",
    "Behind,10.00,new road Spur would cross protected stand Spring",
    "Vast,40.01,larger than an opening may be",
    "Young,10.00,too young",
    "Brush,10.00,no timber",
  ])
}

test "road work runs from the highway in, even over an old road in a protected stand"
    with scenarios {
  var folder = usual
  folder.council.timber_goal = 2_000
  folder.stands = """
    stand,area,age,growth_table,road,protected
    A,10.00,100,fir,Top,no
    B,10.00,90,fir,Spur,no
    Spring,5.00,200,fir,Main,yes
    """
  folder.roads = """
    road,joins,status,build_cost,open_cost,crosses
    Top,Spur,existing,0,20,
    Spur,Main,proposed,5000,50,B
    Main,,existing,0,100,Spring
    """

  expect folder.run("--csv roads") == printed([
    road_headings,
    "1,Main,open,100,1,2000",
    "1,Spur,build,5050,1,2000",
    "1,Top,open,20,1,2000",
    "2,Main,open,100,1,2000",
    "2,Spur,open,50,1,2000",
  ])
}

test "a spreadsheet's untidy file is read, and its names are safe to open again" with scenarios {
  var folder = usual
  folder.council.timber_goal = 1_000
  folder.stands = "\u{feff}Age, Stand ,AREA,notes,growth_table,road,Protected\r\n"
    + "51,=A1,5.25,steep,fir,Main,No\r\n"
    + ",,,,,,\r\n"
    + " 41 ,\"Elk Creek, east\",9.75,,fir,Main,FALSE\r\n"

  expect folder.run("--csv harvests") == printed([
    harvest_headings,
    `"1","Main","'=A1","5.25","51","536"`,
    `2,Main,"Elk Creek, east",9.75,51,995`,
  ])
}

test "a forest with nothing to cut still gets the whole report" with scenarios {
  var folder = usual
  folder.council.min_old_forest_area = 5
  folder.council.max_cuts_per_stand = 2
  folder.stands = """
    stand,area,age,growth_table,road,protected
    Young,10.00,5,fir,Main,no
    Spring,5.00,200,fir,Main,yes
    """
  folder.neighbors = """
    stand,neighbor
    Young,Spring
    """

  expect folder.run() == printed([
    "Openings: at most 40.00 each",
    "Old forest: at least 5.00",
    "Timber goal: as much as can be kept steady",
    "Cuts: at most 2 for each stand",
    "",
    "Decades",
    "decade  timber  goal  open ground  largest opening  old forest  road cost  timber left",
    "     1       0  none        10.00            10.00        5.00          0         1800",
    "     2       0  none         0.00             0.00        5.00          0         2000",
    "",
    "Harvests",
    "none",
    "",
    "Road work",
    "none",
    "",
    "Left standing",
    "stand    area  reason",
    "Young   10.00  too young",
    "Spring   5.00  protected",
  ])
}

test "a burn that's too large gets no plan, even if part of it is protected" with scenarios {
  var folder = usual
  folder.stands = """
    stand,area,age,growth_table,road,protected
    A,10.00,100,fir,Main,no
    Burn1,25.00,0,fir,Main,no
    Burn2,15.01,9,fir,Main,yes
    """
  folder.neighbors = """
    stand,neighbor
    Burn2,Burn1
    A,Burn1
    """

  expect folder.run() == no_plan(
    "no plan can keep the limits: even if nothing is cut, "
      + "decade 1 has an opening of 40.01 (Burn1, Burn2), and the limit is 40.00"
  )
}

test "a sold stand that's a year too young gets no plan, though another could be cut"
    with scenarios {
  var folder = usual
  folder.stands = """
    stand,area,age,growth_table,road,protected,sold
    A,10.00,100,fir,Main,no,no
    B,10.00,49,fir,Main,no,yes
    """

  expect folder.run()
    == no_plan("no plan can keep the limits: sold stand B may not be cut in decade 1: too young")
}

test "a sale doesn't let a new road cross a protected stand" with scenarios {
  var folder = usual
  folder.stands = """
    stand,area,age,growth_table,road,protected,sold
    Spring,5.00,200,fir,Main,yes,no
    B,10.00,100,fir,Spur,no,yes
    """
  folder.roads = """
    road,joins,status,build_cost,open_cost,crosses
    Main,,existing,0,100,
    Spur,Main,proposed,5000,50,Spring
    """

  expect folder.run() == no_plan(
    "no plan can keep the limits: sold stand B may not be cut in decade 1: "
      + "new road Spur would cross protected stand Spring"
  )
}

test "a neighbor under a second heading exits with 2" with scenarios {
  var folder = usual
  folder.stands = """
    stand,area,age,growth_table,road,protected
    A,10.00,100,fir,Main,no
    B,10.00,90,fir,Main,no
    C,10.00,80,fir,Main,no
    """
  folder.neighbors = """
    stand,neighbor,neighbor2
    A,B,C
    """

  expect folder.run() == bad_input(
    `neighbors.csv: line 2: "neighbor2" names stand "C", but only "neighbor" is read. `
      + "Move the stand, or rename the column"
  )
}
