// The department's own cases of sold stands, and sales that break a limit, run through the real
// main.
import server/scenarios
import ./command {
  Folder, Settings, bad_input, decade_headings, harvest_headings, no_plan, printed, road_headings,
}

const usual = Folder {
  council: Settings {
    decades: 2,
    min_harvest_age: 50,
    timber_goal: 2_000,
    timber_tolerance_percent: 0,
  },
  growth: """
    growth_table,age,volume
    fir,50,100
    fir,100,200
    fir,200,300
    scrub,50,0
    """,
  roads: """
    road,joins,status,build_cost,open_cost,crosses
    Main,,existing,0,100,
    Spur,Main,proposed,50000,300,A
    """,
}

test "a sold stand is cut first, though waiting would meet the goal" with scenarios {
  var folder = usual
  folder.stands = """
    stand,area,age,growth_table,road,protected,sold
    A,10,90,fir,Main,no,yes
    B,10,100,fir,Main,no,no
    C,5,60,fir,Main,no,no
    """

  expect folder.run("--rounds 300 --csv harvests")
    == printed([harvest_headings, "1,Main,A,10.00,90,1800", "2,Main,B,10.00,110,2100"])
}

test "sold stands may take the decade over its goal" with scenarios {
  var folder = usual
  folder.stands = """
    stand,area,age,growth_table,road,protected,sold
    A,10,100,fir,Main,no,yes
    B,15,80,fir,Main,no,yes
    """

  expect folder.run("--csv decades --rounds 1 --seed 7") == printed([
    decade_headings,
    "1,4400,over by 2400,25.00,15.00,0.00,100,0",
    "2,0,short by 2000,25.00,15.00,0.00,0,500",
  ])
}

test "a road that only a sold stand needs is built and paid for" with scenarios {
  var folder = usual
  folder.stands = """
    stand,area,age,growth_table,road,protected,sold
    A,10,100,fir,Main,no,
    B,10,90,fir,Main,no,
    C,10,100,fir,Spur,no,yes
    """

  expect folder.run("--rounds 300 --csv roads") == printed([
    road_headings,
    "1,Main,open,100,1,2000",
    "1,Spur,build,50300,1,2000",
    "2,Main,open,100,1,2000",
  ])
}

test "other stands make up the rest of the first decade" with scenarios {
  var folder = usual
  folder.stands = """
    stand,area,age,growth_table,road,protected,sold
    A,4,100,fir,Main,no,Y
    B,6,100,fir,Main,no,
    C,10,100,fir,Main,no,
    D,10,90,fir,Main,no,FALSE
    """

  expect folder.run("--rounds 300 --csv harvests") == printed([
    harvest_headings,
    "1,Main,A,4.00,100,800",
    "1,Main,B,6.00,100,1200",
    "2,Main,D,10.00,100,2000",
  ])
}

test "a sold stand may be cut again" with scenarios {
  var folder = usual
  folder.council.decades = 4
  folder.council.min_harvest_age = 20
  folder.council.max_cuts_per_stand = 2
  folder.council.timber_goal = 400
  folder.stands = """
    stand,area,age,growth_table,road,protected,sold
    A,10,50,fir,Main,no,yes
    """

  expect folder.run("--rounds 300 --csv harvests")
    == printed([harvest_headings, "1,Main,A,10.00,50,1000", "4,Main,A,10.00,20,400"])
}

test "a sold stand is cut even if it has no timber" with scenarios {
  var folder = usual
  folder.stands = """
    stand,area,age,growth_table,road,protected,sold
    A,10,90,scrub,Main,no,yes
    B,10,90,scrub,Main,no,no
    """

  expect folder.run("--rounds 300 --csv harvests")
    == printed([harvest_headings, "1,Main,A,10.00,90,0"])
}

test "the text report counts the sold stands after its other top lines" with scenarios {
  var folder = usual
  folder.council.min_timber_left = 400
  folder.stands = """
    stand,area,age,growth_table,road,protected,sold
    A,4,100,fir,Main,no,yes
    B,6,100,fir,Main,no,yes
    C,10,90,fir,Main,no,
    D,5,20,fir,Main,no,
    """

  expect folder.run("--rounds 300") == printed([
    "Openings: at most 40.00 each",
    "Old forest: at least 0.00",
    "Timber goal: 2000 a decade, give or take 0%",
    "Timber left: at least 400",
    "Sold stands: 2",
    "",
    "Decades",
    "decade  timber  goal  open ground  largest opening  old forest  road cost  timber left",
    "     1    2000  met         10.00             6.00        0.00        100         2300",
    "     2    2000  met         20.00            10.00        0.00        100          600",
    "",
    "Harvests",
    "decade  road  stand   area  age  timber",
    "     1  Main  A       4.00  100     800",
    "     1  Main  B       6.00  100    1200",
    "     2  Main  C      10.00  100    2000",
    "",
    "Road work",
    "decade  road  work  cost  stands  timber",
    "     1  Main  open   100       2    2000",
    "     2  Main  open   100       1    2000",
    "",
    "Left standing",
    "stand  area  reason",
    "D      5.00  too young",
  ])
}

test "with nothing sold, the report doesn't mention sales" with scenarios {
  var folder = usual
  folder.stands = """
    stand,area,age,growth_table,road,protected,sold
    A,10,90,fir,Main,no,no
    B,10,100,fir,Main,no,
    C,5,60,fir,Main,no,no
    """

  expect folder.run("--rounds 300") == printed([
    "Openings: at most 40.00 each",
    "Old forest: at least 0.00",
    "Timber goal: 2000 a decade, give or take 0%",
    "",
    "Decades",
    "decade  timber  goal  open ground  largest opening  old forest  road cost  timber left",
    "     1    2000  met         10.00            10.00        0.00        100         2700",
    "     2    2000  met         20.00            10.00        0.00        100         1000",
    "",
    "Harvests",
    "decade  road  stand   area  age  timber",
    "     1  Main  B      10.00  100    2000",
    "     2  Main  A      10.00  100    2000",
    "",
    "Road work",
    "decade  road  work  cost  stands  timber",
    "     1  Main  open   100       1    2000",
    "     2  Main  open   100       1    2000",
    "",
    "Left standing",
    "stand  area  reason",
    "C      5.00  allowed, but not chosen",
  ])
}

test "a sale that isn't a plain yes or no exits with 2" with scenarios {
  var folder = usual
  folder.stands = """
    stand,area,age,growth_table,road,protected,sold
    A,10,90,fir,Main,no,no
    B,10,100,fir,Main,no,pending
    """

  expect folder.run() == bad_input("stands.csv: sold: must be true or false, on line 3")
}

test "a sale under another heading like sold, or under none, exits with 2" with scenarios {
  (heading, named) = each(
    ("Sold?", `under "Sold?"`),
    ("is_sold", `under "is_sold"`),
    ("", "in column 7, which has no heading,"),
  )

  var folder = usual
  folder.stands = """
    stand,area,age,growth_table,road,protected,{heading}
    A,8,70,fir,Main,no,no
    B,10,90,fir,Main,no,yes
    C,10,100,fir,Main,no,
    """

  expect folder.run("--csv harvests") == bad_input(
    "stands.csv: line 3: \"yes\" {named} may mark a sale, but only \"sold\" is read. "
      + "Move the mark, or rename the column"
  )
}

test "other columns about sales, and marks under other headings, are ignored" with scenarios {
  var folder = usual
  folder.council.min_harvest_age = 70
  folder.council.timber_goal = 7_000
  folder.growth = """
    growth_table,age,volume
    fir,60,420
    fir,80,580
    fir,100,690
    fir,150,840
    """
  folder.stands = """
    stand,area,age,growth_table,road,protected,sold,sold_to,resold,thinned
    A,8,70,fir,Main,no,no,,no,yes
    B,10,90,fir,Main,no,yes,River Mill,no,no
    C,10,100,fir,Main,no,,,,yes
    D,6,60,fir,Main,no,no,,no,
    """

  expect folder.run("--rounds 300 --csv harvests")
    == printed([harvest_headings, "1,Main,B,10.00,90,6350", "2,Main,C,10.00,110,7200"])
}

test "there's no plan if a sold stand is protected, out of reach or too young" with scenarios {
  (row, reason) = each(
    ("B,10,90,fir,Main,yes,yes", "protected"),
    ("B,10,90,fir,,no,yes", "no road"),
    ("B,10,90,fir,Spur,no,yes", "new road Spur would cross protected stand A"),
    ("B,10,49,fir,Main,no,yes", "too young"),
  )

  var folder = usual
  folder.stands = """
    stand,area,age,growth_table,road,protected,sold
    A,10,90,fir,Main,yes,no
    {row}
    """

  expect folder.run()
    == no_plan("no plan can keep the limits: sold stand B may not be cut in decade 1: {reason}")
}

const sold_pair = """
  stand,area,age,growth_table,road,protected,sold
  A,20,150,fir,Main,no,yes
  B,20.01,100,fir,Main,no,yes
  C,5,200,fir,Main,no,no
  """

test "there's no plan if the sold cuts make too large an opening" with scenarios {
  var folder = usual
  folder.stands = sold_pair
  folder.neighbors = """
    stand,neighbor
    A,B
    """

  expect folder.run() == no_plan(
    "no plan can keep the limits: even if only the sold stands are cut, "
      + "decade 1 has an opening of 40.01 (A, B), and the limit is 40.00. Sold: A, B"
  )
}

test "there's no plan if the sold cuts take old forest that's required" with scenarios {
  var folder = usual
  folder.council.min_old_forest_area = 6
  folder.stands = sold_pair

  expect folder.run() == no_plan(
    "no plan can keep the limits: even if only the sold stands are cut, "
      + "decade 1 has 5.00 of old forest, and 6.00 is required. Sold: A, B"
  )
}

test "there's no plan if the sold cuts leave too little timber" with scenarios {
  var folder = usual
  folder.council.min_timber_left = 2_301
  folder.stands = sold_pair

  expect folder.run() == no_plan(
    "no plan: even if only the sold stands are cut, "
      + "the timber left is 2300, and 2301 is required. Sold: A, B"
  )
}
