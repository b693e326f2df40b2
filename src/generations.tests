// The council's own cases of later cuts and of the timber left, run through the real main.
import server/scenarios
import ./command {
  Folder, Settings, decade_headings, harvest_headings, no_plan, printed, road_headings,
  standing_headings,
}

const usual = Folder {
  council: Settings { decades: 7, min_harvest_age: 20, timber_tolerance_percent: 0 },
  growth: """
    growth_table,age,volume
    fir,20,100
    fir,40,300
    fir,100,600
    """,
  roads: """
    road,joins,status,build_cost,open_cost,crosses
    River,,existing,0,100,
    Spur,River,proposed,5000,50,
    """,
}

const three_stands = """
  stand,area,age,growth_table,road,protected
  A,10,30,fir,River,no
  B,12,10,fir,River,no
  C,15,0,fir,River,no
  """

const two_rotations: List<Text> = [
  harvest_headings,
  "1,River,A,10.00,30,2000",
  "2,River,B,12.00,20,1200",
  "3,River,C,15.00,20,1500",
  "4,River,A,10.00,20,1000",
  "5,River,B,12.00,20,1200",
  "6,River,C,15.00,20,1500",
]

test "each cut has its own row, with the age at that cut" with scenarios {
  var folder = usual
  folder.council.max_cuts_per_stand = 3
  folder.council.timber_goal = 1_500
  folder.stands = three_stands

  expect folder.run("--rounds 300 --csv harvests")
    == printed(two_rotations + ["7,River,A,10.00,20,1000"])
}

test "the last cut is given up for the timber left" with scenarios {
  var folder = usual
  folder.council.max_cuts_per_stand = 3
  folder.council.min_timber_left = 2_500
  folder.council.timber_goal = 2_000
  folder.stands = three_stands

  expect folder.run("--rounds 300 --csv harvests") == printed(two_rotations)
}

test "a road that's built for the first cut is only opened for the next" with scenarios {
  var folder = usual
  folder.council.max_cuts_per_stand = 2
  folder.council.timber_goal = 2_000
  folder.stands = """
    stand,area,age,growth_table,road,protected
    A,10,30,fir,Spur,no
    """

  expect folder.run("--rounds 300 --csv roads") == printed([
    road_headings,
    "1,River,open,100,1,2000",
    "1,Spur,build,5050,1,2000",
    "5,River,open,100,1,2000",
    "5,Spur,open,50,1,2000",
  ])
}

test "neighbors take turns in every rotation" with scenarios {
  var folder = usual
  folder.council.max_cuts_per_stand = 2
  folder.council.timber_goal = 5_000
  folder.stands = """
    stand,area,age,growth_table,road,protected
    A,25,30,fir,River,no
    B,20,10,fir,River,no
    """
  folder.neighbors = """
    stand,neighbor
    A,B
    """

  expect folder.run("--rounds 300 --csv decades") == printed([
    decade_headings,
    "1,5000,met,25.00,25.00,0.00,100,2000",
    "2,0,short by 5000,25.00,25.00,0.00,0,5250",
    "3,4000,short by 1000,20.00,20.00,0.00,100,2500",
    "4,0,short by 5000,20.00,20.00,0.00,0,6000",
    "5,5000,met,25.00,25.00,0.00,100,2000",
    "6,0,short by 5000,25.00,25.00,0.00,0,5250",
    "7,4000,short by 1000,20.00,20.00,0.00,100,2500",
  ])
}

test "a stand that has grown old again waits for another to take its place" with scenarios {
  var folder = usual
  folder.council.old_forest_age = 20
  folder.council.min_old_forest_area = 10
  folder.council.min_harvest_age = 40
  folder.council.decades = 9
  folder.council.max_cuts_per_stand = 2
  folder.council.timber_goal = 4_000
  folder.stands = """
    stand,area,age,growth_table,road,protected
    A,10,60,fir,River,no
    B,14,30,fir,River,no
    """

  expect folder.run("--rounds 300 --csv decades") == printed([
    decade_headings,
    "1,4000,met,10.00,10.00,14.00,100,4200",
    "2,0,short by 4000,10.00,10.00,14.00,0,5400",
    "3,0,short by 4000,0.00,0.00,14.00,0,6600",
    "4,5600,over by 1600,14.00,14.00,10.00,100,2000",
    "5,0,short by 4000,14.00,14.00,10.00,0,3700",
    "6,0,short by 4000,0.00,0.00,10.00,0,4900",
    "7,0,short by 4000,0.00,0.00,24.00,0,6800",
    "8,4000,met,10.00,10.00,14.00,100,4200",
    "9,0,short by 4000,10.00,10.00,14.00,0,5400",
  ])
}

test "young, protected and roadless stands count as timber left" with scenarios {
  var folder = usual
  folder.council.decades = 4
  folder.council.timber_goal = 2_000
  folder.stands = """
    stand,area,age,growth_table,road,protected
    A,10,30,fir,River,no
    Grove,5.55,45,fir,River,yes
    Far,3,5,fir,,no
    """

  expect folder.run("--rounds 300 --csv decades") == printed([
    decade_headings,
    "1,2000,met,13.00,10.00,0.00,100,2306",
    "2,0,short by 2000,10.00,10.00,0.00,0,3309",
    "3,0,short by 2000,0.00,0.00,0.00,0,4386",
    "4,0,short by 2000,0.00,0.00,0.00,0,5889",
  ])
}

test "each limit is the reason for leaving one stand" with scenarios {
  var folder = usual
  folder.council.min_old_forest_area = 30
  folder.council.decades = 1
  folder.council.max_cuts_per_stand = 2
  folder.council.min_timber_left = 41_100
  folder.stands = """
    stand,area,age,growth_table,road,protected
    A,10,100,fir,River,no
    B,20,100,fir,River,no
    C,30,200,fir,River,no
    D,16,100,fir,River,no
    Burn,30,0,fir,River,yes
    """
  folder.neighbors = """
    stand,neighbor
    D,Burn
    """

  expect folder.run("--rounds 300 --csv standing") == printed([
    standing_headings,
    "B,20.00,needed for the timber left",
    "C,30.00,needed as old forest",
    "D,16.00,would make too large an opening",
    "Burn,30.00,protected",
  ])
}

test "a forest that would leave too little even if it's uncut gets no plan" with scenarios {
  var folder = usual
  folder.council.decades = 2
  folder.council.max_cuts_per_stand = 2
  folder.council.min_timber_left = 3_501
  folder.stands = """
    stand,area,age,growth_table,road,protected
    A,10,30,fir,River,no
    """

  expect folder.run("--rounds 300")
    == no_plan("no plan: even if nothing is cut, the timber left is 3500, and 3501 is required")
}
