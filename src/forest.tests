import ./samples { existing_road, proposed_road, row_of, stand_aged }

test "a stand ages until its cut, and regrows from the end of that decade" {
  ages = List.filled_by(5, decade => stand_aged(73).age_in([1], decade))
  expect ages == [73, 0, 0, 10, 20]
  expect stand_aged(73).age_in([], 4) == 113
}

test "a stand regrows from its latest cut" {
  starts: List<DecadeStart> = [0, 1, 8, 9, 12]
  expect starts.map(start => stand_aged(73).age_at([0, 8], start)) == [73, 0, 70, 0, 30]
  expect stand_aged(73).timber_at([0, 8], 8) == 700 and stand_aged(73).age_in([0, 8], 8) == 0
}

test "a stand is open until it has regrown, even if it was cut before the plan" {
  council = Council { ..row_of([]).council, regrowth_years: 15 }
  expect List.filled_by(4, decade => council.is_open(stand_aged(80), [0], decade))
    == [true, true, true, false]
  expect council.is_open(stand_aged(4), [], 1) and not council.is_open(stand_aged(5), [], 1)
}

test "a stand becomes old at the council's age, and again long after a cut" {
  council = row_of([]).council
  expect council.is_old(stand_aged(140), [], 1) and not council.is_old(stand_aged(139), [], 1)
  expect not council.is_old(stand_aged(300), [0], each(0, 15))
  expect council.is_old(stand_aged(300), [0], 16)
}

test "a new road across a protected stand bars all that lies beyond it" {
  var forest = row_of([90, 90, 90, 90, 90])
  forest.network = Network {
    roads: [
      Road { ..existing_road(none), crosses: [0] },
      proposed_road(0, [3, 0]),
      existing_road(1),
      proposed_road(0, [3]),
    ],
  }

  forest.stands[0].is_protected = true
  forest.stands[1].road = none
  forest.stands[2].road = 2
  forest.stands[3].road = 3

  expect forest.network.route(2) == [2, 1, 0]
  expect forest.barrier(0) == :protected
  expect forest.barrier(1) == :no_road
  expect forest.barrier(2) == :barred_road(1, 0)
  expect forest.barrier(each(3, 4)) is none
}
