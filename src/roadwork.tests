import ./plan { approve }
import ./roads { Network }
import ./samples { existing_road, proposed_road, row_of }

test "a new road is built when it's first needed, and every road on the way out is opened" {
  var forest = row_of([90, 90, 90, 90])
  forest.network = Network {
    roads: [existing_road(none), proposed_road(0, [1]), proposed_road(0, [])],
  }

  forest.stands[1].road = 1
  forest.stands[2].road = 1

  expect road_jobs(approve(forest, [[0], [1], [3], [1]])) == [
    RoadJob { decade: 0, road: 0, builds_road: false, cost: 10, stands: [0] },
    RoadJob { decade: 1, road: 0, builds_road: false, cost: 10, stands: [1, 3] },
    RoadJob { decade: 1, road: 1, builds_road: true, cost: 510, stands: [1] },
    RoadJob { decade: 3, road: 0, builds_road: false, cost: 10, stands: [2] },
    RoadJob { decade: 3, road: 1, builds_road: false, cost: 10, stands: [2] },
  ]
}

expect road_jobs(approve(row_of([90]), [[]])).is_empty()
