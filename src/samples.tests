// Small forests for the other tests to start from.
import ./forest { Council, Forest, Stand }
import ./growth { GrowthPoint, GrowthTable }
import ./roads { Network, Road, RoadId, StandId }
import ./units { StandArea, TableStocking, Years }

// A stand of area 10. From the age of 100, it holds 1,000 units of timber.
pub fn stand_aged(age: Years, name: Str = "stand") -> Stand {
  growth = Frozen.of(GrowthTable { points: [GrowthPoint { age: 100, stocking: 100 }] })
  Stand { name, area: 10, age, growth, road: 0, is_protected: false }
}

pub fn existing_road(joins: RoadId?) -> Road {
  Road { name: "main", joins, status: :existing, build_cost: 0, open_cost: 10, crosses: [] }
}

pub fn proposed_road(joins: RoadId?, crosses: [StandId]) -> Road {
  Road { name: "spur", joins, status: :proposed, build_cost: 500, open_cost: 10, crosses }
}

// Stands of these ages in a row, on one road. Two of them fit in an opening, and three don't.
pub fn row_of(ages: [Years]) -> Forest {
  var stands = List<Stand>(), borders = List<(StandId, StandId)>()
  for id, age in ages {
    stands.push(stand_aged(age, "s{id}"))
    if id > 0 { borders.push((id - 1, id)) }
  }

  council = Council {
    decades: 4,
    max_opening_area: 20,
    regrowth_years: 10,
    old_forest_age: 150,
    min_old_forest_area: 0,
    min_harvest_age: 60,
    timber_goal: none,
  }

  Forest { council, stands, borders, network: Network { roads: [existing_road(none)] } }
}

// A square of mature stands, each of which holds 1,000 units of timber in every decade.
pub fn square_of(side: Size) -> Forest {
  var forest = row_of(List.filled(side * side, Years(100)))
  forest.borders.retain(border => border.1 % side != 0)
  for id in side..side * side { forest.borders.push((id - side, id)) }
  forest
}

const fir_points: List<(Years, TableStocking)> = [
  (20, 40),
  (40, 220),
  (60, 420),
  (80, 580),
  (100, 690),
  (150, 840),
  (200, 900),
]

// Stands with these areas and ages, on the example's fir table. They don't touch, and share a road.
pub fn fir_forest(areas_and_ages: [(StandArea, Years)]) -> Forest {
  points = fir_points.map(((age, stocking)) => GrowthPoint { age, stocking })
  growth = Frozen.of(GrowthTable { points })
  var forest = row_of([])
  forest.stands = areas_and_ages.map(((area, age)) => Stand { ..stand_aged(age), area, growth })
  forest.council.max_opening_area = 40
  forest.council.min_harvest_age = 70
  forest
}
