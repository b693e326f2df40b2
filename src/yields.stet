// The timber that each stand holds as each decade starts, worked out once for a whole search.
import ./decade_set { DecadeSet }
import ./forest { Forest }
import ./roads { StandId }
import ./units { DecadeStart, years_per_decade }

// Each list has a row for each stand.
pub type Yields {
  row_size: Size,
  uncut: List<Int>,    // At each decade's start, and at the end of the plan.
  regrown: List<Int>,  // After each number of decades of regrowth.
}

pub fn Yields.new(forest: Forest) -> Yields {
  decades = forest.council.decades
  var uncut = List<Int>(), regrown = List<Int>()
  for stand in forest.stands {
    for count in 0..=decades {
      uncut.push(stand.timber_at([], count))
      regrown.push(stand.growth.timber(stand.area, count * years_per_decade))
    }
  }

  Yields { row_size: decades + 1, uncut, regrown }
}

pub fn Yields.at(self, stand: StandId, cuts: DecadeSet, start: DecadeStart) -> Int {
  row = stand * @row_size
  if cuts.before(start).last() is some(latest) {
    @regrown[row + start - latest - 1]
  } else {
    @uncut[row + start]
  }
}
