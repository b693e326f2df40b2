// Growth tables, which say how much timber a stand holds at each age.
import ./units { StandArea, Stocking, TableStocking, Years }

pub data GrowthPoint { age: Years, stocking: TableStocking }

pub data GrowthTable { points: List<GrowthPoint> }
  where every i in 1..points.size { points[i - 1].age < points[i].age }

// The stocking follows straight lines from bare ground through the table's points, and stays level
// after the last.
fn GrowthTable.stocking_at(self, age: Size) -> Stocking {
  var younger = GrowthPoint { age: 0, stocking: 0 }
  for older in @points {
    if age < older.age {
      gain = (older.stocking - younger.stocking) * (age - younger.age)
      return younger.stocking + gain.div(older.age - younger.age, :half_up)
    }

    younger = older
  }

  younger.stocking
}

// Returns the timber on this much ground, to the nearest whole unit of volume.
pub fn GrowthTable.timber(self, area: StandArea, age: Size) -> Int {
  // Both factors are in hundredths.
  (area.units * @stocking_at(age).units + 5_000) / 10_000
}
