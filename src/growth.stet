// Growth tables, which say how much timber a stand holds at each age.
import ./units { StandArea, TableStocking, Years }

pub data GrowthPoint { age: Years, stocking: TableStocking }

pub data GrowthTable { points: List<GrowthPoint> }
  where every i in 1..points.size { points[i - 1].age < points[i].age }

pub fn GrowthTable.ever_falls(self) -> Bool {
  any at in 1..@points.size { @points[at].stocking < @points[at - 1].stocking }
}

const bare_ground = GrowthPoint { age: 0, stocking: 0 }

// An area and a stocking are both in hundredths, so their product is in ten-thousandths.
const units_per_volume = 10_000

// Whether `whole` is the nearest whole number to the fraction, with a half rounded up.
spec fn is_nearest(whole: Int, numerator: Int, denominator: Int) -> Bool {
  (2 * whole - 1) * denominator <= 2 * numerator < (2 * whole + 1) * denominator
}

// Returns the timber on this much ground. The stocking follows straight lines from bare ground
// through the table's points, and stays level after the last. Only the answer is rounded, since a
// large area would multiply any rounding of the stocking.
pub fn GrowthTable.timber(self, area: StandArea, age: Size) -> Int {
  claim every at, older in @points {
    younger = if at == 0 { GrowthPoint { age: 0, stocking: 0 } } else { @points[at - 1] }
    span = older.age - younger.age
    gain = (older.stocking.units - younger.stocking.units) * (age - younger.age)
    if younger.age <= age < older.age {
      is_nearest(result, area.units * (younger.stocking.units * span + gain), span * 100 * 100)
    }
  }

  claim if @points.last() is some(last) and age >= last.age {
    is_nearest(result, area.units * last.stocking.units, 100 * 100)
  }

  // A table that falls with age never gives a negative volume.
  claim result >= 0

  var younger = bare_ground
  for at, older in @points {
    invariant younger == if at == 0 { bare_ground } else { @points[at - 1] }
    invariant every earlier in 0..at { @points[earlier].age <= age }

    if age < older.age {
      proof ages_rise(self, at)
      weighted =
        younger.stocking.units * (older.age - age) + older.stocking.units * (age - younger.age)
      return rounded_timber(area, weighted, older.age - younger.age)
    }

    younger = older
  }

  rounded_timber(area, younger.stocking.units, 1)
}

// The timber at a stocking of `weighted / span` hundredths.
fn rounded_timber(area: StandArea, weighted: Int, span: Years) -> Int {
  require weighted >= 0, span >= 1
  claim is_nearest(result, area.units * weighted, span * units_per_volume)
  claim result >= 0

  area.units.mul_div(weighted, span * units_per_volume, :half_up)
    else panic("the largest area at the largest stocking fits")
}

proof fn ages_rise(table: GrowthTable, from: Size) {
  claim every later in from..table.points.size { table.points[from].age <= table.points[later].age }
}
