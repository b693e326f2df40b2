fn fir() -> GrowthTable {
  GrowthTable {
    points: [
      GrowthPoint { age: 20, stocking: 50 },
      GrowthPoint { age: 60, stocking: 450 },
      GrowthPoint { age: 160, stocking: 400 },
    ],
  }
}

test "stocking is read from the table, and on a line between its points" {
  expect fir().stocking_at(20) == 50 and fir().stocking_at(60) == 450
  expect fir().stocking_at(30) == 150
  expect fir().stocking_at(61) == 449.5
}

test "stocking rises from bare ground, and stays level after the table ends" {
  expect fir().stocking_at(0) == 0 and fir().stocking_at(5) == 12.5
  expect fir().stocking_at(each(160, 900)) == 400
}

test "timber is rounded to the nearest unit" {
  expect fir().timber(2.5, 60) == 1125
  expect fir().timber(0.01, 20) == 1 and fir().timber(0.01, 19) == 0
}

test "the largest stand at the largest stocking doesn't overflow" {
  densest = GrowthTable { points: [GrowthPoint { age: 0, stocking: 1_000_000 }] }
  expect densest.timber(1_000_000, each(0, 11_000)) == 1_000_000_000_000
}
