fn fir() -> GrowthTable {
  GrowthTable {
    points: [
      GrowthPoint { age: 20, stocking: 50 },
      GrowthPoint { age: 60, stocking: 450 },
      GrowthPoint { age: 160, stocking: 400 },
    ],
  }
}

test "stocking is read from the table, and on a line between its points" {
  expect fir().timber(100, 20) == 5_000 and fir().timber(100, 60) == 45_000
  expect fir().timber(100, 30) == 15_000
  expect fir().timber(100, 61) == 44_950
}

test "stocking rises from bare ground, and stays level after the table ends" {
  expect fir().timber(100, 0) == 0 and fir().timber(100, 5) == 1_250
  expect fir().timber(100, each(160, 900)) == 40_000
}

test "timber is rounded to the nearest unit" {
  expect fir().timber(2.5, 60) == 1125
  expect fir().timber(0.01, 20) == 1 and fir().timber(0.01, 19) == 0
}

test "the stocking isn't rounded before it's multiplied by the area" {
  pine = GrowthTable {
    points: [GrowthPoint { age: 60, stocking: 300 }, GrowthPoint { age: 90, stocking: 400 }],
  }

  expect pine.timber(300, 70) == 100_000 and pine.timber(300, 80) == 110_000
  expect pine.timber(1_000_000, 70) == 333_333_333
}

test "the largest stand at the largest stocking doesn't overflow" {
  densest = GrowthTable { points: [GrowthPoint { age: 0, stocking: 1_000_000 }] }
  expect densest.timber(1_000_000, each(0, 11_000)) == 1_000_000_000_000

  slowest = GrowthTable { points: [GrowthPoint { age: 10_000, stocking: 1_000_000 }] }
  expect slowest.timber(1_000_000, 9_999) == 999_900_000_000
}
