fn is_allowed(gaps: [Int], places: [Int]) -> Bool {
  row = Row { width: 1000, gaps: gaps.map(center => Gap { center }) }
  fits(row, places.map(center => Place { name: "Ann", gap: Gap { center } }))
}

test "gaps may touch but not overlap, and each pupil has one of their own" {
  expect is_allowed([100, 204, 308], [308, 100])
  expect not is_allowed([100, 203], [100, 203])
  expect not is_allowed([100, 203, 500], [100, 500])
  expect not is_allowed([100, 500], [100, 100])
  expect not is_allowed([100, 500], [100, 800])
}
