const both_ways = Teacher {
  column: 500,
  reach: 300,
  sides: [:right, :left],
  delay: 100,
  glance: 150,
  rest: 50,
}

fn crouching_at(column: Int) -> Runner { Runner { x: column * 100, lift: 0 } }

test "a teacher turns for a second before each glance, and takes the sides in turn" {
  expect both_ways.gaze(99) == :ahead
  expect both_ways.gaze(100) == :turning(:right, 0)
  expect both_ways.gaze(299) == :turning(:right, 199)
  expect both_ways.gaze(300) == :glancing(:right) and both_ways.gaze(449) == :glancing(:right)
  expect both_ways.gaze(450) == :ahead
  expect both_ways.gaze(700) == :glancing(:left)
  expect both_ways.gaze(1100) == :glancing(:right)
}

test "a glance sees a runner on its own side and within reach, unless they've popped up" {
  lookout = Lookout { teachers: [both_ways] }
  expect lookout.is_watching(crouching_at(799), 300)
  expect not lookout.is_watching(crouching_at(800), 300)
  expect not lookout.is_watching(crouching_at(499), 300)
  expect not lookout.is_watching(crouching_at(600), 299)
  expect not lookout.is_watching(Runner { x: 60_000 }, 300)
}

test "a prefect hides the lane beyond, but not the lane in front" {
  lookout = Lookout { teachers: [both_ways], prefects: [Prefect { column: 600 }] }
  expect lookout.is_watching(crouching_at(599), 300)
  expect not lookout.is_watching(crouching_at(601), 300)
  expect lookout.sight(both_ways, :right, 300) == 100
  expect lookout.sight(both_ways, :left, 700) == 300
}

test "a prefect who is tying a shoelace hides nothing" {
  prefect = Prefect { column: 600, standing: 220, bent: 300 }
  lookout = Lookout { teachers: [both_ways], prefects: [prefect] }
  expect [219, 270, 320, 420, 470, 520].map(tick => prefect.stoop(tick)) == [0, 50, 100, 100, 50, 0]
  expect not lookout.is_watching(crouching_at(700), 319)
  expect lookout.is_watching(crouching_at(700), 320)
  expect not lookout.is_watching(crouching_at(700), 421)
}
