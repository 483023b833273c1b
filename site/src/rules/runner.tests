const first = Gap { center: 100 }
const second = Gap { center: 500 }
const two_gaps = Row { width: 700, gaps: [first, second] }

fn run(start: Runner, side: Side, ticks: Int) -> Runner {
  var runner = start
  for _ in 0..ticks { runner = runner.after_running(two_gaps, side) }
  runner
}

fn let_go(start: Runner, ticks: Int) -> Runner {
  var runner = start
  for _ in 0..ticks { runner = runner.after_letting_go(two_gaps) }
  runner
}

test "letting go pops up in the nearest gap, even if that's behind" {
  expect let_go(Runner { x: 29_900, speed: top_speed, lift: 0 }, 200) == Runner.standing_in(first)
  expect let_go(Runner { x: 30_100, speed: -top_speed, lift: 0 }, 200) == Runner.standing_in(second)
}

test "from anywhere, the runner is standing still in a gap within a second" {
  runner = let_go(Runner { x: each(0..=700) * 100, lift: 0 }, 200)
  expect runner == Runner.standing_in(first) or runner == Runner.standing_in(second)
}

test "holding shuffles along the bench for a quarter of a second, and then sprints" {
  start = Runner.standing_in(first)
  expect run(start, :right, 50).is_up() and run(start, :right, 50).speed == shuffle_speed
  expect not run(start, :right, 51).is_up()
  expect run(start, :right, 100).speed == top_speed
}

fn answers(runner: Runner) -> (Bool, Bool) { (runner.is_up(), runner.shows_face()) }

test "a runner can show a face without being up, and be up without showing one" {
  start = Runner.standing_in(first)
  expect [50, 51, 55, 56].map(ticks => answers(run(start, :right, ticks)))
    == [(true, true), (false, true), (false, true), (false, false)]

  ducked = run(start, :right, 56)
  expect [1, 2, 9, 10].map(ticks => answers(let_go(ducked, ticks)))
    == [(false, false), (true, false), (true, false), (true, true)]
}

test "holding runs past a gap without popping up" {
  var runner = run(Runner.standing_in(first), :right, 100)
  while runner.x < 60_000 {
    runner = run(runner, :right, 1)
    expect runner.lift == 0
  }
}

test "the runner stops at each end of the row" {
  expect run(Runner.standing_in(first), :left, 900) == Runner { x: 0, lift: 0 }
  expect run(Runner.standing_in(first), :right, 900) == Runner { x: 70_000, lift: 0 }
}
