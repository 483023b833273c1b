fn ticks_in_each(frames: [F64], speed: F64) -> List<Int> {
  var clock = FrameClock(0.0), ticks = List<Int>()
  for now in frames { ticks.push(clock.ticks_until(now, speed)) }
  ticks
}

test "what's left of a tick is kept for the next frame" {
  expect ticks_in_each([2.5, 5.0, 12.5, 20.0], 1.0) == [0, 1, 1, 2]
  expect ticks_in_each([5.0, 10.0, 15.0, 20.0], 0.5) == [0, 1, 0, 1]
}

test "a long frame counts as a tenth of a second, whatever the speed, and is never made up" {
  expect ticks_in_each([500.0, 550.0], 1.0) == [20, 10]
  expect ticks_in_each([500.0, 550.0], 7.0) == [140, 70]
}
