import ./classes { Class }
import ./film { Instant }
import ./outcome { Outcome }
import ./recording { Recorder }

type Tick = Int where -50 <= it <= 5100

test "whatever was pressed, and however it's wound, a replay is as the attempt was" (
  class: Class,
  presses: [(Side?, u8)],
  jumps: [Tick; 4],
) {
  set_time_limit(120s)
  inputs = presses.flat_map(((held, ticks)) => List.filled(Int(ticks) * 2, held))
  var recorder = Recorder(class.sitting())
  var past: List<(Instant, Int)> = [(recorder.attempt.now, 0)]
  while not recorder.attempt.is_over() {
    _ = recorder.step(inputs.get(recorder.attempt.now.tick) else none)
    past.push((recorder.attempt.now, recorder.attempt.ticks_seen))
  }

  var replay = Replay(class.sitting(), recorder.holds)
  for jump in jumps {
    replay.wind_to(jump)
    tick = jump.clamp(0, past.size - 1)
    expect (replay.attempt.now, replay.attempt.ticks_seen) == past[tick]
    expect replay.attempt.film.columns
      == recorder.attempt.film.columns.map(column => if (column?.tick else 0) <= tick {
        column
      } else {
        none
      })
  }

  replay.wind_to(replay.last_tick())
  expect Outcome.of(replay.attempt) == Outcome.of(recorder.attempt)
}
