import ./classes { Class }
import ./edition { todays_edition }
import ./outcome { Outcome }

test "a hold is one entry however long it lasts, and a change of side begins another" {
  var recorder = Recorder(Class.infants.sitting())
  presses: List<Side?> = [none, :right, :right, :right, :left, none, none, :left, :left]
  for held in presses { _ = recorder.step(held) }
  expect recorder.holds == [
    Hold { side: :right, from: 1, to: 4 },
    Hold { side: :left, from: 4, to: 5 },
    Hold { side: :left, from: 7, to: 9 },
  ]
}

test "an attempt that's seen for under 0.35 seconds ends as it did when that was a catch" (
  class: Class,
  presses: [(Side?, u8)],
) {
  set_time_limit(120s)
  inputs = presses.flat_map(((held, ticks)) => List.filled(Int(ticks) * 2, held))
  var today = Attempt(class.sitting())
  stricter = Edition { ..todays_edition, patience: 70 }
  var before = Attempt(Sitting { ..class.sitting(), edition: stricter })
  while not today.is_over() {
    held = inputs.get(today.now.tick) else none
    expect today.step(held) == before.step(held)
    if today.ticks_seen >= 70 {
      expect before.now.is_caught and not today.now.is_caught
      return
    }
  }

  expect today.film == before.film and Outcome.of(today) == Outcome.of(before)
}
