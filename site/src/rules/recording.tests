import ./classes { Class }

test "a hold is one entry however long it lasts, and a change of side begins another" {
  var recorder = Recorder(Class.infants.sitting())
  presses: List<Side?> = [none, :right, :right, :right, :left, none, none, :left, :left]
  for held in presses { _ = recorder.step(held) }
  expect recorder.holds == [
    Hold { side: :right, from: 1, to: 4 },
    Hold { side: :left, from: 4, to: 5 },
    Hold { side: :left, from: 7, to: 9 },
  ]
}
