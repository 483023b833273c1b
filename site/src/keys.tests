const codes: List<Text> = [
  "Space", "Enter", "Escape", "ArrowLeft", "ArrowRight", "ArrowUp", "ArrowDown", "KeyA", "KeyD",
]

test "a key that's still down from before starts nothing, though an arrow goes on through a replay" {
  (code, mode) = (each(codes), each(Mode.all))
  command = command_for(code, mode, :repeat)
  expect command is none | some(:swallow | :keep_running | :step(_))
  expect (command is some(:step(_))) == (mode == :watching and code is "ArrowLeft" | "ArrowRight")
}

test "keys are only taken ahead of the widgets during a photograph" {
  mode = each(Mode.all)
  stroke = each(Stroke.all)
  early = codes.filter(code => command_for(code, mode, stroke)?.is_for_running() == some(true))
  expect early
    == if mode == :playing {
      ["Space", "ArrowLeft", "ArrowRight", "KeyA", "KeyD"]
    } else {
      List<Text>()
    }
}
