// What each key does. Letters go by their place on the keyboard, so that A and D suit any layout.
import ./rules/units { Side }

// What the page is doing, as far as a key cares. `ready_on_button` is before a photograph, when a
// button has the focus.
pub type Mode = ready | ready_on_button | playing | paused | winding_on | finished | watching

// A key that's still down from before repeats, and mustn't start a run, scroll the page or press a
// button that has appeared.
pub type Stroke = first | repeat

pub type Command =
  | run(Side)
  | run_to_next_place
  | keep_running
  | start
  | pause
  | resume
  | play_or_pause
  | step(Side)
  | swallow

// With none, the key is left to the browser, where Space and Enter press the button that has the
// focus. Any command keeps the key from it, and `swallow` and `keep_running` do nothing more.
pub table command_for(code: Str, mode: Mode, stroke: Stroke) -> Command? {
  "Space"                  | :ready                                   | :first  => :start
  "Space"                  | :ready_on_button or :paused or :finished | :first  => none
  "Space"                  | :playing                                 | :first  => :run_to_next_place
  "Space"                  | :playing                                 | :repeat => :keep_running
  "Space"                  | :watching                                | :first  => :play_or_pause
  "Space"                  | :winding_on                              | :first  => :swallow
  "Space"                  | _                                        | :repeat => :swallow
  "ArrowLeft" or "KeyA"    | :playing                                 | :first  => :run(:left)
  "ArrowRight" or "KeyD"   | :playing                                 | :first  => :run(:right)
  "ArrowLeft" or "KeyA"    | :playing                                 | :repeat => :keep_running
  "ArrowRight" or "KeyD"   | :playing                                 | :repeat => :keep_running
  "ArrowUp" or "ArrowDown" | :playing                                 | :repeat => :swallow
  "ArrowLeft"              | :watching                                | _       => :step(:left)
  "ArrowRight"             | :watching                                | _       => :step(:right)
  "Escape"                 | :playing                                 | :first  => :pause
  "Escape"                 | :paused                                  | :first  => :resume
  "Enter"                  | :watching                                | :repeat => :swallow
  _                        | _                                        | _       => none
}

pub fn Command.is_for_running(self) -> Bool { self is :run(_) | :run_to_next_place | :keep_running }
