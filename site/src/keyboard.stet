// Hears the keys, and does what the table in keys.stet says.
import browser
import ./controls
import ./game
import ./keys { Mode, command_for }
import ./projector
import ./rules/coach
import ./rules/units { ticks_per_tenth }

// A widget that has the focus can keep a key from the rest of the page, as the tabs do with the
// arrows. So the keys for running are heard on their way down to it.
pub fn listen_for_running() {
  document.on_keydown(event => {
    (ctrl, meta, alt) = (event.ctrl_key, event.meta_key, event.alt_key)
    key = KeyEvent { code: event.code, repeat: event.repeat, ctrl, meta, alt }
    if hear(key, for_running: true) { event.prevent_default() }
  }, capture: true)
}

// The other keys are only heard if no widget or dialog has kept them.
pub fn key_down(event: KeyEvent) {
  if hear(event, for_running: false) { event.prevent_default() }
}

pub fn key_up(event: KeyEvent) { controls.let_go(:key(event.code)) }

// Returns false if the key is left alone.
fn hear(key: KeyEvent, for_running: Bool = false) -> Bool {
  if key.ctrl or key.meta or key.alt { return false }
  command =
    command_for(key.code, mode(), if key.repeat { :repeat } else { :first }) else return false
  if command.is_for_running() != for_running { return false }
  match command {
    :run(side) => controls.press(:key(key.code), side)
    :run_to_next_place => controls.press(:key(key.code), coach.way_to_run(game.attempt))
    :start => game.start()
    :pause => game.pause()
    :resume => game.resume()
    :play_or_pause => projector.play_or_pause()
    :step(side) => projector.scrub_to(projector.replay.tick() + side.sign * ticks_per_tenth)
    :keep_running | :swallow => {}
  }

  true
}

fn mode() -> Mode {
  if projector.reel is not none { return :watching }
  match game.phase {
    :ready => if is_on_button() { :ready_on_button } else { :ready }
    :playing => :playing
    :paused => :paused
    :hurrying | :developing => :winding_on
    :finished(_, _) => :finished
  }
}

// Space presses a button that has the focus, but there's nothing for it to do on a class's tab.
fn is_on_button() -> Bool {
  document.query_selector("button:focus:not([role=tab])") is not none
}
