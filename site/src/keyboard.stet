// The keys. Letters go by their place on the keyboard, so that A and D suit any layout.
import browser
import ./controls
import ./game
import ./projector
import ./rules/coach
import ./rules/units { Side, ticks_per_tenth }

// A widget that has the focus can keep a key from the rest of the page, as the tabs do with the
// arrows. So the keys for running are heard on their way down to it.
pub fn listen_for_running() { document.on_keydown(event => run_by(event), capture: true) }

fn run_by(event: KeyboardEvent) {
  if game.phase != :playing or event.ctrl_key or event.meta_key or event.alt_key { return }
  side: Side = match event.code {
    "Space" => coach.way_to_run(game.attempt)
    "ArrowLeft" | "KeyA" => :left
    "ArrowRight" | "KeyD" => :right
    else => return
  }

  // A key that's still down from before mustn't start a run.
  if not event.repeat { controls.press(:key(event.code), side) }
  event.prevent_default()
}

pub fn key_down(event: KeyEvent) {
  if event.ctrl or event.meta or event.alt { return }
  if projector.reel is not none { return work_replay(event) }

  // A key that's still down from before mustn't scroll, or press a button that has appeared.
  if event.repeat {
    if event.code == "Space" or (game.phase == :playing and event.code.starts_with("Arrow")) {
      event.prevent_default()
    }

    return
  }

  match (game.phase, event.code) {
    (:playing, "Escape") => game.pause()
    (:ready, "Space") if not is_on_button() => game.start()
    (:paused, "Escape") => game.resume()
    (:hurrying | :developing, "Space") => {}
    else => return
  }

  event.prevent_default()
}

// Space plays and pauses whichever button has the focus, so that it works after any click.
fn work_replay(event: KeyEvent) {
  match event.code {
    "Space" => if not event.repeat { projector.play_or_pause() }
    "ArrowLeft" => projector.scrub_to(projector.replay.tick() - ticks_per_tenth)
    "ArrowRight" => projector.scrub_to(projector.replay.tick() + ticks_per_tenth)
    "Enter" if event.repeat => {}
    else => return
  }

  event.prevent_default()
}

pub fn key_up(event: KeyEvent) { controls.let_go(:key(event.code)) }

// Space presses a button that has the focus, but there's nothing for it to do on a class's tab.
fn is_on_button() -> Bool {
  document.query_selector("button:focus:not([role=tab])") is not none
}
