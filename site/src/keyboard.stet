// The keys. Letters go by their place on the keyboard, so that A and D suit any layout.
import browser
import ./controls
import ./game
import ./projector
import ./rules/coach
import ./rules/units { ticks_per_tenth }

pub fn key_down(event: KeyEvent) {
  if event.ctrl or event.meta or event.alt { return }
  if projector.reel is not none { return work_replay(event) }

  // A key that's still down from before mustn't start a run, or press a button that has appeared.
  if event.repeat {
    if event.code == "Space" or (game.phase == :playing and event.code.starts_with("Arrow")) {
      event.prevent_default()
    }

    return
  }

  match (game.phase, event.code) {
    (:playing, "Space") => controls.hold(:key(event.code), coach.way_to_run(game.attempt))
    (:playing, "ArrowLeft" | "KeyA") => controls.hold(:key(event.code), :left)
    (:playing, "ArrowRight" | "KeyD") => controls.hold(:key(event.code), :right)
    (:playing, "Escape") => game.pause()
    (:ready, "Space") if not is_on_button() => game.start()
    (:paused, "Escape") => game.resume()
    (:hurrying | :developing, "Space") => {}
    else => return
  }

  event.prevent_default()
}

// Space plays and pauses whichever button has the focus, so that it works after any click.
fn work_replay(event: KeyEvent) {
  match event.code {
    "Space" => if not event.repeat { projector.play_or_pause() }
    "ArrowLeft" => projector.scrub_to(projector.replay.tick() - ticks_per_tenth)
    "ArrowRight" => projector.scrub_to(projector.replay.tick() + ticks_per_tenth)
    "Enter" if event.repeat => {}
    else => return
  }

  event.prevent_default()
}

pub fn key_up(event: KeyEvent) { controls.let_go(:key(event.code)) }

// Space presses a button that has the focus, but there's nothing for it to do on a class's tab.
fn is_on_button() -> Bool {
  document.query_selector("button:focus:not([role=tab])") is not none
}
