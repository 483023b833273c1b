// Hears fingers and the mouse. The picture and the run buttons say when one goes down on them, and
// the page says when any is let go.
import ./controls
import ./game
import ./rules/coach
import ./rules/units { Side }

pub type Target = picture | run_button(Side)

const main_button = 0

pub fn down(event: PointerEvent, target: Target) {
  if event.button != main_button { return }
  match (target, game.phase) {
    (:run_button(side), _) => controls.press(:pointer(event.id), side)
    (:picture, :ready) => game.start()
    (:picture, :paused) => game.resume()
    (:picture, :playing) => controls.press(:pointer(event.id), coach.way_to_run(game.attempt))
    (:picture, :hurrying | :developing | :finished(_, _)) => {}
  }
}

// This is each target's `on.pointermove`. Just by having one, a target keeps a pointer that slides
// off it, even out of the page, so that its release is still heard.
pub fn follow() {}

pub fn up(event: PointerEvent) { controls.let_go(:pointer(event.id)) }
