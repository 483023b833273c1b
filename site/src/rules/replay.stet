// An attempt that's played again from its holds, and can be wound to any tick.
import ./attempt { Attempt }
import ./recording { Hold, held_at, played }
import ./sitting { Sitting }
import ./units { Side }

pub type Replay { pub readonly attempt: Attempt, pub readonly holds: List<Hold> }
  // However it got to this tick, it's just as the holds left it.
  claim identical(some(@attempt), played(@attempt.sitting, @holds, @attempt.now.tick))
  claim every method {
    @holds == old @holds and identical(@attempt.sitting, old @attempt.sitting)
  }

pub fn Replay.new(sitting: Sitting, holds: [Hold]) -> Replay {
  claim identical(result.attempt.sitting, sitting) and result.holds == holds and result.tick() == 0

  Replay { attempt: Attempt(sitting), holds }
}

pub fn Replay.tick(self) -> Int { @attempt.now.tick }
pub fn Replay.last_tick(self) -> Int { @attempt.sitting.camera.duration() }

// What's held for the step that comes next.
pub fn Replay.held(self) -> Side? { held_at(@holds, @tick()) }

// Moves on by one tick, and returns the column that was exposed, if any.
pub fn Replay.step(edit self) -> Int? {
  claim @tick() == old @tick() + 1

  @attempt.step(@held())
}

// Stops at either end. An attempt can't be run backward, so going back plays it from the start.
pub fn Replay.wind_to(edit self, tick: Int) {
  claim @tick() == max(0, min(tick, @last_tick()))

  goal = max(0, min(tick, @last_tick()))
  if goal < @tick() { @attempt = Attempt(@attempt.sitting) }
  while @tick() < goal { _ = @step() }
}

pub fn Replay.at_end(self) -> Attempt {
  var finished = self
  finished.wind_to(@last_tick())
  finished.attempt
}

// At any tick, a replay is the very attempt that the recorder had then, whatever was held after it.
pub proof fn replays_are_true(then: recording.Recorder, replay: Replay) {
  require identical(replay.attempt.sitting, then.attempt.sitting)
  require replay.tick() == then.attempt.now.tick
  require every tick in 0..replay.tick() {
    held_at(replay.holds, tick) == held_at(then.holds, tick)
  }

  claim identical(replay.attempt, then.attempt)

  recording.the_past_stands(then.attempt.sitting, then.holds, replay.holds, replay.tick())
}
