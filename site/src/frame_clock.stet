// Turns the browser's frames into the rules' ticks, for a photograph and for a replay alike.
import ./rules/units { ticks_per_second }

// A frame that takes longer than this, in milliseconds, slows things down instead of skipping them.
const longest_frame = 100.0

pub type FrameClock { last_frame: F64, ticks_due: F64 = 0.0 }

// A frame's time is in milliseconds, as `Window.next_frame` gives it.
pub fn FrameClock.new(first_frame: F64) -> FrameClock { FrameClock { last_frame: first_frame } }

// Gives how many ticks to play in the frame at `now`. What's left of one is kept for the next.
pub fn FrameClock.ticks_until(edit self, now: F64, speed: F64) -> Int {
  seconds = min(now - @last_frame, longest_frame) / 1000.0
  @last_frame = now
  @ticks_due += seconds * F64(ticks_per_second) * speed
  var ticks = 0
  while @ticks_due >= 1.0 {
    ticks += 1
    @ticks_due -= 1.0
  }

  ticks
}
