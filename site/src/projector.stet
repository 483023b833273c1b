// The replay or the example that's being watched, and the clock that moves it on.
import ./art/cast { Cast }
import ./frame_clock { FrameClock }
import ./game
import ./rules/classes { Class }
import ./rules/examples { example }
import ./rules/noises { noises }
import ./rules/print { Print }
import ./rules/recording { Hold }
import ./rules/replay { Replay }
import ./rules/sitting { Sitting }
import ./rules/units { ticks_per_tenth }
import ./speaker

pub table Kind | title: Str {
  replay       | "Replay"
  example      | "Example"
}

pub data Reel { kind: Kind, title: Text, class: Class, sitting: Sitting, holds: List<Hold> }

// What's on show, if anything. The other vars only matter while there's a reel.
pub var reel: Reel? = none
pub var replay = Replay(Class.infants.sitting(), [])
pub var is_playing = false
pub var is_half_speed = false

pub live cast = Cast(@reel?.class else :infants)

// What's playing is the reel that's on show, and never while there's a photograph to take.
tested claim if @reel is some(reel) {
  not game.is_under_way and @replay.attempt.sitting == reel.sitting and @replay.holds == reel.holds
}

pub fn watch_back(print: Print) {
  // A print is played back by the rules that it was taken under, whatever they are today.
  claim if print.holds is some(holds) and not old game.is_under_way {
    @reel?.class == print.class
      and @replay.holds == holds
      and @replay.attempt.sitting.edition == print.edition.value
  }

  open(Reel {
    kind: :replay,
    title: print.title(),
    class: print.class,
    sitting: print.sitting(),
    holds: print.holds else return,
  })
}

pub fn show_how(class: Class) {
  open(Reel {
    kind: :example,
    title: class.title,
    class,
    sitting: class.sitting(),
    holds: example(class),
  })
}

fn open(next: Reel) {
  if game.is_under_way { return }
  speaker.wake()
  @reel = next
  @replay = Replay(next.sitting, next.holds)
  @is_half_speed = false
  @is_playing = true
}

pub fn close() {
  @reel = none
  @is_playing = false
}

pub fn pause() { @is_playing = false }

pub fn play_or_pause() {
  if not @is_playing and @replay.attempt.is_over() { @replay.wind_to(0) }
  @is_playing = not @is_playing
}

pub fn toggle_half_speed() { @is_half_speed = not @is_half_speed }

pub fn jump_to(tick: Int) {
  claim never uses speaker.play

  @is_playing = false
  @replay.wind_to(tick)
}

// The last tenth of a second is cut short, and landing anywhere in it counts as the end.
pub fn scrub_to(tick: Int) {
  end = @replay.last_tick()
  jump_to(if tick >= end - end % ticks_per_tenth { end } else { tick })
}

task run_replay {
  run while @is_playing

  var clock = FrameClock(await Window.next_frame())
  while not @replay.attempt.is_over() {
    now = await Window.next_frame()
    for _ in 0..clock.ticks_until(now, if @is_half_speed { 0.5 } else { 1.0 }) {
      if not @replay.attempt.is_over() { tick() }
    }
  }

  @is_playing = false
}

fn tick() {
  // Nothing is played but the noises of this very tick.
  claim before speaker.play(noise) { last noises returned heard and heard.has(noise) }

  before = @replay.attempt.now
  exposed = @replay.step()
  for noise in noises(before, @replay.attempt, exposed) { speaker.play(noise) }
}
