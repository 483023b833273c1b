// The attempt that's being played, and the clock that moves it on.
import format { Flat }
import page
import router
import storage
import ./album
import ./art/cast { Cast }
import ./controls
import ./darkroom
import ./frame_clock { FrameClock }
import ./rules/attempt { Attempt }
import ./rules/classes { Class }
import ./rules/coach { Cue }
import ./rules/noises { noises }
import ./rules/outcome { Outcome }
import ./rules/print { Print }
import ./rules/progress { Progress }
import ./rules/recording { Recorder }
import ./speaker

pub type Phase = ready | playing | paused | hurrying | developing | finished(Print, File?)

// Once the player has nothing more to do, the camera finishes the print this many times as fast.
const hurry = 7.0

pub live progress = storage.slot("progress", Progress {})

pub var class = Class.infants
pub var phase = Phase.ready
var recorder = Recorder(Class.infants.sitting())

// What the player is told to do. It only matters while a photograph is under way.
pub var cue = Cue.all_taken

pub live attempt = @recorder.attempt
pub live cast = Cast(@class)

pub live is_under_way = @phase is not :ready | :finished(_, _)

// The attempt is at the class that's chosen, and the print on show is that attempt's.
tested claim @attempt.sitting == @class.sitting()

tested claim if @phase is :finished(print, _) {
  @attempt.is_over() and print.class == @class and print.outcome == Outcome.of(@attempt)
}

// No print in the album has more stars than its class shows, or a number that's still to be given.
tested claim every print in album.newest_first {
  print.outcome.stars() <= @progress.value.best(print.class)
    and print.number <= @progress.value.prints_taken
}

// A browser that's killed can lose a minute of saves, but the album is on disk at once.
task recover_progress {
  run while not album.newest_first.all(print => @progress.value.counts(print))

  prints = album.newest_first
  @progress.change(it => {
    for print in prints { it.recover(print) }
  })
}

task open_where_left_off { choose(@progress.value.class_to_try()) }

// An attempt that's under way has to make its print first.
pub fn choose(next: Class) {
  if @is_under_way { return }
  @class = next
  @phase = :ready
  @recorder = Recorder(@cast.sitting)
}

pub fn start() {
  if @is_under_way { return }
  @recorder = Recorder(@cast.sitting)
  @cue = coach.cue(@attempt)
  resume_at_stage()
}

pub fn resume() {
  if @phase == :paused { resume_at_stage() }
}

fn resume_at_stage() {
  controls.let_go_of_all()
  speaker.wake()
  @phase = :playing
  Window.focus("stage")
}

pub fn pause() {
  if @phase == :playing { @phase = :paused }
}

pub fn skip_to_print() {
  if @phase == :playing or @phase == :paused { @phase = :hurrying }
}

task run_camera {
  run while @phase == :playing or @phase == :hurrying

  var clock = FrameClock(await Window.next_frame())
  while not @attempt.is_over() {
    now = await Window.next_frame()
    for _ in 0..clock.ticks_until(now, if @phase == :hurrying { hurry } else { 1.0 }) {
      if not @attempt.is_over() { tick() }
    }

    @cue = coach.cue(@attempt, shown: @cue)
  }

  develop()
}

action develop() {
  skip if running

  @phase = :developing
  print = record_print()
  picture = await darkroom.develop(print, @cast, @attempt.film)
  if picture is some(file) { album.keep(print, file) }
  if print.outcome.has(:full_register) { speaker.play(:fanfare) }
  @phase = :finished(print, picture)
}

// Takes the register, and remembers the stars.
fn record_print() -> Print {
  claim result.class == old @class and result.outcome == Outcome.of(old @attempt)
  claim result.holds == some(old @recorder.holds)
  claim result.edition.value == old @attempt.sitting.edition

  (taken, outcome, holds) = (@class, Outcome.of(@attempt), @recorder.holds)
  edition = Flat(@attempt.sitting.edition)
  number = @progress.change(it => it.record(taken, outcome.stars()))
  Print { id: page.uuid(), number, class: taken, outcome, holds, edition }
}

fn tick() {
  // A column is printed exactly when the film takes it, and from the instant that the film holds.
  claim after Attempt.step returned some(column) { darkroom.expose(column: column) called }
  claim before darkroom.expose(_, column, instant) {
    last Attempt.step returned some(column) and @attempt.film.at(column) == instant
  }

  claim Attempt.step.calls.size == 1 and darkroom.expose.calls.size <= 1

  // Nothing is played but the noises of this very tick.
  claim before speaker.play(noise) { last noises returned heard and heard.has(noise) }

  before = @attempt.now
  exposed = @recorder.step(if @phase == :playing { controls.held } else { none })
  if exposed is some(column) { darkroom.expose(@cast, column, @attempt.now) }
  if @phase == :playing {
    for noise in noises(before, @attempt, exposed) { speaker.play(noise) }
  }

  if @attempt.now.is_caught { @phase = :hurrying }
}

task ask_before_losing_print {
  run while @is_under_way or album.keep.running

  await router.ask_before_leaving("Leave before this photograph is in the album?")
}
