// What the runner should do next. One button is enough to play because this picks the way to run.
import ./attempt { Attempt }
import ./row { Gap }
import ./runner { Runner }
import ./sitting { Place, Sitting }
import ./units { Side, face_width, grains_per_column, ticks_in }

// A run is only called for if it could start this many ticks late.
const reaction = ticks_in(0.3s)

pub type Cue =
  | hold_still(name: Text)
  | run(name: Text)
  | let_go_at(name: Text)
  | stay_put
  | take_cover
  | all_taken
  | caught

// The slit has finished with a face that stands in the middle of this gap, and is a column past it.
fn is_taken(attempt: Attempt, gap: Gap) -> Bool {
  attempt.film.is_exposed(gap.center - face_width / 2 - 1, gap.center + face_width / 2 + 1)
}

fn places_left(attempt: Attempt) -> List<Place> {
  attempt.sitting.places.filter(place => not is_taken(attempt, place.gap))
}

// The way to the next place that's still to be taken, other than the one that the runner is in.
// With none left, it's the way to the further end of the row.
pub fn way_to_run(attempt: Attempt) -> Side {
  runner = attempt.now.runner
  goal = places_left(attempt).first_where(place => not runner.is_in(place.gap))?.gap.center
    else attempt.sitting.row.width / 2
  if goal * grains_per_column < runner.x { :left } else { :right }
}

// `shown` is the cue that the player has in front of them.
pub fn cue(attempt: Attempt, shown: Cue? = none) -> Cue {
  runner = attempt.now.runner
  if attempt.now.is_caught { return :caught }
  place = places_left(attempt).first()
    else return if is_in_beam(attempt) { :take_cover } else { :all_taken }
  if runner.is_in(place.gap) { return :hold_still(place.name) }
  if not runner.is_up() {
    return if should_stop(attempt, place.gap) { :take_cover } else { :let_go_at(place.name) }
  }

  // A player may be about to act on "Now!", so it isn't taken back while the way is still clear.
  has_time = shown is some(:run(_)) or is_clear(attempt, place.gap, wait: reaction)
  if has_time and is_clear(attempt, place.gap) { :run(place.name) } else { :stay_put }
}

// On the way to `goal`, a runner is stopped as soon as the last safe gap is the nearest. Letting go
// carries them on toward it, so a late release loses nothing.
fn should_stop(attempt: Attempt, goal: Gap) -> Bool {
  runner = attempt.now.runner
  is_on_the_way = attempt.sitting.row.nearest_gap(runner.x) != goal
    and (goal.center * grains_per_column - runner.x) * runner.speed > 0
  if is_on_the_way { not is_clear(attempt, goal) } else { is_in_beam(attempt) }
}

// After waiting for this many ticks, the runner could make for `goal`, and pop up unseen in some
// gap beyond the one that's nearest now.
fn is_clear(attempt: Attempt, goal: Gap, wait: Size = 0) -> Bool {
  sitting = attempt.sitting
  var runner = attempt.now.runner, tick = attempt.now.tick + wait
  var gap = sitting.row.nearest_gap(runner.x)
  side: Side = if goal.center < gap.center { :left } else { :right }
  for _ in 0..wait { runner = runner.after_letting_go(sitting.row) }
  while gap != goal {
    runner = runner.after_running(sitting.row, side)
    tick += 1
    if sitting.lookout.is_watching(runner, tick) { return false }
    passed = replace(edit gap, sitting.row.nearest_gap(runner.x))
    if (gap.center - passed.center) * side.sign > 0 and pops_up_unseen(sitting, runner, tick) {
      return true
    }
  }

  false
}

fn pops_up_unseen(sitting: Sitting, start: Runner, from: Size) -> Bool {
  var runner = start, tick = from
  while not runner.is_up() {
    runner = runner.after_letting_go(sitting.row)
    tick += 1
    if sitting.lookout.is_watching(runner, tick) { return false }
  }

  true
}

// The runner is down in the lane, where a teacher is glancing or is about to.
fn is_in_beam(attempt: Attempt) -> Bool {
  (lookout, now) = (attempt.sitting.lookout, attempt.now)
  not now.runner.is_up() and lookout.teachers.any(teacher => {
    side = teacher.gaze(now.tick).side() else return false
    away = (now.runner.x / grains_per_column - teacher.column) * side.sign
    0 <= away < lookout.coming_sight(teacher, side, now.tick)
  })
}
