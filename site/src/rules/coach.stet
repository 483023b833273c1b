// What the runner should do next. One button is enough to play because this picks the way to run.
import ./attempt { Attempt }
import ./row { Gap }
import ./sitting { Place }
import ./units { Side, face_width, grains_per_column }

pub type Cue =
  | hold_still(name: Text)
  | run(name: Text)
  | let_go_at(name: Text)
  | stay_put
  | take_cover
  | all_taken
  | caught

// The slit has finished with a face that stands in the middle of this gap, and is a column past it.
fn is_taken(attempt: Attempt, gap: Gap) -> Bool {
  attempt.film.is_exposed(gap.center - face_width / 2 - 1, gap.center + face_width / 2 + 1)
}

fn places_left(attempt: Attempt) -> List<Place> {
  attempt.sitting.places.filter(place => not is_taken(attempt, place.gap))
}

// The way to the next place that's still to be taken, other than the one that the runner is in.
// With none left, it's the way to the further end of the row.
pub fn way_to_run(attempt: Attempt) -> Side {
  runner = attempt.now.runner
  goal = places_left(attempt).first_where(place => not runner.is_in(place.gap))?.gap.center
    else attempt.sitting.row.width / 2
  if goal * grains_per_column < runner.x { :left } else { :right }
}

pub fn cue(attempt: Attempt) -> Cue {
  runner = attempt.now.runner
  here = runner.x / grains_per_column
  if attempt.now.is_caught { return :caught }
  if not runner.is_up() and is_risky(attempt, here, here) { return :take_cover }
  place = places_left(attempt).first() else return :all_taken
  if runner.is_in(place.gap) { return :hold_still(place.name) }
  if not runner.is_up() { return :let_go_at(place.name) }

  side = way_to_run(attempt)
  ahead = attempt.sitting.row.gaps.filter(
    gap => not runner.is_in(gap) and (gap.center - here) * side.sign > 0
  )
  next = ahead.min_by(gap => gap.distance(runner.x)) else place.gap
  if is_risky(attempt, here, next.center) { :stay_put } else { :run(place.name) }
}

// A teacher is glancing at some of the lane between these two columns, or is about to.
fn is_risky(attempt: Attempt, from: Int, to: Int) -> Bool {
  lookout = attempt.sitting.lookout
  tick = attempt.now.tick
  for teacher in lookout.teachers {
    side = teacher.gaze(tick).side() else continue
    (a, b) = ((from - teacher.column) * side.sign, (to - teacher.column) * side.sign)
    if max(a, b) >= 0 and min(a, b) < lookout.coming_sight(teacher, side, tick) { return true }
  }

  false
}
