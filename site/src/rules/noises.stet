// Which sounds a tick makes. Each one repeats something that the stage shows.
import ./attempt { Attempt }
import ./film { Instant }
import ./register
import ./units { grains_per_column }

pub type Noise = clockwork | footstep | pop | ahem | glimpse | whistle | present | absent | fanfare

// `before` is the instant before the attempt's latest step, which exposed the column `exposed`.
pub fn noises(before: Instant, attempt: Attempt, exposed: Int?) -> List<Noise> {
  // A chime is for a gap that has been ruled present, and the absent tone for one that has been
  // ruled absent. The fanfare has to wait for the register.
  claim if result.has(:present) { ruling_at(attempt, exposed) == some(true) }
  claim if result.has(:absent) { ruling_at(attempt, exposed) == some(false) }
  claim not result.has(:fanfare)

  now = attempt.now
  if now.is_caught {
    return if before.is_caught { [] } else { [:whistle] }
  }

  var heard = List<Noise>()
  if attempt.aim().is_open and now.tick % 50 == 0 { heard.push(:clockwork) }
  if not now.runner.is_up() and now.runner.speed != 0 and now.tick % 24 == 0 {
    heard.push(:footstep)
  }

  if now.runner.is_up() and not before.runner.is_up() { heard.push(:pop) }
  if attempt.sitting.lookout.teachers.any(teacher => teacher.gaze(now.tick) is :turning(_, 0)) {
    heard.push(:ahem)
  }

  if attempt.is_watched() and now.tick % 12 == 0 { heard.push(:glimpse) }
  if exposed is some(column) and verdict_at(attempt, column) is some(noise) { heard.push(noise) }
  heard
}

// Whether the gap that's nearest to a column has been ruled present, if it has been ruled on.
spec fn ruling_at(attempt: Attempt, column: Int?) -> Bool? {
  register.ruling(attempt.film, attempt.sitting.row.nearest_gap((try column) * 100))?.is_present
}

// A place is announced by the column that settles it.
fn verdict_at(attempt: Attempt, column: Int) -> Noise? {
  gap = attempt.sitting.row.nearest_gap(column * grains_per_column)
  ruling = try register.ruling(attempt.film, gap)
  if not ruling.from <= column < ruling.to { return none }
  if ruling.is_present { return :present }

  // Nobody is missed from a spare gap.
  if attempt.sitting.spare_gaps().has(gap) { none } else { :absent }
}
