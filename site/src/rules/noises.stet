// Which sounds a tick makes. Each one repeats something that the stage shows.
import ./attempt { Attempt }
import ./film { Instant }
import ./register
import ./units { grains_per_column }

pub type Noise = clockwork | footstep | pop | ahem | glimpse | whistle | present | absent | fanfare

// `before` is the instant before the attempt's latest step, which exposed the column `exposed`.
pub fn noises(before: Instant, attempt: Attempt, exposed: Int?) -> List<Noise> {
  now = attempt.now
  if now.is_caught {
    return if before.is_caught { [] } else { [:whistle] }
  }

  var heard = List<Noise>()
  if attempt.aim().is_open and now.tick % 50 == 0 { heard.push(:clockwork) }
  if not now.runner.is_up() and now.runner.speed != 0 and now.tick % 24 == 0 {
    heard.push(:footstep)
  }

  if now.runner.is_up() and not before.runner.is_up() { heard.push(:pop) }
  if attempt.sitting.lookout.teachers.any(teacher => teacher.gaze(now.tick) is :turning(_, 0)) {
    heard.push(:ahem)
  }

  if attempt.is_watched() and now.tick % 12 == 0 { heard.push(:glimpse) }
  if exposed is some(column) and verdict_at(attempt, column) is some(noise) { heard.push(noise) }
  heard
}

// A place is announced by the column that settles it.
fn verdict_at(attempt: Attempt, column: Int) -> Noise? {
  gap = attempt.sitting.row.nearest_gap(column * grains_per_column)
  ruling = try register.ruling(attempt.film, gap)
  if not ruling.from <= column < ruling.to { return none }
  if ruling.is_present { return :present }

  // Nobody is missed from a spare gap.
  if attempt.sitting.spare_gaps().has(gap) { none } else { :absent }
}
