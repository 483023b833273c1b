import ./classes { Class }
import ./outcome { Outcome }

fn play(edit attempt: Attempt, until_ms: Int, held: Side? = none) {
  while attempt.now.tick * 5 < until_ms { _ = attempt.step(held) }
}

test "the cues lead through a class, and warn of a teacher" {
  var attempt = Attempt(Class.form_one.sitting())
  play(edit attempt, 2_850)
  expect cue(attempt) == :hold_still("Asha")
  play(edit attempt, 2_950)
  expect cue(attempt) == :run("Anika")
  play(edit attempt, 4_000, held: :right)
  expect cue(attempt) == :let_go_at("Anika")
  play(edit attempt, 4_400, held: :right)
  expect cue(attempt) == :take_cover
  play(edit attempt, 5_000)

  // This gap is just out of the teacher's reach, but the way to the next one isn't.
  expect cue(attempt) == :stay_put
  play(edit attempt, 5_200)
  play(edit attempt, 6_400, held: :right)
  play(edit attempt, 7_000)
  expect cue(attempt) == :stay_put
  play(edit attempt, 9_500)
  expect cue(attempt) == :run("Anika")
  play(edit attempt, 15_000)
  expect cue(attempt) == :all_taken
}

test "the one button runs toward the next place, and back to it after an overshoot" {
  var attempt = Attempt(Class.infants.sitting())
  expect way_to_run(attempt) == :right
  play(edit attempt, 3_500)
  play(edit attempt, 7_500, held: :right)
  expect way_to_run(attempt) == :left
}

test "the one button turns round when the camera doubles back" {
  var attempt = Attempt(Class.form_four.sitting())
  play(edit attempt, 4_755)
  play(edit attempt, 9_405, held: :right)
  play(edit attempt, 10_500)
  expect cue(attempt) == :hold_still("Wei") and way_to_run(attempt) == :left
}

test "there's a warning while a prefect is going down, before the glance gets through" {
  var attempt = Attempt(Class.form_five.sitting())
  play(edit attempt, 5_200)
  expect cue(attempt) == :run("Iris")

  // The first prefect starts to stoop at 5.8 seconds, and is out of the way at 6.3.
  play(edit attempt, 5_400)
  expect cue(attempt) == :stay_put
}

// Plays with Space, doing just what the cue said `delay` ticks ago. A place counts as reached once
// the runner is within `reach` columns of its middle.
fn obey(class: Class, delay: Int, reach: Int) -> Outcome {
  var attempt = Attempt(class.sitting()), held: Side? = none
  var means_to_hold = List.filled(delay + 1, false)
  while not attempt.is_over() {
    is_holding = means_to_hold[means_to_hold.size - 1]
    means_to_hold.push(match cue(attempt) {
      :run(_) => true
      :let_go_at(name) => is_holding and not has_reached(attempt, name, reach)
      :take_cover | :stay_put | :hold_still(_) | :all_taken | :caught => false
    })

    held = if means_to_hold[attempt.now.tick + 1] { held else way_to_run(attempt) } else { none }
    _ = attempt.step(held)
  }

  Outcome.of(attempt)
}

fn has_reached(attempt: Attempt, name: Str, reach: Int) -> Bool {
  attempt.sitting.places.any(
    place => place.name == name and place.gap.distance(attempt.now.runner.x) <= reach * 100
  )
}

test "doing just what the cue says gets a full register, at once or 0.15 or 0.25 seconds later" {
  expect obey(each(Class.all), each(0, 30, 50), 52).has(:full_register)
}

// The cue is shown up to a frame after it changes, so this allows for ten ticks more.
test "so does any steady delay up to 0.25 seconds, wherever the place counts as reached" {
  set_time_limit(120s)
  (class, reach) = (each(Class.all), each(104, 52, 1))
  for delay in 0..=60 { expect obey(class, delay, reach).has(:full_register) }
}
