import ./classes { Class }
import ./outcome { Outcome }

fn play(edit attempt: Attempt, until_ms: Int, held: Side? = none) {
  while attempt.now.tick * 5 < until_ms { _ = attempt.step(held) }
}

test "the cues lead through a class, and warn of a teacher" {
  var attempt = Attempt(Class.form_one.sitting())
  play(edit attempt, 2_850)
  expect cue(attempt) == :hold_still("Asha")
  play(edit attempt, 2_950)
  expect cue(attempt) == :run("Anika")
  play(edit attempt, 3_700, held: :right)
  expect cue(attempt) == :let_go_at("Anika")

  // The warning comes as soon as the last gap before the beam is the nearest.
  play(edit attempt, 3_750, held: :right)
  expect cue(attempt) == :take_cover
  play(edit attempt, 4_400, held: :right)
  expect cue(attempt) == :take_cover
  play(edit attempt, 4_800)

  // This gap is just out of the teacher's reach, but the way to the next one isn't. The glance ends
  // at 5.1 seconds, and it takes a moment to get down.
  expect cue(attempt) == :stay_put
  play(edit attempt, 4_850)
  expect cue(attempt) == :run("Anika")
  play(edit attempt, 5_200)
  play(edit attempt, 6_400, held: :right)
  play(edit attempt, 7_000)
  expect cue(attempt) == :stay_put
  play(edit attempt, 9_500)
  expect cue(attempt) == :run("Anika")
  play(edit attempt, 15_000)
  expect cue(attempt) == :all_taken
}

test "the one button runs toward the next place, and back to it after an overshoot" {
  var attempt = Attempt(Class.infants.sitting())
  expect way_to_run(attempt) == :right
  play(edit attempt, 3_500)
  play(edit attempt, 7_500, held: :right)
  expect way_to_run(attempt) == :left
}

test "the one button turns round when the camera doubles back" {
  var attempt = Attempt(Class.form_four.sitting())
  play(edit attempt, 4_755)
  play(edit attempt, 9_405, held: :right)
  play(edit attempt, 10_500)
  expect cue(attempt) == :hold_still("Wei") and way_to_run(attempt) == :left
}

test "there's a warning while a prefect is going down, before the glance gets through" {
  var attempt = Attempt(Class.form_five.sitting())
  play(edit attempt, 4_900)
  expect cue(attempt) == :run("Iris")

  // The first prefect starts to stoop at 5.8 seconds, and is out of the way at 6.3. For the last
  // 0.3 seconds in which a run would do, "Now!" isn't given afresh, but nor is it taken back.
  play(edit attempt, 5_200)
  expect cue(attempt) == :stay_put and cue(attempt, shown: Cue.run("Iris")) == :run("Iris")
  play(edit attempt, 5_400)
  expect cue(attempt, shown: Cue.run("Iris")) == :stay_put
}

test "a runner who is going the wrong way, or has no place left, is still warned of a beam" {
  var away = Attempt(Class.form_two.sitting())
  play(edit away, 2_500)
  play(edit away, 2_950, held: :left)
  expect cue(away) == :let_go_at("Femi")

  // The teacher at the left end starts to turn at 3 seconds.
  play(edit away, 3_000, held: :left)
  expect cue(away) == :take_cover

  var done = Attempt(Class.form_five.sitting())
  play(edit done, 19_000)
  expect cue(done) == :all_taken
  play(edit done, 19_400, held: :left)
  expect cue(done) == :take_cover
}

test "the cue only says to stay put if the way to the next gap is watched within two seconds" {
  var attempt = Attempt(each(Class.all).sitting())
  (lookout, gaps) = (attempt.sitting.lookout, attempt.sitting.row.gaps)
  way = List.filled_by(gaps[1].center - gaps[0].center, i => (gaps[0].center + i) * 100)
  while not attempt.is_over() {
    if cue(attempt) == :stay_put {
      soon = List.filled_by(20, i => attempt.now.tick + 20 * i)
      expect soon.any(tick => way.any(x => lookout.is_watching(Runner { x, lift: 0 }, tick)))
    }

    play(edit attempt, attempt.now.tick * 5 + 50)
  }
}

// Plays with Space, doing just what the cue said `delay` ticks ago. A place counts as reached once
// the runner is within `reach` columns of its middle.
fn obey(class: Class, delay: Int, reach: Int) -> Outcome {
  var attempt = Attempt(class.sitting()), held: Side? = none, shown: Cue? = none
  var means_to_hold = List.filled(delay + 1, false)
  while not attempt.is_over() {
    is_holding = means_to_hold[means_to_hold.size - 1]
    said = cue(attempt, shown: shown)
    shown = said

    // A run that has been called for is only ever ended by "Let go".
    expect not is_holding or said is :run(_) | :let_go_at(_) | :take_cover
    means_to_hold.push(match said {
      :run(_) => true
      :let_go_at(name) => is_holding and not has_reached(attempt, name, reach)
      :take_cover | :stay_put | :hold_still(_) | :all_taken | :caught => false
    })

    held = if means_to_hold[attempt.now.tick + 1] { held else way_to_run(attempt) } else { none }
    _ = attempt.step(held)
  }

  Outcome.of(attempt)
}

fn has_reached(attempt: Attempt, name: Str, reach: Int) -> Bool {
  attempt.sitting.places.any(
    place => place.name == name and place.gap.distance(attempt.now.runner.x) <= reach * 100
  )
}

// A player is promised a quarter of a second, and the cue is shown up to ten ticks after it
// changes. The place counts as reached a child sooner, at its edge, or at its middle.
test "doing just what the cue says gets a full register, at any steady delay up to 0.3 seconds" {
  set_time_limit(120s)
  (class, reach) = (each(Class.all), each(104, 52, 1))
  for delay in 0..=60 { expect obey(class, delay, reach).has(:full_register) }
}
