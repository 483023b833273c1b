import ./classes { Class }
import ./fidgets { Fidget, fidgeting, unwatched_form_four }
import ./pilot
import ./recording { Hold }
import ./sitting { Sitting }

// The finished attempt, and every noise that it made.
fn listen(sitting: Sitting, holds: [Hold]) -> (Attempt, List<Noise>) {
  var all = List<Noise>()
  finished = pilot.fly_observed(sitting, holds, (before, attempt, exposed) => {
    all.append(noises(before, attempt, exposed))
  })

  (finished, all)
}

// The control is held to the right between two ticks.
fn heard(class: Class, from: Int, to: Int) -> List<Noise> {
  heard_in(class, [Hold { side: :right, from, to }])
}

// Noises that go on all the time are left out.
fn heard_in(class: Class, holds: [Hold]) -> List<Noise> {
  (_, all) = listen(class.sitting(), holds)
  all.filter(noise => noise is not :clockwork | :footstep | :glimpse)
}

test "each place is announced once, and so is popping up" {
  expect heard(:infants, 720, 1300) == [:present, :pop, :present]
  expect heard(:infants, 0, 0) == [:present, :absent]
  expect heard(:form_four, 0, 0).filter(noise => noise != :ahem) == [:present, :absent, :absent]
}

test "a face that runs on past the middle of its place is announced as it ends up" {
  // The first is dragged out to 56 columns, and the second only shows its other eye at the last.
  expect heard(:infants, 640, 1220) == [:absent, :pop, :present]
  expect heard(:infants, 611, 660) == [:present, :absent]
}

test "a believable face is announced as soon as the slit has left it" {
  var attempt = Attempt(Class.infants.sitting())
  loop {
    before = attempt.now
    exposed = attempt.step(none)
    if noises(before, attempt, exposed).has(:present) { break }
  }

  // Alfie's face is in the columns from 188 to 227.
  expect attempt.aim().column == 228
}

test "a teacher coughs before a glance, and whistles once at a catch" {
  expect heard(:form_one, 590, 2000) == [:ahem, :present, :whistle]
  expect heard(:form_one, 600, 2000) == [:ahem, :present, :whistle]
}

test "there's no whistle for a runner who lets go a quarter of a second after being seen" {
  holds = [Hold { side: :right, from: 1000, to: 1630 }, Hold { side: :right, from: 1920, to: 2220 }]
  expect heard_in(:form_one, holds).filter(noise => noise is not :ahem | :pop)
    == [:present, :present]
}

test "however the runner fidgets, each place is announced once, as it's marked" (
  moves: [Fidget; 2],
) {
  set_time_limit(120s)
  sitting = unwatched_form_four()
  (attempt, all) = listen(sitting, fidgeting(moves, 470, 2270))

  // A face in a spare gap is announced too, but nobody is missed from one.
  var marked = List<Noise>()
  for gap in sitting.row.gaps.sorted_by(gap => attempt.film.at(gap.center)?.tick else 0) {
    if register.mark(attempt.film, gap).verdict == :present {
      marked.push(:present)
    } else if sitting.places.any(place => place.gap == gap) {
      marked.push(:absent)
    }
  }

  expect all.filter(noise => noise is :present | :absent) == marked
}
