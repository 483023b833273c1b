import ./camera { Camera }
import ./lookout { Lookout, Prefect, Teacher }
import ./outcome { Conduct, Outcome }
import ./register
import ./row { Gap, Row }
import ./sitting { Place }

// The slit reaches column c at tick 2c, so it's on Ann's face from tick 160 to tick 239.
fn twins(lookout: Lookout = Lookout {}) -> Attempt {
  gaps = [100, 500, 900].map(center => Gap { center })
  Attempt(Sitting {
    row: Row { width: 1000, gaps },
    places: [Place { name: "Ann", gap: gaps[0] }, Place { name: "Bea", gap: gaps[2] }],
    lookout,
    camera: Camera {}.sweep(1000, 100),
    edition: todays_edition,
  })
}

fn Attempt.play_until(edit self, tick: Int, held: Side? = none) {
  while @now.tick < tick { _ = @step(held) }
}

fn Attempt.dash(edit self, at: Int, ticks: Int, side: Side = :right) {
  @play_until(at)
  @play_until(at + ticks, held: side)
}

fn Attempt.verdicts(edit self) -> List<register.Verdict> {
  @play_until(2000)
  Outcome.of(self).lines.map(line => line.mark.verdict)
}

const starer = Teacher { column: 990, reach: 600, sides: [:left], glance: 5000 }

test "standing still leaves the twin absent" {
  var attempt = twins()
  expect attempt.verdicts() == [:present, :absent]
  expect attempt.is_over()
}

test "a dash after the slit has passed makes both twins present" {
  var attempt = twins()
  attempt.dash(250, 480)
  expect attempt.verdicts() == [:present, :present]
  expect Outcome.of(attempt).extra_faces == 0
}

test "leaving too soon stretches the face, or squeezes it if that's against the slit" {
  var along = twins(), against = twins()
  along.dash(220, 480)
  against.dash(190, 60, side: :left)
  expect along.verdicts() == [:too_wide, :present]
  expect against.verdicts() == [:too_narrow, :absent]
}

test "a stop in a spare gap adds a face that's nobody's" {
  var attempt = twins()
  attempt.dash(250, 240)
  attempt.dash(1050, 240)
  expect attempt.verdicts() == [:present, :present]
  expect Outcome.of(attempt).extra_faces == 1
}

test "a runner who is caught goes no further, and the camera carries on" {
  var attempt = twins(lookout: Lookout { teachers: [starer] })
  attempt.dash(250, 480)
  expect attempt.now.is_caught and attempt.ticks_seen == attempt.sitting.edition.patience
  expect attempt.verdicts() == [:present, :absent]
  expect 58_500 < attempt.now.runner.x < 60_500
  expect attempt.film.is_exposed(0, 1000)
}

// This teacher can see the whole row, and glances from tick 350 for this many ticks.
fn glancer(ticks: Size) -> Teacher {
  Teacher { column: 990, reach: 990, sides: [:left], delay: 150, glance: ticks, rest: 5000 }
}

test "a glimpse isn't forgotten during the long run that follows it" {
  var attempt = twins(lookout: Lookout { teachers: [glancer(1)] })
  attempt.dash(250, 480)
  expect attempt.verdicts() == [:present, :present] and attempt.ticks_seen == 1
  expect Outcome.of(attempt).conduct == :glimpsed
}

test "glimpses add up to a catch at 0.6 seconds, and two teachers at once count as one" {
  (second, conduct) = each((59, Conduct.glimpsed), (60, Conduct.caught))
  later = Teacher { ..glancer(second), delay: 300 }
  var attempt = twins(lookout: Lookout { teachers: [glancer(60), glancer(60), later] })
  attempt.dash(250, 480)
  expect attempt.ticks_seen == 60 + second and Outcome.of(attempt).conduct == conduct
}

test "the meter shows the briefest glimpse, and is only full at the catch" {
  (ticks, percent) = each((0, 0), (1, 1), (60, 50), (119, 99), (120, 100), (150, 100))
  var attempt = twins(lookout: Lookout { teachers: [glancer(ticks)] })
  attempt.dash(250, 480)
  expect attempt.suspicion() == percent
}

test "the same dash goes unseen behind a prefect" {
  var attempt = twins(lookout: Lookout { teachers: [starer], prefects: [Prefect { column: 960 }] })
  attempt.dash(250, 480)
  expect attempt.verdicts() == [:present, :present] and attempt.ticks_seen == 0
}

test "whatever is pressed, each column is exposed once, with that instant" (
  presses: [(Side?, u8)],
) {
  var attempt = twins(), seen = Map<Int, Instant>()
  for (held, ticks) in presses {
    for _ in 0..ticks {
      column = attempt.step(held) else continue
      expect not seen.has(column)
      seen[column] = attempt.now
    }
  }

  for column in 0..1000 { expect attempt.film.at(column) == seen.get(column) }
}
