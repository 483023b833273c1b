import ./classes { Class }
import ./edition { Marking }
import ./film { Instant }
import ./pilot
import ./recording { Hold }
import ./runner { Runner }

const place = Gap { center: 100 }

// Exposes 200 columns, with the runner wherever `pose` says for each.
fn photograph(pose: fn(Int) -> Runner, marking: Marking = :as_printed) -> Film {
  var film = Film(200, marking)
  for column in 0..200 {
    _ = film.expose(column, Instant { tick: column, runner: pose(column) })
  }

  film
}

// The runner drifts through the place, by this many grains for each column that's exposed.
fn drifting(grains: Int) -> Mark {
  mark(photograph(column => Runner { x: 10_000 + (column - 100) * grains }), place)
}

test "a face that keeps still is its true width" {
  expect drifting(0) == Mark { verdict: :present, width: 40 }
}

test "moving with the slit stretches a face, and moving against it squeezes one" {
  expect drifting(50) == Mark { verdict: :too_wide, width: 80 }
  expect drifting(-100) == Mark { verdict: :too_narrow, width: 20 }
}

test "the limits of belief are 32 and 50 columns" {
  expect drifting(20) == Mark { verdict: :present, width: 50 }
  expect drifting(22) == Mark { verdict: :too_wide, width: 51 }
  expect drifting(-25) == Mark { verdict: :present, width: 32 }
  expect drifting(-29) == Mark { verdict: :too_narrow, width: 31 }
}

test "a child who is crouching, or elsewhere, or not yet photographed, is absent" {
  absent = Mark { verdict: :absent }
  expect mark(photograph(_ => Runner { x: 10_000, lift: 44 }), place) == absent
  expect mark(photograph(_ => Runner { x: 2_500 }), place) == absent
  expect mark(Film(200, :as_printed), place) == absent
}

test "a face counts from 45% of the way up, or from halfway by the older marking" {
  (marking, lowest) = each((Marking.as_printed, 45), (Marking.halfway_up, 50))
  for (lift, width) in [(lowest, 40), (lowest - 1, 0)] {
    expect mark(photograph(_ => Runner { x: 10_000, lift }, marking: marking), place).width == width
  }
}

test "a face is measured whole even as it overhangs the edge of its gap" {
  runner = Runner { x: 10_000 + each(-3_360, 3_360), lift: 45 }
  expect mark(photograph(_ => runner), place) == Mark { verdict: :present, width: 40 }
}

test "two slivers don't add up to a face" {
  bobbing = photograph(column => Runner { x: 10_000, lift: if column == 95 { 0 } else { 100 } })
  expect mark(bobbing, place) == Mark { verdict: :too_narrow, width: 24 }
}

test "a cheek that's dragged out to the right width isn't a face" {
  cheek = photograph(column => Runner {
    x: column * 100 + 1_500,
    lift: if 80 <= column < 120 { 100 } else { 0 },
  })

  expect mark(cheek, place) == Mark { verdict: :half_a_face, width: 40 }
}

test "a good face counts even beside a wider, bad one" {
  both = photograph(column => Runner { x: if column < 92 { 7_000 } else { 12_000 } })
  expect mark(both, place) == Mark { verdict: :present, width: 40 }
  smeared =
    photograph(column => Runner { x: if 50 <= column < 105 { column * 100 } else { 13_000 } })
  expect mark(smeared, place) == Mark { verdict: :present, width: 40 }
}

fn left(from: Int, to: Int) -> Hold { Hold { side: :left, from, to } }
fn right(from: Int, to: Int) -> Hold { Hold { side: :right, from, to } }

test "a false start creases a face, which is still measured from cheek to cheek" {
  (fidgets, verdict, width, stars): (List<Hold>, Verdict, Int, Int) = each(
    ([left(560, 612)], :present, 46, 2),
    ([right(593, 645)], :present, 41, 2),
    ([left(516, 568), right(578, 610)], :too_wide, 62, 0),
    ([left(524, 570), right(574, 594)], :too_wide, 60, 0),
  )
  outcome = pilot.play(Class.infants.sitting(), fidgets + [right(740, 1320)])
  expect outcome.lines[0].mark == Mark { verdict, width } and outcome.stars() == stars
}

test "from standing, a press of 0.275 seconds creases a face, and one a tick longer breaks it" {
  (ticks, verdict) = each((55, Verdict.present), (56, Verdict.too_narrow))
  expect pilot.play(Class.infants.sitting(), [left(555, 555 + ticks)]).lines[0].mark.verdict
    == verdict
}
