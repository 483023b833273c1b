// One attempt at a photograph, which moves on a tick at a time.
import ./camera { Aim, Camera }
import ./edition { todays_edition }
import ./film { Film, Instant }
import ./lookout { Lookout, Teacher, is_in_view }
import ./row { Gap, Row }
import ./runner { Runner, face_lift, is_face_inside, is_face_within_overhang }
import ./sitting { Place, Sitting }
import ./units { Side, grains_per_column }

pub type Attempt {
  pub readonly sitting: Sitting,
  pub readonly now: Instant,
  pub readonly film: Film,
  pub readonly ticks_seen: Size = 0,
}
  // Whatever is in a column is from an instant when the slit was open on that very column.
  claim every column in 0..@film.columns.size {
    if @film.at(column) is some(instant) {
      @sitting.camera.aim(instant.tick) == Aim { column, is_open: true }
    }
  }

  // No column is missed: each one that the open slit has been on is exposed.
  claim every tick in 1..=@now.tick {
    aim = @sitting.camera.aim(tick)
    if aim.is_open and 0 <= aim.column < @sitting.row.width { @film.at(aim.column) is not none }
  }
  claim @film.columns.size == @sitting.row.width and @film.marking == @sitting.edition.marking

  // No method, even one that's added later, changes a column that has been exposed.
  claim every method {
    every column: Int {
      (old @film).at(column) is none or @film.at(column) == (old @film).at(column)
    }
  }

  // Wherever the player steers, the runner stays in the row, and is only ever up inside a gap.
  claim 0 <= @now.runner.x <= @sitting.row.width * grains_per_column
  claim if @now.runner.is_up() {
    not @now.is_caught and any gap in @sitting.row.gaps { is_face_inside(gap, @now.runner) }
  }

  // No part of a face shows in a column where the register doesn't look for one. This goes by the
  // lift alone, so it covers `shows_face` and more.
  claim if @now.runner.lift >= face_lift {
    any gap in @sitting.row.gaps { is_face_within_overhang(gap, @now.runner) }
  }

  claim @now.is_caught == (@ticks_seen >= @sitting.edition.patience)
  claim @ticks_seen <= @sitting.edition.patience

  // No glimpse is ever forgotten, so nothing can give "Never seen" to a child who was seen.
  claim every method { @ticks_seen >= old @ticks_seen }

pub fn Attempt.new(take sitting: Sitting) -> Attempt {
  claim identical(result.sitting, sitting) and result.now.tick == 0 and result.ticks_seen == 0
  claim result.now.runner.is_in(sitting.places[0].gap)

  now = Instant { tick: 0, runner: Runner.standing_in(sitting.places[0].gap) }
  Attempt { sitting, now, film: Film(sitting.row.width, sitting.edition.marking) }
}

pub fn Attempt.aim(self) -> Aim { @sitting.camera.aim(@now.tick) }

pub fn Attempt.is_over(self) -> Bool { @now.tick >= @sitting.camera.duration() }

pub fn Attempt.is_watched(self) -> Bool { @sitting.lookout.is_watching(@now.runner, @now.tick) }

pub fn Attempt.watchers(self) -> List<Teacher> { @sitting.lookout.watchers(@now.runner, @now.tick) }

// How full the meter is, in percent. It's rounded down, but the briefest glimpse still shows.
pub fn Attempt.suspicion(self) -> Int {
  claim (result == 0) == (@ticks_seen == 0)
  claim (result == 100) == @now.is_caught
  claim (result * @sitting.edition.patience - @ticks_seen * 100).abs() < @sitting.edition.patience

  if @ticks_seen == 0 { 0 } else { max(1, @ticks_seen * 100 / @sitting.edition.patience) }
}

// Moves on by one tick, and returns the column that was exposed, if any.
pub fn Attempt.step(edit self, held: Side?) -> Int? {
  claim @now.tick == old @now.tick + 1 and identical(@sitting, old @sitting)

  // A blank column under the open slit takes the scene as it is now, and no other column changes.
  spec aimed = (old @sitting).camera.aim(old @now.tick + 1)
  spec is_blank =
    0 <= aimed.column < old @film.columns.size and (old @film).at(aimed.column) is none
  claim result == if aimed.is_open and is_blank { some(aimed.column) } else { none }
  claim every column: Int {
    @film.at(column) == if result == some(column) { some(@now) } else { (old @film).at(column) }
  }

  // Holding runs that way, and letting go makes for the nearest gap. A caught runner stays put.
  spec before = old @now.runner
  claim if old @now.is_caught {
    @now.runner.x == before.x
  } else if held is some(side) {
    @now.runner == before.after_running(@sitting.row, side)
  } else {
    @now.runner == before.after_letting_go(@sitting.row)
  }

  // Suspicion goes up by one for each tick in a teacher's view until the runner is caught, and
  // never changes otherwise.
  claim if not old @now.is_caught and is_in_view(@sitting.lookout, @now.runner, @now.tick) {
    @ticks_seen == old @ticks_seen + 1
  } else {
    @ticks_seen == old @ticks_seen
  }

  tick = @now.tick + 1
  runner = @moved_runner(held)
  if not @now.is_caught and @sitting.lookout.is_watching(runner, tick) { @ticks_seen += 1 }
  @now = Instant { tick, runner, is_caught: @ticks_seen >= @sitting.edition.patience }
  aim = @sitting.camera.aim(tick)
  if aim.is_open and @film.expose(aim.column, @now) { aim.column } else { none }
}

fn Attempt.moved_runner(self, held: Side?) -> Runner {
  if @now.is_caught { return @now.runner.after_freezing() }
  side = held else return @now.runner.after_letting_go(@sitting.row)
  @now.runner.after_running(@sitting.row, side)
}

// The prover has to be shown one attempt before it will take a claim about the page's own.
pub spec fn example_attempt() -> Attempt {
  gaps = [Gap { center: 52 }, Gap { center: 156 }]
  Attempt(Sitting {
    row: Row { width: 208, gaps },
    places: [Place { name: "Ann", gap: gaps[0] }, Place { name: "Bea", gap: gaps[1] }],
    lookout: Lookout {},
    camera: Camera {},
    edition: todays_edition,
  })
}
