// Who can see the runner. Teachers and prefects stand in the lane behind the benches, so a glance
// runs along that lane until it meets a prefect.
import ./runner { Runner }
import ./units { Side, grains_per_column, ticks_per_second }

// A teacher takes a second to turn, which is time enough to reach a gap.
pub const turning_ticks = ticks_per_second

pub type Gaze = ahead | turning(side: Side, elapsed: Int) | glancing(side: Side)

pub fn Gaze.side(self) -> Side? {
  match self {
    :ahead => none
    :turning(side, _) | :glancing(side) => side
  }
}

// After `delay`, a teacher turns, glances and rests, over and over, taking `sides` in turn.
pub data Teacher {
  column: Int,
  reach: Size = 0,
  sides: List<Side> = [],
  delay: Size = 0,
  glance: Size = 0,
  rest: Size = 0,
}

pub fn Teacher.gaze(self, tick: Size) -> Gaze {
  claim if result.side() is some(side) { @sides.has(side) and tick >= @delay }
  claim if not @sides.is_empty() and 0 <= tick - @delay - ticks_per_second < @glance {
    result == :glancing(@sides[0])
  }

  if tick < @delay or @sides.is_empty() { return :ahead }

  period = turning_ticks + @glance + @rest
  side = @sides[(tick - @delay) / period % @sides.size]
  elapsed = (tick - @delay) % period
  if elapsed < turning_ticks { return :turning(side, elapsed) }
  if elapsed < turning_ticks + @glance { :glancing(side) } else { :ahead }
}

// A prefect with a loose shoelace stands for a while, bends to tie it, and starts over.
pub data Prefect { column: Int, standing: Size = 1, bent: Size = 0 } where standing > 0

// How far down the prefect is, from 0 to 100. Going down or up takes half a second.
pub fn Prefect.stoop(self, tick: Size) -> Int {
  since_bending = tick % (@standing + @bent) - @standing
  min(since_bending, @bent - since_bending).clamp(0, 100)
}

// A prefect is in the way until they're all the way down, which gives the player some warning.
pub fn Prefect.is_in_the_way(self, tick: Size) -> Bool {
  // A prefect is only out of the way from half a second after they bend until half a second before
  // they're upright, so one who never bends is always in it.
  claim result == not (@standing + 100 <= tick % (@standing + @bent) <= @standing + @bent - 100)

  @stoop(tick) < 100
}

pub data Lookout { teachers: List<Teacher> = [], prefects: List<Prefect> = [] }

// How many columns the teacher can see to one side. The beam on the screen is drawn from this too.
pub fn Lookout.sight(self, teacher: Teacher, side: Side, tick: Size) -> Int {
  claim 0 <= result <= teacher.reach
  claim every prefect in @prefects {
    away = (prefect.column - teacher.column) * side.sign
    not prefect.is_in_the_way(tick) or away < 0 or result <= away
  }

  claim result == teacher.reach or any prefect in @prefects {
    prefect.is_in_the_way(tick) and prefect.column == teacher.column + result * side.sign
  }

  var length: Int = teacher.reach
  for prefect in @prefects {
    away = (prefect.column - teacher.column) * side.sign
    if prefect.is_in_the_way(tick) and away >= 0 { length = min(length, away) }
  }

  length
}

// How far the teacher can see now or will in a moment, when a stooping prefect is out of the way.
pub fn Lookout.coming_sight(self, teacher: Teacher, side: Side, tick: Size) -> Int {
  max(@sight(teacher, side, tick), @sight(teacher, side, tick + turning_ticks))
}

pub fn Lookout.sees(self, teacher: Teacher, runner: Runner, tick: Size) -> Bool {
  // Teachers cannot see through other children.
  claim if is_hidden(self, teacher, runner.x, tick) { not result }

  // Otherwise they see anyone who is down in the lane, on the side that they face, within reach.
  claim if not is_hidden(self, teacher, runner.x, tick) {
    result == is_in_glance(teacher, runner, tick)
  }

  :glancing(side) = teacher.gaze(tick) else return false
  away = (runner.x - teacher.column * grains_per_column) * side.sign
  not runner.is_up() and 0 <= away < @sight(teacher, side, tick) * grains_per_column
}

pub fn Lookout.is_watching(self, runner: Runner, tick: Size) -> Bool {
  claim result == is_in_view(self, runner, tick)

  @teachers.any(teacher => @sees(teacher, runner, tick))
}

// The teachers who can see the runner, for a replay to point out.
pub fn Lookout.watchers(self, runner: Runner, tick: Size) -> List<Teacher> {
  claim every teacher in result { @teachers.has(teacher) }
  claim every teacher in @teachers {
    result.has(teacher)
      == (is_in_glance(teacher, runner, tick) and not is_hidden(self, teacher, runner.x, tick))
  }

  @teachers.filter(teacher => @sees(teacher, runner, tick))
}

// No glance comes without a warning. All through the second before, the teacher is turning that way
// or is already looking.
pub proof fn glances_are_signaled(teacher: Teacher, side: Side, earlier: Size, tick: Size) {
  require teacher.gaze(tick) == :glancing(side) and tick - ticks_per_second <= earlier <= tick
  claim teacher.gaze(earlier).side() == side
}

// The rest of this file states the rule a second time, for the claims here and in attempt.stet.

// Some teacher's glance falls on the runner, with no child in between.
pub spec fn is_in_view(lookout: Lookout, runner: Runner, tick: Size) -> Bool {
  any teacher in lookout.teachers {
    is_in_glance(teacher, runner, tick) and not is_hidden(lookout, teacher, runner.x, tick)
  }
}

// The runner is down in the lane, on the side that the teacher is glancing at, and within reach.
spec fn is_in_glance(teacher: Teacher, runner: Runner, tick: Size) -> Bool {
  offset = runner.x - teacher.column * grains_per_column
  is_facing = (offset >= 0 and teacher.gaze(tick) == :glancing(:right))
    or (offset <= 0 and teacher.gaze(tick) == :glancing(:left))
  is_facing and offset.abs() < teacher.reach * grains_per_column and not runner.is_up()
}

// A child stands somewhere between the teacher and x.
spec fn is_hidden(lookout: Lookout, teacher: Teacher, x: Int, tick: Size) -> Bool {
  eye = teacher.column * grains_per_column
  any prefect in lookout.prefects {
    prefect.is_in_the_way(tick) and min(eye, x) <= prefect.column * grains_per_column <= max(eye, x)
  }
}
