// The child who is covering for the others. Holding runs behind the benches, and letting go pops up
// in the nearest gap.
//
// Two questions are asked of the runner, and the answers can differ. The teachers ask `is_up`, and
// can't see anyone who is. The camera asks `shows_face`, and the register counts those columns.
//
//   lift                   is_up   shows_face   where the face is
//   from `up_lift`, 50     yes     yes (*)      inside a gap: `is_face_inside`
//   from `face_lift`, 45   no      yes (*)      nearly inside one: `is_face_within_overhang`
//   below that             no      no           anywhere along the lane
//
// (*) But not for `shortest_duck` ticks after going below `face_lift`, however soon they're back.
import ./row { Gap, Row }
import ./units { Side, grains_per_column }

// Speeds are in grains a tick. A shuffle along the bench is close to the camera's own speed, which
// is why leaving too soon drags a face out so far.
pub const top_speed = 170
const shuffle_speed = 48
const settling_speed = 25
const acceleration = 6

// How far up the child is, from crouching on the ground at 0 to standing on the bench.
pub const full_lift = 100
pub type Lift = Int where 0 <= it <= full_lift

// From this lift up, the child is out of the lane, and is one more pupil to a teacher.
pub const up_lift = 50

// Below this lift the head drops behind the row in front. It stays there for at least
// `shortest_duck` ticks, so that a break in a printed face is never as thin as a crease.
pub const face_lift = 45
const shortest_duck = 10

// A face that's in sight can reach this many columns past the edge of its gap.
pub const overhang = 2

// The neighbors leave no room to rise further than this from the middle of a gap, in grains.
const elbow_room = 4800

// `duck_left` is how many more ticks the head has to stay out of sight.
pub data Runner { x: Int, speed: Int = 0, lift: Lift = full_lift, duck_left: Size = 0 }

pub fn Runner.standing_in(gap: Gap) -> Runner { Runner { x: gap.center * grains_per_column } }

pub fn Runner.is_up(self) -> Bool { @lift >= up_lift }
pub fn Runner.shows_face(self) -> Bool { @lift >= face_lift and @duck_left == 0 }

pub fn Runner.is_in(self, gap: Gap) -> Bool { @is_up() and gap.distance(@x) < elbow_room }

// The runner one tick later, with the control held toward one side.
pub fn Runner.after_running(self, row: Row, side: Side) -> Runner {
  claim 0 <= result.x <= row.width * grains_per_column
  claim if 0 <= @x <= row.width * grains_per_column { (result.x - @x).abs() <= top_speed }
  claim result.lift < @lift or result.lift == 0

  // Unless they're still turning round, they gain ground toward that side as far as the row's end.
  claim if @speed * side.sign >= 0 and 0 < @x < row.width * grains_per_column {
    (result.x - @x) * side.sign > 0
  }

  claim if result.is_up() {
    any gap in row.gaps { is_face_inside(gap, result) }
  }

  claim if result.lift >= face_lift {
    any gap in row.gaps { is_face_within_overhang(gap, result) }
  }

  limit = if @is_up() { shuffle_speed } else { top_speed }
  speed = (@speed + side.sign * acceleration).clamp(-limit, limit)
  x = (@x + speed).clamp(0, row.width * grains_per_column)
  lift = min(max(@lift - 1, 0), headroom(row.nearest_gap(x).distance(x)))
  @moved_to(x, lift)
}

// The runner one tick later, with nothing held.
pub fn Runner.after_letting_go(self, row: Row) -> Runner {
  spec nearest = row.nearest_gap(@x)
  claim (result.x - @x).abs() <= top_speed
  claim nearest.distance(result.x) <= max(nearest.distance(@x) - settling_speed, 0)
  claim if nearest.distance(@x) == 0 { result.lift > @lift or result.lift == full_lift }
  claim if result.is_up() { is_face_inside(nearest, result) }
  claim if result.lift >= face_lift { is_face_within_overhang(nearest, result) }

  gap = row.nearest_gap(@x)
  distance = gap.distance(@x)
  stride = min(distance, (distance / 28).clamp(settling_speed, top_speed))
  speed = if gap.center * grains_per_column < @x { -stride } else { stride }
  @moved_to(@x + speed, min(@lift + 3, headroom(distance - stride)))
}

// A runner who has been caught stays on the spot, and sinks out of the picture.
pub fn Runner.after_freezing(self) -> Runner { @moved_to(@x, max(@lift - 2, 0)) }

fn Runner.moved_to(self, x: Int, lift: Lift) -> Runner {
  duck_left = if lift < face_lift <= @lift { shortest_duck } else { max(@duck_left - 1, 0) }
  Runner { x, speed: x - @x, lift, duck_left }
}

// The highest that a child can be at this distance from the middle of a gap.
fn headroom(distance: Int) -> Lift { ((elbow_room - distance) / 32).clamp(0, full_lift) }

// The face is inside the gap from cheek to cheek, so no neighbor hides any of it.
pub spec fn is_face_inside(gap: Gap, runner: Runner) -> Bool {
  half = units.face_width * grains_per_column / 2
  gap.from() * grains_per_column <= runner.x - half
    and runner.x + half <= gap.to() * grains_per_column
}

// The face doesn't reach the middle of any column that's further outside the gap than `overhang`.
pub spec fn is_face_within_overhang(gap: Gap, runner: Runner) -> Bool {
  reach = units.face_width * grains_per_column / 2 - grains_per_column / 2
  (gap.from() - overhang) * grains_per_column < runner.x - reach
    and runner.x + reach <= (gap.to() + overhang) * grains_per_column
}
