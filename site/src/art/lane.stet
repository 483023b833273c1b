// The teachers and prefects, who stand in the lane behind the benches.
import ../rules/film { Instant }
import ../rules/lookout { Teacher, turning_ticks }
import ./cast { Cast }
import ./face { Expression, Look, draw_face }
import ./pen { Pen, Span, at, box, ink, line, oval, polygon, shape }
import ./pupils { draw_blazer, flannel, linen }

// Teachers and prefects are of a height, so that it's plain how one can hide things from the other.
pub const eye_level = 90.0

pub fn draw_lane(pen: Pen, cast: Cast, now: Instant, span: Span) {
  for i, teacher in cast.sitting.lookout.teachers {
    if not span.touches(F64(teacher.column), 44.0) { continue }
    at(pen, F64(teacher.column), eye_level, () => {
      draw_teacher(pen, cast.teachers[i], expression_of(teacher, now))
    })
  }

  for i, prefect in cast.sitting.lookout.prefects {
    if not span.touches(F64(prefect.column), 36.0) { continue }
    stoop = F64(prefect.stoop(now.tick)) / 100.0

    // The head stays near eye level until the last moment, since it blocks the view until then.
    y = eye_level + 2.0 + stoop.powi(3) * 104.0
    at(pen, F64(prefect.column), y, () => draw_prefect(pen, cast, cast.prefects[i], y, stoop > 0.0))
  }
}

fn expression_of(teacher: Teacher, now: Instant) -> Expression {
  match teacher.gaze(now.tick) {
    :ahead => Expression { mouth: :flat, are_eyes_shut: teacher.sides.is_empty() }
    :turning(side, elapsed) => {
      turn = F64(side.sign * elapsed) / F64(turning_ticks)
      Expression { mouth: :flat, turn, is_stern: true }
    }
    :glancing(side) => Expression { mouth: :frown, turn: F64(side.sign), is_stern: true }
  }
}

fn draw_teacher(pen: Pen, look: Look, expression: Expression) {
  shape(pen, "#26242b", "M-12 20Q-34 24-35 50L-38 230H38L35 50Q34 24 12 20Z")
  polygon(pen, linen, [(-10.0, 20.0), (10.0, 20.0), (0.0, 50.0)])
  polygon(pen, ink, [(-7.0, 26.0), (7.0, 33.0), (7.0, 26.0), (-7.0, 33.0)])
  for side in [-1.0, 1.0] {
    line(pen, "#8c3f4b", 5.0, [(side * 15.0, 24.0), (side * 9.0, 90.0)])
  }

  draw_face(pen, look, expression)
  box(pen, "#26242b", -17.0, -29.0, 34.0, 13.0, radius: 3.0)
  polygon(pen, "#35333c", [(-33.0, -30.0), (0.0, -39.0), (33.0, -30.0), (0.0, -22.0)])
  tassel = 27.0 - expression.turn * 5.0
  line(pen, "#d9ab3f", 2.0, [(0.0, -31.0), (25.0, -29.0), (tassel, -12.0)])
}

fn draw_prefect(pen: Pen, cast: Cast, look: Look, y: F64, is_stooping: Bool) {
  box(pen, flannel, -19.0, 80.0, 38.0, 240.0 - y)
  draw_blazer(pen, cast.blazer, 86.0)
  shape(pen, "#f0c64a", "M9 33H19V41L14 46L9 41Z")
  draw_face(pen, look, Expression { mouth: if is_stooping { :gasp } else { :smile } })
  box(pen, "#ecd48e", -18.0, -35.0, 36.0, 18.0, radius: 3.0)
  box(pen, cast.blazer, -18.0, -26.0, 36.0, 7.0)
  oval(pen, "#e0c374", 0.0, -17.0, 31.0, 4.0)
}
