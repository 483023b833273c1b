// The three rows of pupils. Each body is drawn with the middle of its face at the origin.
import browser
import ../rules/film { Instant }
import ../rules/units { grains_per_column }
import ./backdrop { bench_top, draw_bench }
import ./cast { Cast, Pupil }
import ./face { Expression, draw_face }
import ./pen { Pen, Span, at, box, ink, label, line, oval, polygon }

// The height of the faces in each row.
pub const back_row_y = 172.0
const middle_row_y = 282.0
const front_row_y = 366.0

pub const flannel = "#6d6c70"
pub const linen = "#f3ecdc"
const shade = "rgb(0 0 0 / 0.25)"

type Posture = standing | seated | cross_legged

pub fn draw_rows(pen: Pen, cast: Cast, now: Instant, span: Span) {
  draw_bench(pen, span)
  draw_row(pen, cast, cast.back_row, :standing, now, span)
  draw_row(pen, cast, cast.middle_row, :seated, now, span)
  draw_row(pen, cast, cast.front_row, :cross_legged, now, span)
  middle = F64(cast.sitting.row.width) / 2.0
  if span.touches(middle, 70.0) { at(pen, middle, 428.0, () => draw_slate(pen, cast)) }
}

fn draw_row(pen: Pen, cast: Cast, pupils: [Pupil], posture: Posture, now: Instant, span: Span) {
  row_y = match posture {
    :standing => back_row_y
    :seated => middle_row_y
    :cross_legged => front_row_y
  }

  for pupil in pupils {
    if not span.touches(pupil.x, 32.0) { continue }
    y = row_y - pupil.extra_height
    at(pen, pupil.x, y, () => {
      match posture {
        :standing => draw_standing(pen, cast.blazer, pupil.look.skin, bench_top - y)
        :seated => draw_seated(pen, cast.blazer, pupil.look.skin)
        :cross_legged => draw_cross_legged(pen, cast.blazer, pupil.look.skin)
      }

      pen.rotate((F64(now.tick + pupil.habit) / 170.0).sin() * 0.05)
      draw_face(pen, pupil.look, expression_of(pupil, now))
    })
  }
}

// Pupils blink, and they can't help following the runner with their eyes.
fn expression_of(pupil: Pupil, now: Instant) -> Expression {
  are_eyes_shut = (now.tick + pupil.habit) % (700 + pupil.habit % 500) < 22
  offset = F64(now.runner.x / grains_per_column) - pupil.x
  if now.runner.is_up() or offset.abs() > 170.0 {
    return Expression { mouth: pupil.mouth, are_eyes_shut }
  }

  turn = (offset / 60.0).clamp(-0.7, 0.7)
  Expression { mouth: if now.is_caught or pupil.habit % 3 == 0 { :gasp } else { :grin }, turn }
}

pub fn draw_standing(pen: Pen, blazer: Str, skin: Str, floor: F64) {
  for x in [-9.0, 9.0] {
    line(pen, skin, 10.0, [(x, 90.0), (x, floor - 20.0)])
    line(pen, linen, 10.5, [(x, floor - 22.0), (x, floor - 8.0)])
    oval(pen, ink, x * 1.2, floor - 4.0, 9.0, 5.0)
  }

  box(pen, flannel, -18.0, 72.0, 36.0, 28.0, radius: 3.0)
  draw_blazer(pen, blazer, 60.0)
  for x in [-20.0, 20.0] { oval(pen, skin, x, 81.0, 4.5, 5.0) }
}

fn draw_seated(pen: Pen, blazer: Str, skin: Str) {
  for x in [-10.0, 10.0] {
    line(pen, linen, 11.0, [(x, 90.0), (x, 128.0)])
    oval(pen, ink, x * 1.2, 133.0, 9.0, 5.0)
  }

  draw_blazer(pen, blazer, 58.0)
  box(pen, flannel, -21.0, 74.0, 42.0, 18.0, radius: 7.0)
  for x in [-13.0, 13.0] { oval(pen, skin, x, 77.0, 5.5, 4.5) }
}

fn draw_cross_legged(pen: Pen, blazer: Str, skin: Str) {
  oval(pen, shade, 0.0, 83.0, 29.0, 7.0)
  draw_blazer(pen, blazer, 52.0)
  box(pen, flannel, -23.0, 62.0, 46.0, 16.0, radius: 8.0)
  for side in [-1.0, 1.0] {
    line(pen, skin, 10.0, [(side * 20.0, 73.0), (side * 8.0, 77.0)])
    line(pen, linen, 9.5, [(side * 7.0, 77.0), (side * -6.0, 81.0)])
    oval(pen, ink, side * -13.0, 83.0, 7.0, 4.5)
  }
}

pub fn draw_blazer(pen: Pen, color: Str, length: F64) {
  box(pen, shade, -25.0, 19.0, 50.0, length + 1.0, radius: 13.0)
  box(pen, color, -24.0, 20.0, 48.0, length, radius: 12.0)
  polygon(pen, linen, [(-10.0, 20.0), (10.0, 20.0), (0.0, 47.0)])
  polygon(pen, "#c9972f", [(0.0, 23.0), (3.2, 39.0), (0.0, 46.0), (-3.2, 39.0)])
  for x in [-16.0, 16.0] { line(pen, shade, 1.2, [(x, 38.0), (x, 16.0 + length)]) }
}

fn draw_slate(pen: Pen, cast: Cast) {
  box(pen, "#a07445", -62.0, -26.0, 124.0, 54.0, radius: 4.0)
  box(pen, "#2f3433", -57.0, -21.0, 114.0, 44.0)
  label(pen, linen, "bold 16px", cast.class.title, 0.0, -8.0)
  label(pen, linen, "italic 15px", "{cast.class.year}", 0.0, 11.0)
}
