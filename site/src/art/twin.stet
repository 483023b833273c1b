// The runner, who is the only child in scarlet.
import browser
import ../rules/film { Instant }
import ../rules/runner { Runner, full_lift, top_speed, up_lift }
import ../rules/units { grains_per_column }
import ./cast { scarlet }
import ./face { Expression, Look, Mouth, draw_face }
import ./pen { Pen, at, box, ink, label, line, oval, polygon }
import ./pupils { back_row_y, draw_standing, flannel, linen }

// How far the head sinks for each step of lift that's lost. It sags all the way down, which hardly
// shows. Between `up_lift` and `hidden_lift` it also drops steeply, which creases a printed face.
const sag_per_lift = 0.24
const drop_per_lift = 5.5

// At this lift the head is wholly behind the row in front. A face that isn't showing is drawn no
// higher, so it goes out of sight all at once.
const hidden_lift = 34

// The middle of the runner's face. runner.stet says how being up differs from showing a face.
pub fn head_of(runner: Runner) -> (F64, F64) {
  // A face that the register counts is all above the heads of the row in front, which come up to
  // 250, and none of any other is. It's 23 from the middle of a face to the chin or the crown.
  claim if runner.shows_face() { result.1 + 23.0 <= 250.0 } else { result.1 - 23.0 >= 250.0 }

  lift = if runner.shows_face() { runner.lift } else { min(runner.lift, hidden_lift) }
  sag = F64(full_lift - lift) * sag_per_lift
  drop = F64(up_lift - lift.clamp(hidden_lift, up_lift)) * drop_per_lift
  (F64(runner.x) / F64(grains_per_column), back_row_y + sag + drop)
}

pub fn draw_twin(pen: Pen, look: Look, now: Instant) {
  runner = now.runner
  pace = F64(runner.speed) / F64(top_speed)
  (x, y) = head_of(runner)

  // Being up isn't enough. The body hangs from the head, and just after a duck a runner can be up
  // while their head is still drawn too low for a standing body to fit under it.
  is_standing = runner.is_up() and runner.shows_face()
  at(pen, x, y, () => {
    if is_standing {
      draw_standing(pen, scarlet, look.skin, 140.0)
    } else {
      draw_scurrying(pen, look, pace, x / 13.0)
    }

    mouth: Mouth = if now.is_caught { :frown } else if runner.speed == 0 { :grin } else { :gasp }
    draw_face(pen, look, Expression { mouth, turn: pace * 0.8, are_eyes_shut: now.is_caught })
    if now.is_caught { draw_dunces_cap(pen) }
  })
}

// `stride` is an angle that goes round once for each pair of steps.
fn draw_scurrying(pen: Pen, look: Look, pace: F64, stride: F64) {
  hip = -pace * 20.0
  for side in [-1.0, 1.0] {
    swing = side * stride.sin() * pace.abs()
    foot = (hip + side * 6.0 + swing * 20.0, 66.0 - swing.abs() * 7.0)
    line(pen, linen, 8.0, [(hip + side * 5.0, 44.0), foot])
    oval(pen, ink, foot.0 + pace * 3.0, foot.1 + 2.0, 8.0, 4.5)
  }

  box(pen, flannel, hip - 14.0, 36.0, 28.0, 17.0, radius: 6.0)
  line(pen, scarlet, 30.0, [(hip * 0.3, 20.0), (hip, 31.0)])
  hand = hip * 0.3 + stride.cos() * 16.0 * pace.abs()
  line(pen, "#a82920", 8.0, [(hip * 0.4, 27.0), (hand, 41.0)])
  oval(pen, look.skin, hand, 44.0, 4.5, 4.5)
}

// It's tall enough to show over the back row, so that the print records the disgrace.
fn draw_dunces_cap(pen: Pen) {
  cone = [(-22.0, -15.0), (0.0, -215.0), (22.0, -15.0), (-22.0, -15.0)]
  polygon(pen, linen, cone)
  line(pen, ink, 2.0, cone)
  oval(pen, scarlet, 0.0, -215.0, 7.0, 7.0)
  label(pen, ink, "bold 24px", "D", 0.0, -32.0)
}
