// The caretaker's dog, who trots along with the slit and so comes out very long in every print.
import browser
import ../rules/camera { Camera }
import ./pen { Pen, Span, at, ink, line, oval }

// The dog's speed as a share of the slit's. At this, the print makes it four times as long.
const pace = 0.75

pub fn draw_dog(pen: Pen, camera: Camera, tick: Int, span: Span) {
  // The slit overtakes the dog a quarter of the way from the end of its last pass.
  leg = camera.legs.last() else return
  meeting_tick = camera.duration() - leg.ticks / 4
  meeting_x = F64(leg.to - (leg.to - leg.from) / 4)
  x = meeting_x + F64(tick - meeting_tick) * pace * F64(leg.to - leg.from) / F64(leg.ticks)
  if not span.touches(x, 50.0) { return }
  at(pen, x, 452.0, () => {
    pen.scale(leg.side().sign, 1)
    draw_trotting(pen, (F64(tick) / 11.0).sin())
  })
}

fn draw_trotting(pen: Pen, swing: F64) {
  (coat, patch) = ("#fbf6ea", "#9a5b2b")
  oval(pen, "rgb(0 0 0 / 0.2)", 0.0, 21.0, 30.0, 4.0)
  for (hip, side) in [(-15.0, 1.0), (-12.0, -1.0), (12.0, 1.0), (15.0, -1.0)] {
    line(pen, coat, 4.5, [(hip, 4.0), (hip + side * swing * 3.5, 19.0)])
  }

  line(pen, patch, 4.0, [(-20.0, -4.0), (-28.0 + swing * 2.0, -17.0)])
  line(pen, coat, 19.0, [(-13.0, 0.0), (13.0, 0.0)])
  oval(pen, patch, -5.0, -4.0, 9.0, 5.5)
  oval(pen, coat, 22.0, -12.0, 10.0, 9.5)
  line(pen, coat, 9.0, [(24.0, -9.0), (33.0, -9.0)])
  oval(pen, patch, 17.0, -11.0, 4.5, 9.0)
  oval(pen, ink, 37.0, -10.5, 2.6, 2.6)
  oval(pen, ink, 26.0, -15.0, 1.6, 1.8)
}
