// Where the teachers are looking. These are drawn on the stage, and never on the print.
import browser
import ../rules/lookout { Lookout, Teacher, turning_ticks }
import ../rules/units { Side }
import ./backdrop { bench_top }
import ./lane { eye_level }
import ./pen { Pen, at, ink, label, line, oval, polygon, ring }

// A beam is amber, and grows, while its teacher turns. It's red while they can see.
pub fn draw_beams(pen: Pen, lookout: Lookout, tick: Int) {
  for teacher in lookout.teachers {
    gaze = teacher.gaze(tick)
    side = gaze.side() else continue
    length = F64(lookout.sight(teacher, side, tick))
    facing(pen, teacher, side, () => {
      if gaze is :turning(_, elapsed) {
        draw_warning(pen, length, F64(elapsed) / F64(turning_ticks))
      } else {
        polygon(pen, "rgb(232 40 30 / 0.5)", outline(length))
        line(pen, "#c0180f", 3.0, outline(length))
      }
    })

    draw_coming_gap(pen, lookout, teacher, side, tick)
  }
}

fn draw_warning(pen: Pen, length: F64, progress: F64) {
  polygon(pen, "rgb(255 190 30 / 0.25)", outline(length))
  polygon(pen, "rgb(255 170 0 / 0.45)", outline(length * progress))
  pen.set_line_dash([9.0, 8.0])
  line(pen, "#a86400", 2.5, outline(length))
}

// A prefect who has begun to stoop is about to let the glance through, and that gets a warning too.
fn draw_coming_gap(pen: Pen, lookout: Lookout, teacher: Teacher, side: Side, tick: Int) {
  now = F64(lookout.sight(teacher, side, tick))
  soon = F64(lookout.coming_sight(teacher, side, tick))
  if soon <= now { return }
  facing(pen, teacher, side, () => {
    pen.begin_path()
    pen.rect(now, -eye_level, soon, bench_top)
    pen.clip()
    draw_warning(pen, soon, 0.0)
  })
}

// Draws from the teacher's eyes, with x growing the way that they face.
fn facing(pen: Pen, teacher: Teacher, side: Side, draw: fn()) {
  at(pen, F64(teacher.column), eye_level, () => {
    pen.scale(side.sign, 1)
    draw()
  })
}

// A beam spreads quickly to the whole height of the lane, since all of that is in view.
fn outline(length: F64) -> List<(F64, F64)> {
  floor = bench_top - eye_level
  flare = min(length, 90.0)
  [(0.0, 0.0), (flare, -24.0), (length, -24.0), (length, floor), (0.0, floor)]
}

// A badge beside a teacher's head, so that the warning doesn't rest on color alone.
pub fn draw_badges(pen: Pen, lookout: Lookout, tick: Int) {
  for teacher in lookout.teachers {
    (sign, color) = match teacher.gaze(tick) {
      :ahead if teacher.sides.is_empty() => ("z", "#fbf6e9")
      :ahead => continue
      :turning(_, _) => ("?", "#ffc83d")
      :glancing(_) => ("!", "#ff7a66")
    }

    oval(pen, color, F64(teacher.column), 30.0, 15.0, 15.0)
    ring(pen, ink, 2.0, F64(teacher.column), 30.0, 15.0)
    label(pen, ink, "bold 21px", sign, F64(teacher.column), 31.0)
  }
}
