// What the stage shows over the scene to help the player: the slit, the places and the runner.
import browser
import math { tau }
import ../rules/attempt { Attempt }
import ../rules/camera { Aim }
import ../rules/register
import ../rules/row { Gap }
import ../rules/sitting { Place }
import ./backdrop { scene_height }
import ./cast { Cast, scarlet }
import ./lane { eye_level }
import ./pen { Pen, Span, at, box, ink, label, line, oval, polygon, ring, shape }
import ./pupils { back_row_y }
import ./twin { draw_twin, head_of }

const paper = "#fffaf0"
const alarm = "#c0180f"

pub fn draw_guides(pen: Pen, cast: Cast, attempt: Attempt, span: Span) {
  claim before draw_extra_face(_, _, gap) {
    every place in cast.sitting.places { place.gap != gap }
  }

  for place in cast.sitting.places { draw_place(pen, attempt, place, span) }
  for gap in cast.sitting.spare_gaps() { draw_extra_face(pen, attempt, gap) }
  if not attempt.now.runner.is_up() {
    if not attempt.now.is_caught { draw_landing(pen, attempt) }
    draw_porthole(pen, cast, attempt)
  }

  draw_slit(pen, attempt.aim())
  draw_camera(pen, attempt.aim(), span)
}

fn draw_place(pen: Pen, attempt: Attempt, place: Place, span: Span) {
  x = F64(place.gap.center)
  if register.ruling(attempt.film, place.gap) is some(ruling) {
    (sign, color) = if ruling.is_present { ("✓", "#2c6b41") } else { ("✗", "#8f1d15") }
    draw_tag(pen, "{sign} {place.name}", color, paper, x, 112.0)
  } else if x < span.from {
    draw_tag(pen, "← {place.name}", paper, ink, span.from + 58.0, row_for(attempt, place))
  } else if x > span.to {
    draw_tag(pen, "{place.name} →", paper, ink, span.to - 58.0, row_for(attempt, place))
  } else {
    draw_tag(pen, place.name, paper, ink, x, 112.0)
    if not attempt.now.runner.is_in(place.gap) { draw_empty_place(pen, x) }
  }
}

fn draw_extra_face(pen: Pen, attempt: Attempt, gap: Gap) {
  // The tag promises a star, so it's only ever over a face that the register will count.
  claim before draw_tag(_, _, _, _, x) {
    x == F64(gap.center) and register.has_believable_face(attempt.film, gap)
  }

  claim draw_tag called == (register.ruling(attempt.film, gap)?.is_present == some(true))

  if not (register.ruling(attempt.film, gap)?.is_present else false) { return }
  draw_tag(pen, "★ Who?", "#ffd75e", ink, F64(gap.center), 112.0)
}

// A replay points out each teacher who can see the runner, from the edge if they're out of view.
pub fn draw_watchers(pen: Pen, attempt: Attempt, span: Span) {
  for i, teacher in attempt.watchers() {
    x = F64(teacher.column)
    ring(pen, paper, 9.0, x, eye_level - 4.0, 40.0)
    ring(pen, alarm, 5.0, x, eye_level - 4.0, 40.0)
    words = if x < span.from {
      "← Sees you"
    } else if x > span.to {
      "Sees you →"
    } else {
      "Sees you"
    }

    // The tag is under a teacher who's in view, and otherwise above the places' tags.
    y = if span.touches(x, 0.0) { 144.0 } else { 64.0 + 32.0 * F64(i) }
    draw_tag(
      pen,
      words,
      alarm,
      paper,
      min(max(x, span.from + 68.0), span.to - 68.0),
      y,
      width: 124.0,
    )
  }
}

// Each place that's out of view has its own height at the edge, so that no tag covers another.
fn row_for(attempt: Attempt, place: Place) -> F64 {
  352.0 + 34.0 * F64(attempt.sitting.places.find(place) else 0)
}

fn draw_tag(pen: Pen, words: Str, color: Str, text_color: Str, x: F64, y: F64, width: F64 = 100.0) {
  box(pen, ink, x - width / 2.0, y - 15.0, width, 30.0, radius: 15.0)
  box(pen, color, x - width / 2.0 + 2.0, y - 13.0, width - 4.0, 26.0, radius: 13.0)
  label(pen, text_color, "bold 18px", words, x, y + 1.0)
}

fn draw_empty_place(pen: Pen, x: F64) {
  at(pen, x, back_row_y, () => {
    oval(pen, "rgb(255 250 240 / 0.6)", 0.0, 0.0, 22.0, 22.0)
    pen.set_line_dash([5.0, 6.0])
    ring(pen, scarlet, 3.0, 0.0, 0.0, 22.0)
    line(pen, paper, 3.0, [
      (-23.0, 76.0), (-23.0, 34.0), (-12.0, 26.0), (12.0, 26.0), (23.0, 34.0), (23.0, 76.0),
    ])
  })
}

// An arrow in the gap where the runner would pop up, if the player let go now.
fn draw_landing(pen: Pen, attempt: Attempt) {
  gap = attempt.sitting.row.nearest_gap(attempt.now.runner.x)
  at(pen, F64(gap.center), 222.0, () => {
    shape(pen, paper, "M0-18L19 3H8V20H-8V3H-19Z")
    shape(pen, scarlet, "M0-13L12 0H5V17H-5V0H-12Z")
  })
}

// The rows hide a crouching child, so this cuts a window through them for the player.
fn draw_porthole(pen: Pen, cast: Cast, attempt: Attempt) {
  (x, head_y) = head_of(attempt.now.runner)
  y = head_y + 20.0
  is_seen = attempt.now.is_caught or attempt.is_watched()
  pen.save()
  pen.begin_path()
  pen.arc(x, y, 62, 0, tau)
  pen.clip()
  oval(pen, if is_seen { "#ff9d8a" } else { "rgb(222 232 200 / 0.94)" }, x, y, 64.0, 64.0)
  draw_twin(pen, cast.twin, attempt.now)
  pen.restore()
  ring(pen, if is_seen { alarm } else { paper }, 4.0, x, y, 62.0)
}

fn draw_slit(pen: Pen, aim: Aim) {
  at(pen, F64(aim.column) + 0.5, 0.0, () => {
    if aim.is_open {
      box(pen, "rgb(255 226 110 / 0.3)", -14.0, 0.0, 28.0, scene_height)
      box(pen, "rgb(255 226 110 / 0.55)", -6.0, 0.0, 12.0, scene_height)
      box(pen, "#fffef2", -2.0, 0.0, 4.0, scene_height)
    } else {
      pen.set_line_dash([10.0, 10.0])
      line(pen, ink, 5.0, [(0.0, 0.0), (0.0, scene_height)])
      line(pen, paper, 2.5, [(0.0, 0.0), (0.0, scene_height)])
    }
  })
}

// The camera rides along the top with its slit, and waits at the edge while that's out of view.
fn draw_camera(pen: Pen, aim: Aim, span: Span) {
  slit = F64(aim.column) + 0.5
  x = slit.clamp(span.from + 46.0, span.to - 46.0)
  at(pen, x, 24.0, () => {
    if not span.touches(slit, -40.0) {
      side = (slit - x).sign()
      polygon(pen, paper, [(side * 31.0, -10.0), (side * 43.0, 0.0), (side * 31.0, 10.0)])
    }

    box(pen, ink, -28.0, -19.0, 56.0, 38.0, radius: 6.0)
    box(pen, "#96562a", -26.0, -17.0, 52.0, 34.0, radius: 4.0)
    oval(pen, if aim.is_open { "#fff3b8" } else { ink }, 0.0, 0.0, 11.0, 11.0)
    ring(pen, "#e0b345", 3.5, 0.0, 0.0, 12.0)
    oval(pen, "#e0b345", 19.0, -10.0, 3.0, 3.0)
  })
}
