// The scene at one instant. The stage and the print are drawn from the same two layers, so they
// can't disagree.
import ../rules/attempt { Attempt }
import ../rules/film { Instant }
import ./backdrop { draw_school }
import ./beams { draw_badges, draw_beams }
import ./cast { Cast }
import ./dog { draw_dog }
import ./guides { draw_guides }
import ./lane { draw_lane }
import ./pen { Pen, Span }
import ./pupils { draw_rows }
import ./twin { draw_twin, head_of }

// What the camera sees.
pub fn draw_scene(pen: Pen, cast: Cast, now: Instant, span: Span) {
  draw_school(pen, F64(cast.sitting.row.width), span)
  draw_people(pen, cast, now, span)
}

// What the player sees. The beams go behind the rows, since that's where the teachers look.
pub fn draw_stage(pen: Pen, cast: Cast, attempt: Attempt, span: Span) {
  draw_school(pen, F64(cast.sitting.row.width), span)
  draw_beams(pen, cast.sitting.lookout, attempt.now.tick)
  draw_people(pen, cast, attempt.now, span)
  draw_badges(pen, cast.sitting.lookout, attempt.now.tick)
  draw_guides(pen, cast, attempt, span)
}

fn draw_people(pen: Pen, cast: Cast, now: Instant, span: Span) {
  draw_lane(pen, cast, now, span)
  if span.touches(head_of(now.runner).0, 60.0) { draw_twin(pen, cast.twin, now) }
  draw_rows(pen, cast, now, span)
  draw_dog(pen, cast.sitting.camera, now.tick, span)
}
