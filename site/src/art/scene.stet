// The scene at one instant. The stage and the print are both drawn by this, so they can't disagree.
import ../rules/film { Instant }
import ./backdrop { draw_school }
import ./cast { Cast }
import ./dog { draw_dog }
import ./lane { draw_lane }
import ./pen { Pen, Span }
import ./pupils { draw_rows }
import ./twin { draw_twin, head_of }

pub fn draw_scene(pen: Pen, cast: Cast, now: Instant, span: Span) {
  draw_school(pen, F64(cast.sitting.row.width), span)
  draw_lane(pen, cast, now, span)
  if span.touches(head_of(now.runner).0, 60.0) { draw_twin(pen, cast.twin, now) }
  draw_rows(pen, cast, now, span)
  draw_dog(pen, cast.sitting.camera, now.tick, span)
}
