// The scene at one instant. The stage and the print are both drawn by this, so they can't disagree.
import ../rules/film { Instant }
import ./backdrop { draw_school }
import ./cast { Cast }
import ./pen { Pen, Span }
import ./pupils { draw_rows }

pub fn draw_scene(pen: Pen, cast: Cast, now: Instant, span: Span) {
  draw_school(pen, F64(cast.sitting.row.width), span)
  draw_rows(pen, cast, now, span)
}
