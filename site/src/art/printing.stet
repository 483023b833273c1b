// Printing the film, a column at a time.
import browser
import ../rules/film { Instant }
import ./backdrop { scene_height }
import ./cast { Cast }
import ./pen { Pen, Span }
import ./scene { draw_scene }

// It's a whole number, so that no pixel belongs to two columns.
pub const pixels_per_column = 2

// Draws the scene as it was at one instant, through a slit that's one column wide.
pub fn print_column(pen: Pen, cast: Cast, column: Int, instant: Instant) {
  pen.save()
  pen.scale(pixels_per_column, pixels_per_column)
  pen.begin_path()
  pen.rect(column, 0, 1, scene_height)
  pen.clip()
  draw_scene(pen, cast, instant, Span { from: F64(column), to: F64(column + 1) })
  tone(pen, column, instant.tick)
  pen.restore()
}

// Turns the column sepia, but for a hint of color, as if it had been tinted by hand.
fn tone(pen: Pen, column: Int, tick: Int) {
  pen.global_composite_operation = :color
  pen.fill_style = "rgb(138 114 78 / 0.84)"
  pen.fill_rect(column, 0, 1, scene_height)

  // Clockwork never runs quite evenly, and that leaves faint bands on a real print too.
  unevenness = 0.03 + 0.015 * (F64(tick) / 9.0).sin() + 0.012 * (F64(tick) / 37.0).sin()
  shading = pen.create_linear_gradient(0, 0, 0, scene_height)
  for (height, depth) in [(0.0, 0.22), (0.2, 0.0), (0.85, 0.0), (1.0, 0.2)] {
    shading.add_color_stop(height, "rgb(60 35 10 / {depth + unevenness})")
  }

  pen.global_composite_operation = :multiply
  pen.fill_style = shading
  pen.fill_rect(column, 0, 1, scene_height)
}
