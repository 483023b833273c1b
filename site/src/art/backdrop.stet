// The school, the lawn and the benches, none of which move.
import browser
import ./pen { Pen, Span, at, box, line, oval, polygon, ring }

pub const scene_height = 480.0

// The back row stands on a bench at this height.
pub const bench_top = 312.0

const lawn_top = 326.0
const bay_width = 182.0

pub fn draw_school(pen: Pen, width: F64, span: Span) {
  band(pen, span, "#d9cfb8", 0.0, lawn_top)
  band(pen, span, "#59626e", 0.0, 16.0)
  band(pen, span, "#ece4d0", 16.0, 24.0)
  band(pen, span, "#bfb398", 24.0, 28.0)
  for course in 2..13 {
    band(pen, span, "#cfc4ab", F64(course) * 25.0, F64(course) * 25.0 + 1.5)
  }

  // Each band runs on under the next, or the last frame would show through where they meet.
  band(pen, span, "#4c6644", 214.0, lawn_top + 8.0)
  band(pen, span, "#6f8f55", lawn_top, scene_height)
  band(pen, span, "#83a362", 440.0, scene_height)

  // The bays are counted out from the clock, which is in the middle of the picture.
  for bay in -8..=8 {
    x = width / 2.0 + F64(bay) * bay_width
    if span.touches(x, bay_width * 0.7) { at(pen, x, 0.0, () => draw_bay(pen, bay)) }
  }
}

pub fn draw_bench(pen: Pen, span: Span) {
  band(pen, span, "#a07445", bench_top, bench_top + 7.0)
  band(pen, span, "#6e4c2b", bench_top + 7.0, bench_top + 14.0)
  band(pen, span, "#3f4f37", bench_top + 14.0, 372.0)
  band(pen, span, "#8a6239", 372.0, 382.0)
}

fn band(pen: Pen, span: Span, color: Str, top: F64, bottom: F64) {
  pen.fill_style = color
  pen.fill_rect(span.from - 1.0, top, span.to - span.from + 2.0, bottom - top)
}

fn draw_bay(pen: Pen, bay: Int) {
  if bay == 0 { draw_clock(pen) } else { draw_window(pen) }
  box(pen, "#e4dbc6", bay_width / 2.0 - 10.0, 28.0, 20.0, 186.0)
  if bay.floor_mod(3) == 1 { draw_ivy(pen, bay) }
  for bush in -2..=2 {
    oval(pen, "#4c6644", F64(bush) * bay_width / 5.0, 216.0, 24.0, 12.0)
  }

  for tuft in -1..=1 {
    (x, y) = (F64(tuft) * 61.0, 466.0 + F64((bay + tuft).floor_mod(3)) * 4.0)
    line(pen, "#66874c", 1.5, [
      (x - 4.0, y - 6.0),
      (x, y),
      (x + 1.0, y - 8.0),
      (x + 2.0, y),
      (x + 6.0, y - 5.0),
    ])
  }
}

fn draw_window(pen: Pen) {
  box(pen, "#efe8d6", -34.0, 44.0, 68.0, 126.0, radius: 3.0)
  box(pen, "#a3b3b8", -28.0, 50.0, 56.0, 114.0)
  polygon(pen, "#b9c7ca", [(-28.0, 120.0), (28.0, 62.0), (28.0, 88.0), (-28.0, 146.0)])
  for x in [-10.5, 8.5] { box(pen, "#efe8d6", x, 50.0, 2.0, 114.0) }
  for y in [78.0, 106.0, 135.0] { box(pen, "#efe8d6", -28.0, y, 56.0, 2.0) }
  box(pen, "#bfb398", -39.0, 168.0, 78.0, 6.0)
}

fn draw_clock(pen: Pen) {
  box(pen, "#ece4d0", -50.0, 112.0, 100.0, 110.0, radius: 40.0)
  box(pen, "#7d8f86", -40.0, 122.0, 80.0, 100.0, radius: 34.0)
  oval(pen, "#f7f2e4", 0.0, 66.0, 27.0, 27.0)
  ring(pen, "#a59878", 4.0, 0.0, 66.0, 27.0)
  line(pen, "#6b6252", 2.5, [(-11.0, 57.0), (0.0, 66.0), (16.0, 54.0)])
}

fn draw_ivy(pen: Pen, bay: Int) {
  for leaf in 0..44 {
    sway = (F64(leaf * leaf + bay) * 2.4).sin() * (36.0 - F64(leaf) * 0.6)
    color = if leaf % 2 == 0 { "#9aac80" } else { "#859b6f" }
    oval(pen, color, bay_width / 2.0 + sway, 210.0 - F64(leaf) * 3.8, 8.0, 7.0)
  }
}
