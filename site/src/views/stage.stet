// The live view of the class, which scrolls to follow the runner.
import browser
import ../art/backdrop { scene_height }
import ../art/guides { draw_watchers }
import ../art/pen { Pen, Span }
import ../art/scene { draw_stage }
import ../art/twin { head_of }
import ../game
import ../pointer
import ../projector
import ../rules/attempt { Attempt }
import ../rules/coach

// More pixels than this for each of the page's cost time, and don't look any better.
const highest_pixel_ratio = 2.0

// How many times the browser has wiped a stage.
var wipes = 0

// `drawn` is the tick, the leftmost column and the count of wipes when the canvas was last drawn.
type Viewport { left: F64? = none, last_frame: F64 = 0.0, drawn: (Int, F64, Int)? = none }

pub view Stage() {
  <div id="stage" class="stage" class.paused={game.phase == :paused} tabindex="-1">
    <canvas
      key={game.class}
      role="img"
      aria-label="{game.class.title}, lined up for the photograph"
      on.mount={await keep_drawing(element)}
      on.pointerdown={pointer.down(event, :picture)}
      on.pointermove={pointer.follow()}
      // A press can move the page, and a touch would go on to click whatever came under the finger.
      on.touchstart.prevent={}
      on.contextmenu={if game.phase == :playing { event.prevent_default() }}
    ></canvas>
  </div>
}

pub view ReplayStage() {
  <div class="stage replayed">
    <canvas
      role="img"
      aria-label="{projector.cast.class.title}, as the photograph is taken"
      on.mount={await keep_drawing(element, is_replay: true)}
    ></canvas>
  </div>
}

// Draws the game's attempt, or else the replay's, where the teachers who see are pointed out too.
fn keep_drawing(canvas: HTMLCanvasElement, is_replay: Bool = false) {
  canvas.on_contextrestored(_ => @wipes += 1)
  pen = canvas.get_context("2d", alpha: false) else return
  var viewport = Viewport {}
  loop {
    now = await Window.next_frame()
    attempt = if is_replay { projector.replay.attempt } else { game.attempt }
    span = viewport.next_frame(canvas, pen, now, attempt, @wipes) else continue
    draw_stage(pen, if is_replay { projector.cast } else { game.cast }, attempt, span)
    if is_replay { draw_watchers(pen, attempt, span) }
  }
}

// Follows the runner. If there's anything new to draw, it sets the pen and gives the columns in
// view.
fn Viewport.next_frame(
  edit self,
  canvas: HTMLCanvasElement,
  pen: Pen,
  now: F64,
  attempt: Attempt,
  wipes: Int,
) -> Span? {
  if fit_to_screen(canvas) { @drawn = none }
  if canvas.height == 0 { return none }
  scale = F64(canvas.height) / scene_height
  columns = F64(canvas.width) / scale
  from = follow(@left, best_view(attempt, columns), (now - @last_frame) / 1000.0)
  @left = from
  @last_frame = now
  if @drawn == (attempt.now.tick, from, wipes) { return none }
  @drawn = (attempt.now.tick, from, wipes)
  pen.set_transform(scale, 0, 0, scale, -from * scale, 0)
  Span { from, to: from + columns }
}

// Returns true if the canvas had to change size, which wipes it.
fn fit_to_screen(canvas: HTMLCanvasElement) -> Bool {
  ratio = min(window.device_pixel_ratio, highest_pixel_ratio)
  width = (F64(canvas.client_width) * ratio).to_int_clamped()
  height = (F64(canvas.client_height) * ratio).to_int_clamped()
  if canvas.width == width and canvas.height == height { return false }
  canvas.width = width
  canvas.height = height
  true
}

// The leftmost column to show, when there's room for this many. It leaves more room ahead.
fn best_view(attempt: Attempt, columns: F64) -> F64 {
  spare = F64(attempt.sitting.row.width) - columns
  if spare <= 0.0 { return spare / 2.0 }
  behind = 0.5 - 0.14 * F64(coach.way_to_run(attempt).sign)
  (head_of(attempt.now.runner).0 - columns * behind).clamp(0.0, spare)
}

// Eases toward the target, and lands on it exactly so that a still scene isn't drawn again.
fn follow(position: F64?, target: F64, seconds: F64) -> F64 {
  lag = ((position else target) - target) * (-seconds * 7.0).exp()
  if lag.abs() < 0.2 { target } else { target + lag }
}
