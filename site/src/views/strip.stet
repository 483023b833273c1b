// The print so far. What's still blank shows the camera's route, so it's a map of the class too.
// A finished print takes this view's place, so each attempt gets a new canvas.
import browser
import ../art/backdrop { scene_height }
import ../art/printing { pixels_per_column }
import ../darkroom
import ../game
import ../projector
import ../reprint { Reprint }
import ../rules/attempt { Attempt }
import ../rules/register
import ../rules/units { grains_per_column }

pub view Strip() {
  <Filmstrip attempt={game.attempt} id="print" on.mount={load_paper(element)}/>
}

// The stage may only have room for one place, so a replay's names have their marks here too.
pub view ReplayStrip() {
  var is_wiped = false

  fn keep_printing(canvas: HTMLCanvasElement) {
    pen = canvas.get_context("2d") else return
    film = projector.replay.at_end().film
    canvas.on_contextrestored(_ => @is_wiped = true)
    loop {
      var reprint = Reprint(film, canvas)
      reprint.sheet.on_contextrestored(_ => @is_wiped = true)
      @is_wiped = false
      while not @is_wiped {
        reprint.show(pen, projector.cast, projector.replay.attempt.film)
        _ = await Window.next_frame()
      }
    }
  }

  <Filmstrip
    attempt={projector.replay.attempt}
    has_marks={true}
    id="reprint"
    on.mount={await keep_printing(element)}
  />
}

// The caller prints on the canvas, which it's given in `on.mount`.
view Filmstrip(attempt: Attempt, has_marks: Bool = false, ...canvas) {
  live sitting = attempt.sitting
  live width = @sitting.row.width
  live passes = @sitting.camera.legs.filter(leg => leg.is_open)
  live aim = attempt.aim()
  live is_blank = attempt.film.is_blank()

  fn percent(column: Int) -> F64 { F64(column) * 100.0 / F64(@width) }

  <figure class="strip">
    <div class="film">
      for i, leg in @passes key i {
        <div
          class="pass"
          style.left="{percent(min(leg.from, leg.to))}%"
          style.width="{percent((leg.to - leg.from).abs())}%"
        >
          <span class="arrow">
            if leg.side() == :left { "←" } else { "→" }
          </span>
          if @passes.size > 1 {
            <span>"Pass {i + 1}"</span>
          } else if @is_blank {
            <span>"Your print appears here"</span>
          }
        </div>
      }
      <canvas
        width={@width * pixels_per_column}
        height={scene_height.to_int_clamped() * pixels_per_column}
        role="img"
        aria-label="The print so far"
        ...
      ></canvas>
      <div class="slit" class.capped={not @aim.is_open} style.left="{percent(@aim.column)}%"></div>
      <div class="runner" style.left="{percent(attempt.now.runner.x / grains_per_column)}%"></div>
    </div>
    <figcaption>
      for place in @sitting.places key place.name {
        <span style.left="{percent(place.gap.center)}%">
          if has_marks and register.ruling(attempt.film, place.gap) is some(ruling) {
            if ruling.is_present { "✓ " } else { "✗ " }
          }
          {place.name}
        </span>
      }
    </figcaption>
  </figure>
}

fn load_paper(canvas: HTMLCanvasElement) {
  darkroom.load(canvas)
  canvas.on_contextrestored(_ => darkroom.print_film(canvas, game.cast, game.attempt.film))
}
