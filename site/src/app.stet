import browser
import ./art/cast { Cast }
import ./art/pen { Span }
import ./art/scene { draw_scene }
import ./rules/attempt { Attempt }

fn draw(canvas: HTMLCanvasElement) {
  pen = canvas.get_context("2d") else return
  cast = Cast(:form_two)
  draw_scene(pen, cast, Attempt(cast.sitting).now, Span { from: 0.0, to: 1280.0 })
}

view Page() {
  <main>
    <h1>"Both Twins Present"</h1>
    <canvas
      width="1280"
      height="480"
      role="img"
      aria-label="The class"
      on.mount={draw(element)}
    ></canvas>
  </main>
}
