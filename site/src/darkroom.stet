// The canvas that the print builds up on. Nothing on it is ever drawn twice.
import browser
import ./art/cast { Cast }
import ./art/mount { mounted }
import ./art/printing { print_column }
import ./rules/film { Instant }
import ./rules/print { Print }

var paper: HTMLCanvasElement? = none

pub fn load(canvas: HTMLCanvasElement) { @paper = canvas }

pub fn expose(cast: Cast, column: Int, instant: Instant) {
  pen = @paper?.get_context("2d") else return
  print_column(pen, cast, column, instant)
}

// Gives none if the browser can't make the picture, as when it's short of memory.
pub fn develop(print: Print) -> File? {
  blob = try await mounted(try @paper, print).blob("image/jpeg")
  File([blob], "both-twins-present-{print.number}.jpg", type: "image/jpeg")
}
