// The canvas that the print builds up on. Nothing on it is ever drawn twice.
import browser
import ./art/cast { Cast }
import ./art/print { print_column }
import ./rules/film { Instant }

var paper: HTMLCanvasElement? = none

pub fn load(canvas: HTMLCanvasElement) { @paper = canvas }

pub fn expose(cast: Cast, column: Int, instant: Instant) {
  pen = @paper?.get_context("2d") else return
  print_column(pen, cast, column, instant)
}
