// The canvas that the print builds up on. A browser can wipe a canvas at any time, and then what
// was lost is printed again from the film.
import browser
import ./art/cast { Cast }
import ./art/mount { mounted }
import ./art/printing { print_column }
import ./rules/film { Film, Instant }
import ./rules/print { Print }

var paper: HTMLCanvasElement? = none

pub fn load(canvas: HTMLCanvasElement) { @paper = canvas }

pub fn expose(cast: Cast, column: Int, instant: Instant) {
  pen = @paper?.get_context("2d") else return
  print_column(pen, cast, column, instant)
}

// Gives none if the browser can't make the picture, as when it's short of memory.
pub fn develop(print: Print, cast: Cast, film: Film) -> File? {
  var sheet = try @paper

  // The page isn't always told of a wipe, and the old canvas may still be out of use.
  if has_blank_column(sheet) {
    fresh = document.create_element("canvas")
    fresh.width = sheet.width
    fresh.height = sheet.height
    print_film(fresh, cast, film)
    sheet = fresh
  }

  blob = try await mounted(sheet, print).blob("image/jpeg")
  File([blob], "both-twins-present-{print.number}.jpg", type: "image/jpeg")
}

pub fn print_film(canvas: HTMLCanvasElement, cast: Cast, film: Film) {
  claim before print_column(_, _, column, instant) { film.at(column) == instant }

  pen = canvas.get_context("2d") else return
  for column, exposed in film.columns {
    if exposed is some(instant) { print_column(pen, cast, column, instant) }
  }
}

// A pixel is four bytes, and the last is its opacity.
fn has_blank_column(canvas: HTMLCanvasElement) -> Bool {
  pen = canvas.get_context("2d") else return true
  pen.get_image_data(0, 0, canvas.width, 1).data.list().chunks(4).any(pixel => pixel[3] == 0)
}
