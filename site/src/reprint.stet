// The print that a replay's strip shows. Printing is too slow to do again at every drag of the
// slider, so each column is printed once, out of sight, and copied to the strip when it's exposed.
import browser
import ./art/cast { Cast }
import ./art/pen { Pen }
import ./art/printing { pixels_per_column, print_column }
import ./rules/film { Film }

// This many columns are printed ahead in each frame, so that a jump seldom has to wait for them.
const columns_ahead = 12

// `film` is the finished one. `waiting` has the columns that aren't on the sheet yet, with the next
// to be exposed last, and `is_shown` says which are on the strip.
pub type Reprint {
  film: Film,
  pub readonly sheet: HTMLCanvasElement,
  waiting: List<Int>,
  is_shown: List<Bool>,
}

pub fn Reprint.new(take film: Film, strip: HTMLCanvasElement) -> Reprint {
  sheet = document.create_element("canvas")
  sheet.width = strip.width
  sheet.height = strip.height
  strip.get_context("2d")?.clear_rect(0, 0, strip.width, strip.height)
  width = film.columns.size
  waiting =
    List.filled_by(width, column => column).sorted_by(column => -(film.at(column)?.tick else 0))
  Reprint { film, sheet, waiting, is_shown: List.filled(width, false) }
}

// Leaves the strip with just the columns that `so_far` has.
pub fn Reprint.show(edit self, strip: Pen, cast: Cast, so_far: Film) {
  @print_ahead(cast, so_far)
  var from = 0
  while from < @is_shown.size {
    is_exposed = so_far.at(from) is not none
    var to = from
    while to < @is_shown.size
        and @is_shown[to] != is_exposed
        and (so_far.at(to) is not none) == is_exposed {
      @is_shown[to] = is_exposed
      to += 1
    }

    (x, width, height) = (from * pixels_per_column, (to - from) * pixels_per_column, @sheet.height)
    if width > 0 and is_exposed {
      strip.draw_image(@sheet, x, 0, width, height, x, 0, width, height)
    }

    if width > 0 and not is_exposed { strip.clear_rect(x, 0, width, height) }
    from = max(to, from + 1)
  }
}

pub fn Reprint.print_ahead(edit self, cast: Cast, so_far: Film) {
  claim before print_column(_, _, column, instant) { (old @film).at(column) == instant }

  pen = @sheet.get_context("2d") else return
  var printed = 0
  while @waiting.last() is some(column) {
    if printed >= columns_ahead and so_far.at(column) is none { return }
    if @film.at(column) is some(instant) { print_column(pen, cast, column, instant) }
    _ = @waiting.pop()
    printed += 1
  }
}
