import test_tabs { BrowserTab, TestColor }
import ../jpeg { Picture }
import ../player { begin, finish, play, winning_holds }
import ../rules/classes { Class }
import ../rules/film { Film }
import ../rules/pilot
import ../rules/recording { Hold }
import ../rules/sitting { Sitting }
import ../screen { headline, register_lines, selected, widths }

with test_tabs

fn save(tab: BrowserTab) -> Picture {
  tab.click("Save")
  Picture((tab.downloads().last() else panic("there's a download")).body)
}

// The mount has a margin of 36, and there are two pixels to a column.
fn Picture.scene(self, column: Int, y: Int) -> TestColor { @color(2 * (36 + column), 2 * (36 + y)) }

// The roof is dark all along the top, and the lawn along the bottom. Each is read four columns at a
// time, and one blank column among them would let the pale card through and add 20 or more.
fn Picture.is_printed_throughout(self, width: Int) -> Bool {
  List.filled_by(width / 4, i => 4 * i).all(column => {
    70 <= @scene(column, 0).g <= 85 and 100 <= @scene(column, 476).g <= 125
  })
}

// The middles of the gaps that have a scarlet blazer on both sides of the tie.
fn Picture.poses(self, class: Class) -> List<Int> {
  class.sitting().row.gaps.map(gap => gap.center).filter(center => {
    [@scene(center - 12, 238), @scene(center + 10, 238)].all(color => color.r - color.g > 35)
  })
}

// A blazer is 48 columns wide.
fn has_blazer(film: Film, column: Int) -> Bool {
  runner = film.at(column)?.runner else return false
  runner.is_up() and (column - runner.x / 100).abs() < 24
}

type Ink = blank | brown | red

// What the name under each place is written in.
fn Picture.inks(self, class: Class) -> List<Ink> {
  class.sitting().places.map(place => {
    blocks = List.filled_by(10, i => @scene(place.gap.center - 20 + 4 * i, 512))
    if blocks.all(color => color.g > 200) { return :blank }
    if blocks.any(color => color.r - color.g > 30) { :red } else { :brown }
  })
}

test "in every class, the saved picture is whole, and has the runner just where they posed" {
  set_time_limit(120s)
  class = each(Class.all)
  Sitting { row, places, .. } = class.sitting()
  (holds, extra) = winning_holds(class)
  tab = begin(class)
  play(tab, holds, until: holds[holds.size - 1].to + 10)
  finish(tab)
  expect register_lines(tab) == places.map(place => "{place.name} Present")
  expect widths(tab) == List<Text>.filled(places.size, "100% of true width")
  expect selected(tab) == ["{class.title} ★★★"]

  picture = save(tab)
  expect (picture.width, picture.height) == (2 * (row.width + 72), 1240)
  expect picture.is_printed_throughout(row.width)
  poses = picture.poses(class)
  expect poses.has(extra) and places.all(place => poses.has(place.gap.center))

  // The pilot can also be printed while sheltering in a gap, and then the film has that too.
  film = pilot.fly(class.sitting(), holds).film
  expect poses == row.gaps.map(gap => gap.center).filter(center => {
    [center - 12, center + 10].all(column => has_blazer(film, column))
  })

  expect picture.inks(class) == places.map(_ => Ink.brown)
}

test "a triplet who was missed is named in red, and each attempt's picture is its own" {
  set_time_limit(120s)
  tab = begin(:form_four)
  play(tab, [Hold { side: :right, from: 950, to: 1880 }], until: 1890)
  finish(tab)
  first = save(tab)
  expect first.poses(:form_four) == [156, 1716] and first.inks(:form_four) == [:brown, :brown, :red]

  tab.click("Take it again")
  finish(tab)
  second = save(tab)
  expect second.poses(:form_four) == [156] and second.inks(:form_four) == [:brown, :red, :red]
  expect second.is_printed_throughout(1872)
}

test "a runner who is caught is in no later place, and the picture is still finished" {
  set_time_limit(120s)
  tab = begin(:form_one)
  play(tab, [Hold { side: :right, from: 590, to: 1010 }], until: 1020)
  finish(tab)
  expect headline(tab) == "Caught behind the benches"
  picture = save(tab)
  expect picture.is_printed_throughout(1768) and picture.poses(:form_one) == [156]
}
