import test_tabs { BoundingBox, BrowserTab, TestColor, css, wait }
import ./art/twin { head_of }
import ./player { begin, finish, hold, open_game, play, watch_back, winning_holds }
import ./rules/classes { Class }
import ./rules/film { Film }
import ./rules/pilot
import ./rules/recording { Hold }
import ./rules/units { Side }
import ./screen { register_lines, replay_names, replay_suspicion, widths }

with test_tabs

// Reads the print so far. Its height is 480, in the same units as its columns.
data Paper { tab: BrowserTab, canvas: Text, width: Int, box: BoundingBox }

fn Paper.new(tab: BrowserTab, width: Int, id: Str = "print") -> Paper {
  Paper { tab, canvas: css("#{id}"), width, box: tab.bounding_box(css("#{id}")) }
}

fn Paper.at(self, x: F64, y: F64) -> TestColor {
  @tab.color_at(@canvas, x * @box.width / F64(@width), y * @box.height / 480.0)
}

// The left half of a column.
fn Paper.column(self, column: Int, y: F64) -> TestColor { @at(F64(column) + 0.25, y) }

// Looks on both sides of each end of these stretches, and at a sample of the other columns.
fn Paper.has_only(self, stretches: [(Int, Int)]) -> Bool {
  ends = stretches.flat_map(((from, to)) => [from - 1, from, to - 1, to])
  (ends + List.filled_by(@width / 25, i => i * 25))
    .filter(column => 0 <= column < @width)
    .all(column => {
      is_printed = stretches.any(((from, to)) => from <= column < to)
      @column(column, 238.0).a == if is_printed { 255 } else { 0 }
    })
}

// The print of the infants is 1352 columns wide.
fn printed(tab: BrowserTab, column: Int, y: Int) -> TestColor {
  Paper(tab, 1352).at(F64(column), F64(y))
}

// Even in sepia, the runner's blazer is much redder than the hedge behind an empty gap.
fn is_scarlet(color: TestColor) -> Bool { color.r - color.g > 35 }

fn is_hedge(color: TestColor) -> Bool { 75 < color.g < 105 and color.r - color.g < 25 }

fn shows_runner(tab: BrowserTab, column: Int) -> Bool { is_scarlet(printed(tab, column + 10, 238)) }

test "the print fills in behind the slit, and shows one child in both places" {
  set_time_limit(120s)
  tab = open_game()
  tab.click("Take the photograph")
  wait(3.6s)

  // The slit sets off at 1.5 seconds, and covers 125 columns in each.
  expect printed(tab, 245, 100).a == 255 and printed(tab, 275, 100).a == 0

  // The slit is partway across a child, and the rest of that child hasn't been printed yet.
  expect printed(tab, 274, 220).a == 0
  expect shows_runner(tab, 208)
  hold(tab, "space", 2.9s)
  wait(4.5s)
  expect shows_runner(tab, 208) and shows_runner(tab, 1144)

  // The runner went by the spare gap, but not at the instant when it was exposed.
  expect printed(tab, 686, 238).a == 255 and not shows_runner(tab, 676)
}

test "leaving while the slit is on the face drags the child out across the print" {
  set_time_limit(120s)
  tab = open_game()
  tab.click("Take the photograph")
  wait(3.25s)
  hold(tab, "space", 1s)

  // A child who had kept still would end at column 232.
  expect shows_runner(tab, 188) and shows_runner(tab, 230)
  expect not shows_runner(tab, 160)
}

test "a camera that doubles back prints each pass in its own direction, and no column twice" {
  set_time_limit(120s)
  (holds, _) = winning_holds(:whole_school)
  tab = begin(:whole_school)
  strip = Paper(tab, 2496)

  // The second pass sets off leftward at tick 2120, and covers 0.7 columns in each.
  play(tab, holds, until: 2820)
  expect strip.has_only([(0, 728), (2005, 2496)])
  done = [0, 166, 727, 2005, 2038, 2495]
  early = done.map(column => strip.column(column, 238.0))

  // The third sets off rightward from column 728 at tick 3782, and covers 0.75.
  play(tab, holds, from: 2820, until: 4900)
  expect strip.has_only([(0, 1567), (1612, 2496)])
  expect done.map(column => strip.column(column, 238.0)) == early

  // There's a blazer in each triplet's place, and one in the spare gap at 1404.
  gaps = [156, 468, 780, 1092, 1404, 1716, 2028, 2340]
  expect gaps.filter(center => is_scarlet(strip.column(center + 10, 238.0)))
    == [156, 1092, 1404, 2028]
}

test "the dog, who trots along with the slit, is printed four times as long" {
  set_time_limit(120s)
  tab = begin(:infants)
  play(tab, [], until: 2200)
  strip = Paper(tab, 1352)

  // At this height its white body is 44 columns long, and the slit overtakes it at column 1014.
  expect [922, 930, 1014, 1098, 1106].filter(column => strip.column(column, 455.0).r > 190)
    == [930, 1014, 1098]
}

// In Form IV the runner's skin is brighter than their hair and warmer than the school behind them.
fn is_skin(color: TestColor) -> Bool { color.g > 185 and color.r - color.b >= 59 }

// The columns of a place that have some of the runner's face. This goes along a line just above the
// ears and another below the eyes, and the film only says how far the head has sunk in each column.
// Where it's behind the row in front, the lines are those of a runner who is halfway up.
fn Paper.face_columns(self, film: Film, center: Int) -> List<Int> {
  List.filled_by(104, i => center - 52 + i).filter(column => {
    head = head_of((film.at(column) else panic("the place has been exposed")).runner).1
    y = if head < 250.0 { head } else { 184.0 }
    [(0.25, -2.25), (0.75, -2.25), (0.25, 14.0)].any(
      ((right, down)) => is_skin(@at(F64(column) + right, y + down))
    )
  })
}

// How many columns there are from the first of those to the last.
fn Paper.face_width(self, film: Film, center: Int) -> Int {
  [first, .., last] = @face_columns(film, center) else return 0
  last + 1 - first
}

fn fidget(side: Side, from: Int, ticks: Int) -> Hold { Hold { side, from, to: from + ticks } }

// Wen is taken on a rightward pass and Wei on a leftward one, and each fidgets as the slit goes by.
test "at the limits of belief, a face is printed as wide as the register says, on either pass" {
  set_time_limit(120s)
  (width, percent, stamp, reason, wen, wei) = each(
    (31, 77, "Absent", "that thin", fidget(:right, 490, 30), fidget(:left, 2280, 30)),
    (32, 80, "Present", "believable", fidget(:right, 470, 40), fidget(:left, 2300, 20)),
    (40, 100, "Present", "believable", fidget(:right, 300, 10), fidget(:left, 2100, 10)),
    (50, 125, "Present", "believable", fidget(:right, 540, 40), fidget(:left, 2320, 50)),
    (51, 127, "Absent", "that wide", fidget(:right, 530, 50), fidget(:left, 2340, 40)),
  )
  holds = [wen, Hold { side: :right, from: 950, to: 1880 }, wei]
  film = pilot.fly(Class.form_four.sitting(), holds).film
  tab = begin(:form_four)
  play(tab, holds, until: 2450)
  strip = Paper(tab, 1872)

  // The fringe overlaps the left edge of the face by a third of a column, and can hide that column.
  for center in [156, 1716] { expect width - 1 <= strip.face_width(film, center) <= width }

  finish(tab)
  expect widths(tab) == ["{percent}% of true width", "{percent}% of true width"]
  expect register_lines(tab) == ["Wen {stamp}", "Wei {stamp}", "Win Absent"]
  expect tab.texts(css(".remark"))[..2].all(remark => remark.contains(reason))
}

test "a face drops out of the print where the register stops counting it" {
  set_time_limit(120s)
  holds = [fidget(:right, 520, 150)]
  film = pilot.fly(Class.form_four.sitting(), holds).film
  tab = begin(:form_four)
  play(tab, holds, until: 700)

  // The runner keeps pace with the slit, ducks while it's still on their face, and stays down.
  printed_width = Paper(tab, 1872).face_width(film, 156)
  finish(tab)
  expect widths(tab) == ["90% of true width"] and printed_width == 36
  expect tab.texts(css(".remark"))[0] == "That's only one side of a face."
}

test "a creased face is printed as wide as the register says, and a break shows the hedge" {
  set_time_limit(120s)
  (ticks, width, columns_of_hedge) = each((54, 48, 0), (56, 22, 7))
  holds = [fidget(:left, 472, ticks)]
  film = pilot.fly(Class.form_four.sitting(), holds).film
  tab = begin(:form_four)
  play(tab, [], until: 470)
  tab.set_frame_rate(100)
  play(tab, holds, from: 470, until: 530, frame: 2)
  tab.set_frame_rate(20)
  play(tab, [], from: 530, until: 700)

  // An empty stretch is the color of the hedge at every height where a dipped face would be.
  strip = Paper(tab, 1872)
  [first, .., last] = strip.face_columns(film, 156) else panic("there's a face")
  empty = List
    .filled_by(last - first, i => first + i)
    .filter(column => [218.0, 226.0, 234.0].all(y => is_hedge(strip.column(column, y))))
  expect empty.size == columns_of_hedge
  widest = if empty is [from, .., to] { max(from - first, last - to) } else { last + 1 - first }
  expect width - 1 <= widest <= width

  finish(tab)
  expect widths(tab) == ["{width * 100 / 40}% of true width"]
}

test "the next attempt starts on a blank print" {
  set_time_limit(120s)
  tab = open_game()
  tab.click("Take the photograph")
  tab.click("Skip to the print")
  wait(1s)
  expect printed(tab, 245, 100).a == 255
  finish(tab)
  tab.click("Take it again")
  wait(0.2s)
  expect printed(tab, 245, 100).a == 0
}

test "a replay's strip has just the columns exposed so far, whichever way it got there" {
  set_time_limit(120s)
  tab = watch_back(:form_four, [
    Hold { side: :right, from: 920, to: 1880 },
    Hold { side: :left, from: 3500, to: 4000 },
  ])
  strip = Paper(tab, 1872, id: "reprint")

  // The slit sets off at 1.5 seconds, and covers 125 columns in each.
  wait(2s)
  tab.click("Pause")
  wait(0.1s)
  expect strip.has_only([(0, 63)]) and replay_names(tab) == ["Wen", "Wei", "Win"]

  // The second pass sets off leftward at tick 2081, and covers 0.6 columns in each.
  jumps: List<(Text, List<(Int, Int)>, List<Text>, Bool)> = [
    ("20.3", [(0, 1872)], ["✓ Wen", "✓ Wei", "✗ Win"], true),
    ("12", [(0, 676), (1680, 1872)], ["✓ Wen", "✓ Wei", "Win"], false),
    ("0", [], ["Wen", "Wei", "Win"], false),
    ("20.3", [(0, 1872)], ["✓ Wen", "✓ Wei", "✗ Win"], true),
  ]
  for (time, stretches, marks, is_suspected) in jumps {
    tab.type("Time", time)
    wait(0.1s)
    expect strip.has_only(stretches) and replay_names(tab) == marks
    expect (replay_suspicion(tab) != "0") == is_suspected
  }

  expect [156, 468, 884, 1196, 1508, 1716].filter(
    center => is_scarlet(strip.column(center + 10, 238.0))
  ) == [156, 1716]
}
