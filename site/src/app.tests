import test_tabs { BrowserTab, TestColor, becomes_true, css, wait }
import ./player { begin, choose_class, finish, hold, open_game, play }
import ./rules/classes { Class }
import ./rules/pilot
import ./rules/recording { Hold }
import ./rules/register { Mark }
import ./rules/row { Gap }
import ./screen { cue, earned, picture }

with test_tabs

test "holding Space runs to the twin's place, and letting go pops up there" {
  set_time_limit(120s)
  tab = open_game()
  tab.click("Take the photograph")
  expect cue(tab) == "You're Alfie. Keep still until the light has passed."
  wait(3.6s)
  expect cue(tab) == "Now! Hold to run to Archie's place."
  tab.key_down("space")
  wait(2.9s)
  expect cue(tab) == "Let go at Archie's place."
  tab.key_up("space")
  wait(0.6s)
  expect cue(tab) == "You're Archie. Keep still until the light has passed."
}

// The column at which something is on the strip of the whole school, from a style like "left: 5%;".
fn column_of(tab: BrowserTab, target: Str) -> F64 {
  style = tab.attribute(target, "style") else panic("it has a place")
  (style.replace("left: ", "").replace("%;", "").to_float() else panic("it's a percentage")) * 24.96
}

fn has_reached(tab: BrowserTab, name: Str) -> Bool {
  (column_of(tab, css(".runner")) - column_of(tab, css("figcaption span", text: name))).abs() < 52.0
}

test "a player who acts on the cue's words a quarter of a second later gets a full register" {
  set_time_limit(300s)
  tab = begin(:whole_school)

  // There's an entry for each frame, and a quarter of a second is five of them.
  var means_to_hold = List.filled(6, false)
  for frame in 0..420 {
    words = cue(tab)
    is_holding = means_to_hold[frame + 5]
    means_to_hold.push(
      if words.strip_prefix("Let go at ") is some(place) {
        is_holding and not has_reached(tab, place.cut('\'').0)
      } else {
        words.starts_with("Now!")
      }
    )

    if means_to_hold[frame + 1] and not means_to_hold[frame] { tab.key_down("space") }
    if means_to_hold[frame] and not means_to_hold[frame + 1] { tab.key_up("space") }
    wait(50ms)
  }

  finish(tab)
  expect earned(tab).has("Full register")
}

test "a finger on the picture runs, and an interrupted touch lets go" {
  set_time_limit(120s)
  tab = open_game()
  tab.tap(picture)
  wait(3.6s)
  tab.finger_down(picture, 300.0, 100.0)
  wait(1s)
  expect cue(tab) == "Let go at Archie's place."
  tab.cancel_touch()
  wait(1s)
  expect cue(tab) == "Now! Hold to run to Archie's place."
}

test "a run button lets go even if the pointer has slid off it" {
  tab = open_game()
  tab.click("Take the photograph")
  tab.point_at("Hold to run left", 10.0, 10.0)
  tab.pointer_down()
  wait(1s)
  expect cue(tab) == "Let go at Alfie's place."
  tab.point_at("Hold to run left", 300.0, -200.0)
  tab.pointer_up()
  wait(1.2s)
  expect cue(tab) == "You're Alfie. Keep still until the light has passed."
}

test "with two keys down the latest wins, and the other takes over when it's let go" {
  tab = open_game()
  tab.click("Take the photograph")
  tab.key_down("right")
  tab.key_down("a")
  expect tab.attribute(css(".run.held"), "aria-label") == "Hold to run left"
  tab.key_up("a")
  expect tab.attribute(css(".run.held"), "aria-label") == "Hold to run right"
  tab.key_up("right")
  expect tab.count(css(".run.held")) == 0
}

// The page has all that it can have here: a print in the album, and a notice that another didn't
// fit.
test "each key for running works wherever Tab can take the focus" {
  set_time_limit(120s)
  tab = open_game()
  tab.click("Take the photograph")
  for is_full in [false, true] {
    tab.set_storage_full(is_full)
    finish(tab)
    expect becomes_true(5s, () => tab.is_visible("Open Infants, print no. 1"))
    tab.click("Take it again")
  }

  expect tab.has_text(css("body"), "This browser has no room")
  tab.focus("Sound")

  var stops = List<Text>()
  for stop in 0..7 {
    if stop > 0 { tab.press("tab") }
    stops.push(tab.name_of(css(":focus")))
    for (key, side) in [
      ("left", "left"), ("a", "left"), ("right", "right"), ("d", "right"), ("space", "right"),
    ] {
      tab.key_down(key)
      expect tab.count(css(".run.held[aria-label$={side}]")) == 1
      tab.key_up(key)
      expect tab.count(css(".run.held")) == 0
    }
  }

  // The panel under the tabs has its tab's name.
  expect stops == [
    "Sound",
    "Infants 0 stars",
    "Infants 0 stars",
    "Pause",
    "Skip to the print",
    "Open Infants, print no. 1",
    "Dismiss",
  ]
}

test "a pause stops the camera, and forgets what was held" {
  tab = open_game()
  tab.click("Take the photograph")
  tab.key_down("right")
  tab.press("escape")
  wait(10s)
  expect cue(tab) == "Paused. Nobody move."
  tab.click("Carry on")
  tab.key_repeat("right")
  wait(1s)
  expect cue(tab) == "You're Alfie. Keep still until the light has passed."
}

test "the stage marks a place as soon as it's taken, and points to the nearest gap" {
  set_time_limit(120s)
  tab = open_game()
  tab.click("Take the photograph")
  wait(3s)
  expect stage_color(tab, 166, 112) == TestColor { r: 255, g: 250, b: 240, a: 255 }
  wait(0.8s)
  expect stage_color(tab, 166, 112) == TestColor { r: 44, g: 107, b: 65, a: 255 }

  // After two seconds the runner is a little past the spare gap, which is still the nearest.
  tab.key_down("space")
  wait(2s)
  expect stage_color(tab, 676, 222) == TestColor { r: 210, g: 54, b: 43, a: 255 }
}

test "the stage marks a spoiled face as absent, as the register will" {
  set_time_limit(120s)
  tab = open_game()
  tab.click("Take the photograph")
  wait(3.25s)
  hold(tab, "d", 1s)
  expect stage_color(tab, 166, 112) == TestColor { r: 143, g: 29, b: 21, a: 255 }
}

test "the stage doesn't tick a face that's still being dragged out" {
  set_time_limit(120s)
  tab = open_game()
  tab.click("Take the photograph")
  wait(3.25s)
  tab.key_down("d")
  for _ in 0..12 {
    wait(50ms)
    expect stage_color(tab, 166, 112) != TestColor { r: 44, g: 107, b: 65, a: 255 }
  }
}

// The ticks at which the spare gap has its gold tag, of one in each tenth of a second.
fn ticks_tagged(tab: BrowserTab, holds: [Hold]) -> List<Int> {
  var tagged = List<Int>()
  for tick in 20..=2400 by 20 {
    play(tab, holds, from: tick - 20, until: tick)
    if stage_color(tab, 634, 112) == TestColor { r: 255, g: 215, b: 94, a: 255 } {
      tagged.push(tick)
    }
  }

  tagged
}

const to_spare_gap = Hold { side: :right, from: 720, to: 1000 }

test "a believable face in a spare gap is tagged from when the slit has passed it" {
  set_time_limit(120s)
  tab = open_game()
  tab.click("Take the photograph")

  // The face ends at column 696, which the slit reaches at tick 1414.
  expect ticks_tagged(tab, [to_spare_gap]) == List.filled_by(50, i => 1420 + 20 * i)
}

test "a spare gap is never tagged if it's empty, or if the face there is too wide" {
  set_time_limit(120s)
  (holds, found, stars): (List<Hold>, Mark, Int) = each(
    ([], Mark { verdict: :absent }, 0),
    (
      [to_spare_gap, Hold { side: :right, from: 1400, to: 1700 }],
      Mark { verdict: :too_wide, width: 59 },
      2,
    ),
  )
  expect register.mark(pilot.fly(Class.infants.sitting(), holds).film, Gap { center: 676 }) == found
  tab = open_game()
  tab.click("Take the photograph")
  expect ticks_tagged(tab, holds).is_empty()
  finish(tab)
  expect earned(tab).size == stars
}

test "a glance is amber and then red, and stops at a prefect" {
  set_time_limit(120s)
  tab = open_game()
  choose_class(tab, "Form II")
  tab.click("Take the photograph")

  // The teacher is at column 26 and the prefect at 338. The view starts at column 0 here.
  scale = tab.bounding_box(picture).height / 480.0
  (before, beyond, y) = (150.0 * scale, 470.0 * scale, 85.0 * scale)
  wait(0.5s)
  (plain, hidden) = (tab.color_at(picture, before, y), tab.color_at(picture, beyond, y))
  wait(3s)
  amber = tab.color_at(picture, before, y)
  expect amber.b < plain.b - 20 and amber.g > plain.g - 20
  wait(1s)
  red = tab.color_at(picture, before, y)
  expect red.g < plain.g - 50 and red.r > plain.r
  expect tab.color_at(picture, beyond, y) == hidden
}

// The window is wide enough for all 1352 columns of the infants, so they're centered.
fn stage_color(tab: BrowserTab, column: Int, y: Int) -> TestColor {
  box = tab.bounding_box(picture)
  scale = box.height / 480.0
  tab.color_at(picture, box.width / 2.0 + F64(column - 676) * scale, F64(y) * scale)
}

test "the sound stays off after a reload" {
  tab = open_game()
  expect tab.attribute("Sound", "aria-pressed") == "true"
  tab.click("Sound")
  tab.reload()
  expect tab.attribute("Sound", "aria-pressed") == "false"
}

test "the browser asks before a reload that would lose a print, and at no other time" {
  set_time_limit(120s)
  (presses, is_asked): (List<Text>, Bool) = each(
    ([], false),
    (["Take the photograph"], true),
    (["Take the photograph", "Pause"], true),
    (["Take the photograph", "Skip to the print"], true),
  )
  tab = open_game()
  for button in presses { tab.click(button) }
  tab.reload()
  expect tab.browser_messages() == if is_asked { ["Leave site?"] } else { List<Text>() }
}

test "once its print is in the album, a photograph can be left without a question" {
  set_time_limit(120s)
  tab = open_game()
  tab.click("Take the photograph")
  finish(tab)
  expect becomes_true(10s, () => tab.is_visible("Open Infants, print no. 1"))
  wait(1s)
  tab.reload()
  expect tab.browser_messages().is_empty()
}

test "hiding the tab pauses the photograph" {
  set_time_limit(120s)
  tab = open_game()
  tab.click("Take the photograph")
  tab.key_down("space")
  tab.hide()
  wait(30s)
  tab.show()
  wait(1s)
  expect cue(tab) == "Paused. Nobody move."
}

// Tabbing past the last control takes the focus out of the window, and leaves the page in view.
test "leaving the window pauses the photograph, every time, and forgets what was held" {
  set_time_limit(120s)
  tab = open_game()
  tab.click("Take the photograph")
  for key in ["right", "left"] {
    tab.key_down(key)
    expect tab.count(css(".run.held")) == 1
    tab.press_in("Pause", "tab")
    expect tab.is_focused("Skip to the print") and cue(tab) != "Paused. Nobody move."
    tab.press("tab")
    wait(10s)
    expect cue(tab) == "Paused. Nobody move."
    tab.click("Carry on")
    wait(0.5s)
    expect cue(tab) == "You're Alfie. Keep still until the light has passed."
    expect tab.count(css(".run.held")) == 0
  }
}

test "every screen fits a phone, and the run buttons stay put as the cue changes" {
  set_time_limit(120s)
  tab = open_game()
  tab.resize(360, 740)
  choose_class(tab, "Form III")
  expect not tab.overflows_horizontally(css("html"))
  tab.click("Take the photograph")
  button = tab.bounding_box("Hold to run right")
  expect button.y + button.height < 740.0
  hold(tab, "right", 0.5s)
  expect cue(tab) == "Let go at Dot's place." and tab.bounding_box("Hold to run right") == button
  expect not tab.overflows_horizontally(css("html"))
  finish(tab)
  expect not tab.overflows_horizontally(css("html"))
}

test "clicking about at random breaks nothing" {
  set_time_limit(120s)
  open_game().run_random_steps(40)
}
