import test_tabs { BrowserTab, TestColor, css, open_blank_tab, wait }
import ../player { finish, hold, open_game, play }
import ../rules/classes { Class }
import ../rules/pilot
import ../rules/recording { Hold }
import ../rules/register { Mark }
import ../rules/row { Gap }
import ../screen { cue, earned, picture }

with test_tabs

const keep_still = "You're Asha. Keep still until the light has passed."

fn form_one_on_phone(width: Int, height: Int) -> BrowserTab {
  tab = open_blank_tab()
  tab.add_touch_screen()
  tab.resize(width, height)
  tab.set_frame_rate(20)
  tab.visit("/")
  tab.tap(css("[role=tab]", text: "Form I ☆☆☆"))
  tab.scroll_by(picture, 0.0, -1000.0)
  tab
}

// Touches a point of the window that's on the picture.
fn touch(tab: BrowserTab, x: F64, y: F64, time: Duration) {
  box = tab.bounding_box(picture)
  tab.finger_down(picture, x - box.x, y - box.y)
  wait(time)
  tab.finger_up()
}

test "on a sideways phone, the tap that starts a photograph doesn't skip it or pause it" {
  set_time_limit(120s)
  (width, height, x, y) =
    each((844, 390, 420.0, 340.0), (844, 390, 302.0, 330.0), (932, 430, 440.0, 380.0))
  tab = form_one_on_phone(width, height)
  touch(tab, x, y, each(30ms, 80ms, 250ms))

  // At true speed, the light has passed Asha after 2.9 seconds.
  wait(2.5s)
  expect cue(tab) == keep_still
  wait(0.5s)
  expect cue(tab) != keep_still
  tab.tap("Pause")
  expect cue(tab) == "Paused. Nobody move."
  tab.tap("Carry on")
  tab.tap("Skip to the print")
  expect cue(tab) == "Winding on…"
}

// The page moves under the finger as a photograph starts or resumes. A touch that reached anything
// else on it would take the focus from the stage, even where there's no button.
test "a touch anywhere on the picture starts or resumes the photograph, and does nothing else" {
  set_time_limit(120s)
  (width, height) = each((844, 390), (568, 320), (390, 600))
  tab = form_one_on_phone(width, height)
  for across in [0.05, 0.35, 0.5, 0.95] {
    for (down, time) in [(0.05, 250ms), (0.7, 30ms), (0.95, 1s)] {
      for scrolled in [-1000.0, 170.0] {
        tab.scroll_by(picture, 0.0, scrolled)
        box = tab.bounding_box(picture)
        (top, bottom) = (max(box.y, 0.0), min(box.y + box.height, F64(height)))
        touch(tab, box.x + across * box.width, top + down * (bottom - top), time)
        expect cue(tab) == keep_still and tab.is_focused(css("#stage"))
        expect tab.count(css(".run.held")) == 0
        tab.press("escape")
      }

      tab.reload()
      tab.tap(css("[role=tab]", text: "Form I ☆☆☆"))
    }
  }
}

test "a finger on the picture runs, and an interrupted touch lets go" {
  set_time_limit(120s)
  tab = open_game()
  tab.tap(picture)
  wait(3.6s)
  tab.finger_down(picture, 300.0, 100.0)
  wait(1s)
  expect cue(tab) == "Let go at Archie's place."
  tab.cancel_touch()
  wait(1s)
  expect cue(tab) == "Now! Hold to run to Archie's place."
}

// The window is wide enough for all 1352 columns of the infants, so they're centered.
fn stage_color(tab: BrowserTab, column: Int, y: Int) -> TestColor {
  box = tab.bounding_box(picture)
  scale = box.height / 480.0
  tab.color_at(picture, box.width / 2.0 + F64(column - 676) * scale, F64(y) * scale)
}

test "the stage marks a place as soon as it's taken, and points to the nearest gap" {
  set_time_limit(120s)
  tab = open_game()
  tab.click("Take the photograph")
  wait(3s)
  expect stage_color(tab, 166, 112) == TestColor { r: 255, g: 250, b: 240, a: 255 }
  wait(0.8s)
  expect stage_color(tab, 166, 112) == TestColor { r: 44, g: 107, b: 65, a: 255 }

  // After two seconds the runner is a little past the spare gap, which is still the nearest.
  tab.key_down("space")
  wait(2s)
  expect stage_color(tab, 676, 222) == TestColor { r: 210, g: 54, b: 43, a: 255 }
}

test "the stage marks a spoiled face as absent, as the register will" {
  set_time_limit(120s)
  tab = open_game()
  tab.click("Take the photograph")
  wait(3.25s)
  hold(tab, "d", 1s)
  expect stage_color(tab, 166, 112) == TestColor { r: 143, g: 29, b: 21, a: 255 }
}

test "the stage doesn't tick a face that's still being dragged out" {
  set_time_limit(120s)
  tab = open_game()
  tab.click("Take the photograph")
  wait(3.25s)
  tab.key_down("d")
  for _ in 0..12 {
    wait(50ms)
    expect stage_color(tab, 166, 112) != TestColor { r: 44, g: 107, b: 65, a: 255 }
  }
}

// The ticks at which the spare gap has its gold tag, of one in each tenth of a second.
fn ticks_tagged(tab: BrowserTab, holds: [Hold]) -> List<Int> {
  var tagged = List<Int>()
  for tick in 20..=2400 by 20 {
    play(tab, holds, from: tick - 20, until: tick)
    if stage_color(tab, 634, 112) == TestColor { r: 255, g: 215, b: 94, a: 255 } {
      tagged.push(tick)
    }
  }

  tagged
}

const to_spare_gap = Hold { side: :right, from: 720, to: 1000 }

test "a believable face in a spare gap is tagged from when the slit has passed it" {
  set_time_limit(120s)
  tab = open_game()
  tab.click("Take the photograph")

  // The face ends at column 696, which the slit reaches at tick 1414.
  expect ticks_tagged(tab, [to_spare_gap]) == List.filled_by(50, i => 1420 + 20 * i)
}

test "a spare gap is never tagged if it's empty, or if the face there is too wide" {
  set_time_limit(120s)
  (holds, found, stars): (List<Hold>, Mark, Int) = each(
    ([], Mark { verdict: :absent }, 0),
    (
      [to_spare_gap, Hold { side: :right, from: 1400, to: 1700 }],
      Mark { verdict: :too_wide, width: 59 },
      2,
    ),
  )
  expect register.mark(pilot.fly(Class.infants.sitting(), holds).film, Gap { center: 676 }) == found
  tab = open_game()
  tab.click("Take the photograph")
  expect ticks_tagged(tab, holds).is_empty()
  finish(tab)
  expect earned(tab).size == stars
}

test "a click on the picture with the right button starts nothing" {
  tab = open_game()
  tab.right_click(picture)
  expect tab.is_visible("Take the photograph")
  tab.click(picture)
  expect cue(tab) == "You're Alfie. Keep still until the light has passed."
}
