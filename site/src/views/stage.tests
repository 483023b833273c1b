import test_tabs { BrowserTab, css, open_blank_tab, wait }
import ../screen { cue, picture }

with test_tabs

const keep_still = "You're Asha. Keep still until the light has passed."

fn form_one_on_phone(width: Int, height: Int) -> BrowserTab {
  tab = open_blank_tab()
  tab.add_touch_screen()
  tab.resize(width, height)
  tab.set_frame_rate(20)
  tab.visit("/")
  tab.tap(css("[role=tab]", text: "Form I ☆☆☆"))
  tab.scroll_by(picture, 0.0, -1000.0)
  tab
}

// Touches a point of the window that's on the picture.
fn touch(tab: BrowserTab, x: F64, y: F64, time: Duration) {
  box = tab.bounding_box(picture)
  tab.finger_down(picture, x - box.x, y - box.y)
  wait(time)
  tab.finger_up()
}

test "on a sideways phone, the tap that starts a photograph doesn't skip it or pause it" {
  set_time_limit(120s)
  (width, height, x, y) =
    each((844, 390, 420.0, 340.0), (844, 390, 302.0, 330.0), (932, 430, 440.0, 380.0))
  tab = form_one_on_phone(width, height)
  touch(tab, x, y, each(30ms, 80ms, 250ms))

  // At true speed, the light has passed Asha after 2.9 seconds.
  wait(2.5s)
  expect cue(tab) == keep_still
  wait(0.5s)
  expect cue(tab) != keep_still
  tab.tap("Pause")
  expect cue(tab) == "Paused. Nobody move."
  tab.tap("Carry on")
  tab.tap("Skip to the print")
  expect cue(tab) == "Winding on…"
}

// The page moves under the finger as a photograph starts or resumes. A touch that reached anything
// else on it would take the focus from the stage, even where there's no button.
test "a touch anywhere on the picture starts or resumes the photograph, and does nothing else" {
  set_time_limit(120s)
  (width, height) = each((844, 390), (568, 320), (390, 600))
  tab = form_one_on_phone(width, height)
  for across in [0.05, 0.35, 0.5, 0.95] {
    for (down, time) in [(0.05, 250ms), (0.7, 30ms), (0.95, 1s)] {
      for scrolled in [-1000.0, 170.0] {
        tab.scroll_by(picture, 0.0, scrolled)
        box = tab.bounding_box(picture)
        (top, bottom) = (max(box.y, 0.0), min(box.y + box.height, F64(height)))
        touch(tab, box.x + across * box.width, top + down * (bottom - top), time)
        expect cue(tab) == keep_still and tab.is_focused(css("#stage"))
        expect tab.count(css(".run.held")) == 0
        tab.press("escape")
      }

      tab.reload()
      tab.tap(css("[role=tab]", text: "Form I ☆☆☆"))
    }
  }
}
