// How the page tests play. What they read back is in screen.tests.
import test_tabs { BrowserTab, becomes_true, css, open_tab, wait }
import ./rules/classes { Class }
import ./rules/pilot
import ./rules/recording { Hold }

// Twenty frames a second is enough to play by, and keeps the tests quick.
pub fn open_game() -> BrowserTab {
  tab = open_tab("/")
  tab.resize(900, 620)
  tab.set_frame_rate(20)
  tab
}

pub fn hold(tab: BrowserTab, key: Str, time: Duration) {
  tab.key_down(key)
  wait(time)
  tab.key_up(key)
}

// Lets the camera run to its end, and waits for the print.
pub fn finish(tab: BrowserTab) {
  if tab.is_enabled("Skip to the print") { tab.click("Skip to the print") }
  expect becomes_true(30s, () => tab.is_visible(css(".print-view")))
}

// From the start of a photograph in Infants, this gets both twins present, and waits for the print.
pub fn win_infants(tab: BrowserTab) {
  wait(3.6s)
  hold(tab, "space", 2.9s)
  finish(tab)
}

pub fn choose_class(tab: BrowserTab, title: Str) {
  tab.click(css("[role=tab]", text: "{title} ☆☆☆"))
}

// The window is small, so that the stage is quick to draw. The print is the same in any window.
pub fn begin(class: Class) -> BrowserTab {
  tab = open_game()
  tab.resize(400, 400)
  choose_class(tab, class.title)
  tab.click("Take the photograph")
  tab
}

// Plays from one tick to another, with the arrow keys. `frame` is how many ticks a frame takes. If
// every time is a multiple of it, the page's attempt is tick for tick the one that the pilot would
// play.
pub fn play(tab: BrowserTab, holds: [Hold], from: Int = 0, until: Int, frame: Int = 10) {
  require until % frame == 0 and holds.all(held => held.from % frame == 0 and held.to % frame == 0)

  var now = from
  for held in holds {
    for tick in [held.from, held.to] {
      if not from <= tick < until { continue }
      wait(5ms * (tick - now))
      now = tick
      if tick == held.from { tab.key_down(held.side.name) } else { tab.key_up(held.side.name) }
    }
  }

  wait(5ms * (until - now))
}

// The pilot's way to all three stars, in whole frames, and the column of its extra face.
pub fn winning_holds(class: Class) -> (List<Hold>, Int) {
  sitting = class.sitting()
  for spare in sitting.spare_gaps().reversed() {
    holds = pilot.plan(sitting, sitting.places.map(place => place.gap) + [spare]) else continue
    rounded = holds.map(held => Hold { ..held, from: held.from / 10 * 10, to: held.to / 10 * 10 })
    return (rounded, spare.center)
  }

  panic("every class can be won")
}

// Takes a photograph with these holds, skips to its print, and starts its replay.
pub fn watch_back(class: Class, holds: [Hold]) -> BrowserTab {
  tab = begin(class)
  play(tab, holds, until: (holds.last()?.to else 0) + 10)
  finish(tab)
  tab.click("Watch it back")
  tab
}
