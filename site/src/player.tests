// What the page tests have in common.
import test_tabs { BrowserTab, becomes_true, css, open_tab, wait }

// Twenty frames a second is enough to play by, and keeps the tests quick.
pub fn open_game() -> BrowserTab {
  tab = open_tab("/")
  tab.resize(900, 620)
  tab.set_frame_rate(20)
  tab
}

pub fn hold(tab: BrowserTab, key: Str, time: Duration) {
  tab.key_down(key)
  wait(time)
  tab.key_up(key)
}

pub fn cue(tab: BrowserTab) -> Text { tab.texts(css(".cue")).join("") }

// Lets the camera run to its end, and waits for the print.
pub fn finish(tab: BrowserTab) {
  if tab.is_enabled("Skip to the print") { tab.click("Skip to the print") }
  expect becomes_true(30s, () => tab.is_visible(css(".print-view")))
}

pub fn headline(tab: BrowserTab) -> Text { tab.texts(css(".print-view h2")).join("") }

pub fn choose_class(tab: BrowserTab, title: Str) {
  tab.click(css("[role=tab]", text: "{title} ☆☆☆"))
}
