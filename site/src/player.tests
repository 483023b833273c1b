// What the page tests have in common.
import test_tabs { BrowserTab, css, open_tab, wait }

// Twenty frames a second is enough to play by, and keeps the tests quick.
pub fn open_game() -> BrowserTab {
  tab = open_tab("/")
  tab.resize(900, 620)
  tab.set_frame_rate(20)
  tab
}

pub fn hold(tab: BrowserTab, key: Str, time: Duration) {
  tab.key_down(key)
  wait(time)
  tab.key_up(key)
}

pub fn cue(tab: BrowserTab) -> Text { tab.texts(css(".cue")).join("") }
