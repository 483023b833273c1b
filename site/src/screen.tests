// What the page tests read back from the page.
import test_tabs { BrowserTab, css }

pub const picture = css("#stage canvas")
pub const chosen_tab = css("[role=tab][aria-selected=true]")

pub fn selected(tab: BrowserTab) -> List<Text> { tab.texts(chosen_tab) }
pub fn cue(tab: BrowserTab) -> Text { tab.texts(css(".cue")).join("") }
pub fn suspicion(tab: BrowserTab) -> Text? { tab.attribute(css(".deck progress"), "value") }
pub fn album_heading(tab: BrowserTab) -> List<Text> { tab.texts(css(".album > h2")) }

// The column at which something is on a strip of this width, from a style like "left: 5%;".
pub fn column_of(tab: BrowserTab, target: Str, width: Int) -> F64 {
  style = tab.attribute(target, "style") else panic("it has a place")
  percent = style.replace("left: ", "").replace("%;", "").to_float() else panic("it's a percentage")
  percent * F64(width) / 100.0
}

// These read a print.
pub fn headline(tab: BrowserTab) -> Text { tab.texts(css(".print-view h2")).join("") }
pub fn register_lines(tab: BrowserTab) -> List<Text> { tab.texts(css(".register h3")) }
pub fn widths(tab: BrowserTab) -> List<Text> { tab.texts(css(".width")) }
pub fn earned(tab: BrowserTab) -> List<Text> { tab.texts(css(".stars .earned b")) }

// These read a replay or an example.
pub fn replay_time(tab: BrowserTab) -> Text { tab.texts(css(".time b")).join("") }
pub fn replay_names(tab: BrowserTab) -> List<Text> { tab.texts(css(".replay figcaption span")) }
pub fn replay_moments(tab: BrowserTab) -> List<Text> { tab.texts(css(".moments button")) }
pub fn holding(tab: BrowserTab) -> Text { tab.texts(css(".holding")).join("") }

pub fn replay_suspicion(tab: BrowserTab) -> Text? {
  tab.attribute(css(".replay progress"), "value")
}

pub fn is_playing(tab: BrowserTab) -> Bool {
  tab.attribute(css(".transport .primary"), "aria-label") == "Pause"
}
