import test_tabs { becomes_true, css, wait }
import ./player { choose_class, finish, hold, open_game }
import ./screen { column_of, cue, headline, is_playing, register_lines }

with test_tabs

test "holding Space runs to the twin's place, and letting go pops up there" {
  set_time_limit(120s)
  tab = open_game()
  tab.click("Take the photograph")
  expect cue(tab) == "You're Alfie. Keep still until the light has passed."
  wait(3.6s)
  expect cue(tab) == "Now! Hold to run to Archie's place."
  tab.key_down("space")
  wait(2.9s)
  expect cue(tab) == "Let go at Archie's place."
  tab.key_up("space")
  wait(0.6s)
  expect cue(tab) == "You're Archie. Keep still until the light has passed."
}

test "one button is enough for triplets and a camera that doubles back" {
  set_time_limit(120s)
  tab = open_game()
  choose_class(tab, "Form IV")
  tab.click("Take the photograph")
  wait(4.7s)
  hold(tab, "space", 4.75s)
  wait(2.65s)
  hold(tab, "space", 0.7s)
  wait(1.6s)
  hold(tab, "space", 1.95s)
  finish(tab)
  expect headline(tab) == "All three present!"
  expect register_lines(tab) == ["Wen Present", "Wei Present", "Win Present"]
}

test "with two keys down the latest wins, and the other takes over when it's let go" {
  tab = open_game()
  tab.click("Take the photograph")
  tab.key_down("right")
  tab.key_down("a")
  expect tab.attribute(css(".run.held"), "aria-label") == "Hold to run left"
  tab.key_up("a")
  expect tab.attribute(css(".run.held"), "aria-label") == "Hold to run right"
  tab.key_up("right")
  expect tab.count(css(".run.held")) == 0
}

// The page has all that it can have here: a print in the album, and a notice that another didn't
// fit.
test "each key for running works wherever Tab can take the focus" {
  set_time_limit(120s)
  tab = open_game()
  tab.click("Take the photograph")
  for is_full in [false, true] {
    tab.set_storage_full(is_full)
    finish(tab)
    expect becomes_true(5s, () => tab.is_visible("Open Infants, print no. 1"))
    tab.click("Take it again")
  }

  expect tab.has_text(css("body"), "This browser has no room")
  tab.focus("Sound")

  var stops = List<Text>()
  for stop in 0..7 {
    if stop > 0 { tab.press("tab") }
    stops.push(tab.name_of(css(":focus")))
    for (key, side) in [
      ("left", "left"), ("a", "left"), ("right", "right"), ("d", "right"), ("space", "right"),
    ] {
      tab.key_down(key)
      expect tab.count(css(".run.held[aria-label$={side}]")) == 1
      tab.key_up(key)
      expect tab.count(css(".run.held")) == 0
    }
  }

  // The panel under the tabs has its tab's name.
  expect stops == [
    "Sound",
    "Infants 0 stars",
    "Infants 0 stars",
    "Pause",
    "Skip to the print",
    "Open Infants, print no. 1",
    "Dismiss",
  ]
}

test "an arrow moves nobody while Ctrl, Alt or Meta is held" {
  set_time_limit(120s)
  tab = open_game()
  tab.click("Take the photograph")
  tab.key_down(each("ctrl", "alt", "meta"))
  tab.key_down("right")
  wait(1s)
  expect tab.count(css(".run.held")) == 0 and column_of(tab, css(".runner"), 1352).round() == 208.0
}

test "Escape pauses, and a second Escape carries on, but one that's held does neither again" {
  tab = open_game()
  tab.click("Take the photograph")
  for words in ["Paused. Nobody move.", "You're Alfie. Keep still until the light has passed."] {
    tab.key_down("escape")
    expect cue(tab) == words
    tab.key_repeat("escape")
    expect cue(tab) == words
    tab.key_up("escape")
  }
}

test "Space presses Show me how if that has the focus, and starts no photograph" {
  tab = open_game()
  tab.press_in("Show me how", "space")
  wait(1s)
  expect tab.texts(css(".replay h2")) == ["Example Infants"] and is_playing(tab)
  tab.press("escape")
  expect tab.count(css(".replay")) == 0
  expect cue(tab) == "Archie has gone fishing, so Alfie will have to be both of them."
}

test "Space that's held right through to the print presses none of its buttons" {
  set_time_limit(120s)
  tab = open_game()
  tab.click("Take the photograph")
  tab.click("Skip to the print")
  tab.key_down("space")
  finish(tab)
  tab.key_repeat("space")
  tab.key_up("space")
  expect tab.is_focused("Take it again")
  tab.press("space")
  expect cue(tab) == "You're Alfie. Keep still until the light has passed."
}
