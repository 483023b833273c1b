import test_tabs { becomes_true, css, open_blank_tab, wait }
import ./player { choose_class, finish, hold, open_game, win_infants }
import ./screen { column_of, headline, register_lines, suspicion }

with test_tabs

test "running through a red glance is caught, and still makes a print" {
  set_time_limit(120s)
  tab = open_game()
  choose_class(tab, "Form I")
  tab.click("Take the photograph")
  wait(2.95s)
  expect suspicion(tab) == "0"
  hold(tab, "space", 2.1s)
  expect screen.cue(tab) == "Caught! The camera carries on without you."
  expect suspicion(tab) == "100"
  finish(tab)
  expect headline(tab) == "Caught behind the benches"
  expect register_lines(tab) == ["Asha Present", "Anika Absent"]
}

test "a pause stops the camera, and forgets what was held" {
  tab = open_game()
  tab.click("Take the photograph")
  tab.key_down("right")
  tab.press("escape")
  wait(10s)
  expect screen.cue(tab) == "Paused. Nobody move."
  tab.click("Carry on")
  tab.key_repeat("right")
  wait(1s)
  expect screen.cue(tab) == "You're Alfie. Keep still until the light has passed."
}

test "hiding the tab pauses the photograph" {
  set_time_limit(120s)
  tab = open_game()
  tab.click("Take the photograph")
  tab.key_down("space")
  tab.hide()
  wait(30s)
  tab.show()
  wait(1s)
  expect screen.cue(tab) == "Paused. Nobody move."
}

// Tabbing past the last control takes the focus out of the window, and leaves the page in view.
test "leaving the window pauses the photograph, every time, and forgets what was held" {
  set_time_limit(120s)
  tab = open_game()
  tab.click("Take the photograph")
  for key in ["right", "left"] {
    tab.key_down(key)
    expect tab.count(css(".run.held")) == 1
    tab.press_in("Pause", "tab")
    expect tab.is_focused("Skip to the print") and screen.cue(tab) != "Paused. Nobody move."
    tab.press("tab")
    wait(10s)
    expect screen.cue(tab) == "Paused. Nobody move."
    tab.click("Carry on")
    wait(0.5s)
    expect screen.cue(tab) == "You're Alfie. Keep still until the light has passed."
    expect tab.count(css(".run.held")) == 0
  }
}

test "the browser asks before a reload that would lose a print, and at no other time" {
  set_time_limit(120s)
  (presses, is_asked): (List<Text>, Bool) = each(
    ([], false),
    (["Take the photograph"], true),
    (["Take the photograph", "Pause"], true),
    (["Take the photograph", "Skip to the print"], true),
  )
  tab = open_game()
  for button in presses { tab.click(button) }
  tab.reload()
  expect tab.browser_messages() == if is_asked { ["Leave site?"] } else { List<Text>() }
}

test "once its print is in the album, a photograph can be left without a question" {
  set_time_limit(120s)
  tab = open_game()
  tab.click("Take the photograph")
  finish(tab)
  expect becomes_true(10s, () => tab.is_visible("Open Infants, print no. 1"))
  wait(1s)
  tab.reload()
  expect tab.browser_messages().is_empty()
}

// The album is on disk at once, but a browser that's killed can lose a minute of other saves.
test "a browser that's killed after a print keeps its stars, and doesn't use its number again" {
  set_time_limit(120s)
  tab = open_game()
  tab.click("Take the photograph")
  win_infants(tab)
  expect becomes_true(10s, () => tab.is_visible("Open Infants, print no. 1"))
  tab.close()

  reopened = open_blank_tab()
  reopened.store(:local, "progress", none)
  reopened.set_frame_rate(20)
  reopened.visit("/")
  expect becomes_true(10s, () => reopened.texts(css("[role=tab]"))[0] == "Infants ★★☆")
  reopened.click("Take the photograph")
  finish(reopened)
  expect becomes_true(10s, () => reopened.is_visible("Open Infants, print no. 2"))
}

test "a frame that takes half a second only moves a photograph on by a tenth" {
  set_time_limit(120s)
  tab = open_game()
  tab.set_frame_rate(2)
  tab.click("Take the photograph")
  wait(33 * 500ms)
  expect screen.cue(tab) == "You're Alfie. Keep still until the light has passed."
  wait(500ms)
  expect screen.cue(tab) == "Now! Hold to run to Archie's place."
}

test "skipping winds the camera on seven times as fast, and nobody can run meanwhile" {
  set_time_limit(120s)
  tab = open_game()
  tab.click("Take the photograph")
  tab.click("Skip to the print")
  hold(tab, "right", 1s)
  expect screen.cue(tab) == "Winding on…"
  expect column_of(tab, css(".slit"), 1352).round() == 687.0
  expect column_of(tab, css(".runner"), 1352).round() == 208.0
  finish(tab)
  expect headline(tab) == "Archie is marked absent"
}
