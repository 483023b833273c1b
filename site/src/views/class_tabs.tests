import test_tabs { css, wait }
import ../player { choose_class, finish, hold, open_game, win_infants }
import ../screen { chosen_tab, cue, headline, register_lines, selected }

with test_tabs

test "stars are kept through a worse attempt and a reload, which opens on the next class" {
  set_time_limit(120s)
  tab = open_game()
  tab.click("Take the photograph")
  win_infants(tab)
  expect selected(tab) == ["Infants ★★☆"] and tab.is_focused("On to Form I")
  tab.click("Take it again")
  finish(tab)
  expect headline(tab) == "Archie is marked absent" and not tab.is_visible("On to Form I")
  expect selected(tab) == ["Infants ★★☆"]
  tab.reload()
  expect selected(tab) == ["Form I ☆☆☆"]
  expect cue(tab) == "Anika is at the circus. Asha has promised that nobody will know."
}

test "the next class is judged by its own places, and its stars are its own" {
  set_time_limit(120s)
  tab = open_game()
  tab.click("Take the photograph")
  win_infants(tab)
  tab.click("On to Form I")
  tab.click("Take the photograph")
  finish(tab)
  expect register_lines(tab) == ["Asha Present", "Anika Absent"]
  expect tab.texts(css("[role=tab]"))[..2] == ["Infants ★★☆", "Form I ☆☆☆"]
}

test "the class can't be changed in the middle of a photograph" {
  tab = open_game()
  choose_class(tab, "Form III")
  tab.press("space")
  expect cue(tab) == "You're Dot. Keep still until the light has passed."
  tab.press("escape")
  tab.press_in(chosen_tab, "right")
  expect selected(tab) == ["Form III ☆☆☆"] and cue(tab) == "Paused. Nobody move."
}

test "the arrow keys still run once the class's own tab has the focus" {
  set_time_limit(120s)
  tab = open_game()
  tab.click("Take the photograph")
  if each(true, false) {
    tab.click(chosen_tab)
  } else {
    for _ in 0..2 {
      if not tab.is_focused(chosen_tab) { tab.press("shift+tab") }
    }
  }

  expect tab.is_focused(chosen_tab)
  wait(3.7s)
  hold(tab, "right", 2.9s)
  finish(tab)
  expect headline(tab) == "Both twins present!"
}

test "between photographs, the arrow keys move along the tabs" {
  set_time_limit(120s)
  tab = open_game()
  tab.press_in(chosen_tab, "right")
  expect selected(tab) == ["Form I ☆☆☆"]
  tab.click("Take the photograph")
  finish(tab)
  tab.press_in(chosen_tab, "left")
  expect selected(tab) == ["Infants ☆☆☆"]
}
