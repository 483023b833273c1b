import test_tabs { becomes_true, css, wait }
import ./player { choose_class, finish, hold, open_game }
import ./screen { cue, earned, headline }

with test_tabs

test "the sound stays off after a reload" {
  tab = open_game()
  expect tab.attribute("Sound", "aria-pressed") == "true"
  tab.click("Sound")
  tab.reload()
  expect tab.attribute("Sound", "aria-pressed") == "false"
}

test "every screen fits a phone, and the run buttons stay put as the cue changes" {
  set_time_limit(120s)
  tab = open_game()
  tab.resize(360, 740)
  choose_class(tab, "Form III")
  expect not tab.overflows_horizontally(css("html"))
  tab.click("Take the photograph")
  button = tab.bounding_box("Hold to run right")
  expect button.y + button.height < 740.0
  hold(tab, "right", 0.5s)
  expect cue(tab) == "Let go at Dot's place." and tab.bounding_box("Hold to run right") == button
  expect not tab.overflows_horizontally(css("html"))
  finish(tab)
  expect not tab.overflows_horizontally(css("html"))
}

test "clicking about at random breaks nothing" {
  set_time_limit(120s)
  open_game().run_random_steps(40)
}

test "the README's first photograph comes out as it says, for a quick player or a slow one" {
  set_time_limit(120s)
  tab = open_game()
  choose_class(tab, "Infants")
  tab.click("Take the photograph")
  expect becomes_true(5s, () => cue(tab).starts_with("Now!"))
  wait(each(0s, 0.5s))
  hold(tab, "space", 3s)
  expect becomes_true(30s, () => tab.is_visible(css(".print-view")))
  expect headline(tab) == "Both twins present!" and earned(tab).size == 2
}
