import test_tabs { css }
import ./player { open_game }
import ./screen { picture }

with test_tabs

// The page is at most 1500 pixels wide, so this window has a margin that's outside it.
test "a pointer that slides off the picture or a run button is let go, even outside the page" {
  target = each(picture, "Hold to run left")
  tab = open_game()
  tab.resize(1900, 700)
  tab.click("Take the photograph")
  tab.point_at(target, 10.0, 10.0)
  tab.pointer_down()
  tab.point_at(target, -150.0, 10.0)
  expect tab.count(css(".run.held")) == 1
  tab.pointer_up()
  expect tab.count(css(".run.held")) == 0
}

test "lifting one of two fingers leaves the other holding" {
  tab = open_game()
  tab.click("Take the photograph")
  tab.finger_down(picture, 300.0, 100.0, finger: 1)
  tab.finger_down("Hold to run left", 10.0, 10.0, finger: 2)
  expect tab.attribute(css(".run.held"), "aria-label") == "Hold to run left"
  tab.finger_up(finger: 2)
  expect tab.attribute(css(".run.held"), "aria-label") == "Hold to run right"
  tab.finger_up(finger: 1)
  expect tab.count(css(".run.held")) == 0
}
