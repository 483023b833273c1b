import test_tabs { BrowserTab, TestColor, css, wait }
import ./player { finish, hold, open_game }

with test_tabs

// Reads the print of the infants, which is 1352 columns wide.
fn printed(tab: BrowserTab, column: Int, y: Int) -> TestColor {
  scale = tab.bounding_box(css("#print")).width / 1352.0
  tab.color_at(css("#print"), F64(column) * scale, F64(y) * scale)
}

// Even in sepia, the runner's blazer is much redder than the hedge behind an empty gap.
fn shows_runner(tab: BrowserTab, column: Int) -> Bool {
  color = printed(tab, column + 10, 238)
  color.r - color.g > 35
}

test "the print fills in behind the slit, and shows one child in both places" {
  set_time_limit(120s)
  tab = open_game()
  tab.click("Take the photograph")
  wait(3.6s)

  // The slit sets off at 1.5 seconds, and covers 125 columns in each.
  expect printed(tab, 245, 100).a == 255 and printed(tab, 275, 100).a == 0

  // The slit is partway across a child, and the rest of that child hasn't been printed yet.
  expect printed(tab, 274, 220).a == 0
  expect shows_runner(tab, 208)
  hold(tab, "space", 2.9s)
  wait(4.5s)
  expect shows_runner(tab, 208) and shows_runner(tab, 1144)

  // The runner went by the spare gap, but not at the instant when it was exposed.
  expect printed(tab, 686, 238).a == 255 and not shows_runner(tab, 676)
}

test "leaving while the slit is on the face drags the child out across the print" {
  set_time_limit(120s)
  tab = open_game()
  tab.click("Take the photograph")
  wait(3.25s)
  hold(tab, "space", 1s)

  // A child who had kept still would end at column 232.
  expect shows_runner(tab, 188) and shows_runner(tab, 230)
  expect not shows_runner(tab, 160)
}

test "the next attempt starts on a blank print" {
  set_time_limit(120s)
  tab = open_game()
  tab.click("Take the photograph")
  tab.click("Skip to the print")
  wait(1s)
  expect printed(tab, 245, 100).a == 255
  finish(tab)
  tab.click("Take it again")
  wait(0.2s)
  expect printed(tab, 245, 100).a == 0
}
