import test_tabs { css, open_blank_tab, wait }
import ./player { begin, choose_class, finish, hold, open_game, play }
import ./rules/units { time_in_words }
import ./screen {
  album_heading, cue, earned, headline, holding, replay_names, replay_suspicion, replay_time,
  selected,
}

with test_tabs

test "each class's example has everyone present and earns nothing, but a copy of it earns two stars" {
  set_time_limit(120s)
  class = each(Class.all)
  names = class.sitting().places.map(place => place.name)
  end = class.sitting().camera.duration()
  tab = open_game()
  tab.resize(400, 400)
  tab.set_frame_rate(10)
  choose_class(tab, class.title)
  tab.click("Show me how")
  expect tab.texts(css(".replay h2")) == ["Example {class.title}"]
  expect tab.texts(css(".moments span")) == names.map(name => "{name}: present")
  wait(5ms * end + 0.5s)
  expect replay_time(tab) == time_in_words(end) and tab.is_visible("Play")
  expect replay_suspicion(tab) == "0"
  expect replay_names(tab) == names.map(name => "✓ {name}")
  tab.press("escape")
  expect selected(tab) == ["{class.title} ☆☆☆"]
  expect album_heading(tab) == ["The album 0 prints"]
  expect tab.stored(:local, "progress") is none

  holds = example(class)
  tab.click("Take the photograph")
  play(tab, holds, until: holds[holds.size - 1].to + 20)
  finish(tab)
  expect earned(tab)[..2] == ["Full register", "Never seen"]
  expect tab.attribute(css(".print-view"), "aria-label") == "{class.title}, print no. 1"
  expect not tab.is_visible("Show me how")
}

test "a finished print with no stars offers its class's example, and is still there afterward" {
  set_time_limit(120s)
  tab = begin(:form_one)
  expect not tab.is_visible("Show me how")
  finish(tab)
  tab.click("Show me how")
  expect tab.texts(css(".replay h2")) == ["Example Form I"]
  tab.click("Close")
  expect headline(tab) == "Anika is marked absent" and tab.is_focused("Show me how")
}

test "the game's keys and a press on the picture move nobody, and start no photograph" {
  set_time_limit(120s)
  tab = open_game()
  tab.click("Show me how")
  runner = css(".replay .runner")
  place = tab.bounding_box(runner)
  for key in ["a", "d"] { hold(tab, key, 1s) }
  tab.point_at(css(".replay .stage canvas"), 200.0, 100.0)
  tab.pointer_down()
  wait(1s)
  expect tab.bounding_box(runner) == place and holding(tab) == "Nothing held"
  tab.pointer_up()
  expect replay_time(tab) == "3.0 s"
  tab.press("space")
  expect tab.is_visible("Play")
  tab.press("escape")
  expect cue(tab) == "Archie has gone fishing, so Alfie will have to be both of them."
}

test "on a phone, the stage, the slider and the buttons are in view together, and work by touch" {
  set_time_limit(120s)
  (width, height) = each((390, 800), (844, 320), (320, 568), (568, 320))
  tab = open_blank_tab()
  tab.add_touch_screen()
  tab.visit("/")
  tab.resize(width, height)
  tab.set_frame_rate(10)
  choose_class(tab, "Whole School")
  tab.tap("Show me how")
  tab.tap("Half speed")
  wait(2s)
  tab.tap("Pause")
  wait(1s)
  expect replay_time(tab) == "1.0 s"

  slider = tab.bounding_box("Time")
  (left, middle, right, y) = (2.0, slider.width / 2.0, slider.width - 2.0, slider.height / 2.0)
  tab.finger_down("Time", middle, y)
  tab.finger_move("Time", right, y)
  expect replay_time(tab) == "24.8 s"
  tab.finger_move("Time", left, y)
  tab.finger_up()
  expect replay_time(tab) == "0.0 s"

  // The last moment may have to be scrolled to, and that mustn't take the stage out of view.
  tab.tap(css(".moments li:last-child button"))
  expect replay_time(tab) != "0.0 s"
  boxes = [css(".replay .stage"), "Time", "Play", "Half speed", "Close"].map(
    part => tab.bounding_box(part)
  )
  for box in boxes {
    expect box.x >= 0.0 and box.x + box.width <= F64(width) and box.width >= 44.0
    expect box.y >= 0.0 and box.y + box.height <= F64(height) and box.height >= 44.0
    expect boxes.count(other => other.overlaps(box)) == 1
  }

  expect not tab.overflows_horizontally(css(".replay"))
  tab.tap("Close")
  expect tab.count(css(".replay")) == 0
}

test "a frame that takes half a second only moves an example on by a tenth" {
  set_time_limit(120s)
  tab = open_game()
  tab.set_frame_rate(2)
  tab.click("Show me how")
  wait(20 * 500ms)
  expect replay_time(tab) == "2.0 s"
}

test "an example opens at full speed, even if it was closed at half" {
  set_time_limit(120s)
  tab = open_game()
  for button in ["Show me how", "Half speed", "Close", "Show me how"] { tab.click(button) }
  expect tab.attribute("Half speed", "aria-pressed") == "false"
  wait(2s)
  expect replay_time(tab) == "2.0 s"
}

test "a copy of the last class's example has no next class to offer" {
  set_time_limit(120s)
  holds = example(:whole_school)
  tab = begin(:whole_school)
  play(tab, holds, until: holds[holds.size - 1].to + 20)
  finish(tab)
  expect headline(tab) == "All three present!" and earned(tab).size == 2
  expect tab.texts(css(".summary button")) == ["Take it again", "Watch it back", "Save"]
  expect tab.is_focused("Take it again")
}
