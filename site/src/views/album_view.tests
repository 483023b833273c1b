import json
import test_tabs { BrowserTab, becomes_true, css, role, wait }
import ../player { choose_class, finish, open_game, win_infants }
import ../rules/outcome { Outcome }
import ../screen { album_heading, cue }

with test_tabs

fn lists(tab: BrowserTab, titles: List<Text>) -> Bool {
  becomes_true(10s, () => tab.texts(css(".album li > button b")) == titles)
}

fn stand_still(tab: BrowserTab) {
  tab.press("enter")
  finish(tab)
}

test "every attempt leaves its own print, newest first, and they outlast a reload" {
  set_time_limit(120s)
  tab = open_game()
  expect tab.is_visible("Every attempt leaves a print here, however it comes out.")
  stand_still(tab)
  tab.click("Take it again")
  win_infants(tab)
  expect lists(tab, ["Infants, print no. 2", "Infants, print no. 1"])
  tab.click("Save")
  wait(1s)
  tab.reload()
  expect lists(tab, ["Infants, print no. 2", "Infants, print no. 1"])
  expect tab.texts(css(".album li small")) == ["Both twins present! ★★", "Archie is marked absent"]
  for number in [2, 1] {
    tab.click("Open Infants, print no. {number}")
    tab.click("Save")
    tab.click("Close")
  }

  [fresh, second, first] = tab.downloads() else panic("there are three downloads")
  expect second == fresh and first.body != second.body
}

test "a print is only thrown away once that's confirmed, and its number isn't used again" {
  set_time_limit(120s)
  tab = open_game()
  stand_still(tab)
  expect lists(tab, ["Infants, print no. 1"])
  tab.click("Open Infants, print no. 1")
  tab.click("Throw away")
  tab.click("Cancel")
  expect lists(tab, ["Infants, print no. 1"])
  tab.click("Throw away")
  tab.click("Throw it away")
  expect lists(tab, [])
  tab.click("Take it again")
  finish(tab)
  expect lists(tab, ["Infants, print no. 2"])
}

test "opening an old print pauses the photograph that's under way" {
  set_time_limit(120s)
  tab = open_game()
  stand_still(tab)
  tab.click("Take it again")
  tab.click("Open Infants, print no. 1")
  wait(20s)
  tab.press("escape")
  expect cue(tab) == "Paused. Nobody move."
}

test "two tabs that finish together both get their prints into the album" {
  set_time_limit(120s)
  (one, other) = (open_game(), open_game())
  choose_class(other, "Form I")
  for tab in [one, other] {
    tab.click("Take the photograph")
    tab.click("Skip to the print")
  }

  for tab in [one, other] {
    expect lists(tab, ["Form I, print no. 2", "Infants, print no. 1"])
  }
}

test "with no room to keep a print, the page says so and still lets it be saved" {
  set_time_limit(120s)
  tab = open_game()
  tab.set_storage_full(true)
  stand_still(tab)
  expect becomes_true(5s, () => tab.has_text(css("body"), "no room for that print"))
  tab.click("Save")
  expect tab.downloads().size == 1 and lists(tab, [])
}

test "older prints are shown when they're asked for" {
  set_time_limit(120s)
  tab = open_game()
  tab.set_frame_rate(10)
  for _ in 0..7 { stand_still(tab) }
  expect becomes_true(5s, () => album_heading(tab) == ["The album 7 prints"])
  expect tab.count(css(".album li")) == 6
  tab.click("Show older prints")
  expect tab.count(css(".album li")) == 7 and not tab.is_visible("Show older prints")
}

// Adds a print to the album as another tab would, but with no picture.
fn add_print(tab: BrowserTab, number: Int) {
  outcome = Outcome { lines: [], conduct: :caught, extra_faces: 0 }
  print = Print { id: "p{number}", number, class: :infants, outcome }
  tab.store_file("prints/{print.id}", json.encode(print).bytes)
  expect becomes_true(5s, () => tab.has_text(css(".album"), print.title()))
}

test "the oldest print on show stays open when the photograph that was winding on is finished" {
  set_time_limit(120s)
  tab = open_game()
  for number in 1..=6 { add_print(tab, number) }
  tab.click("Take the photograph")
  tab.click("Skip to the print")
  tab.click("Open Infants, print no. 1")
  expect becomes_true(30s, () => album_heading(tab) == ["The album 7 prints"])
  expect tab.is_visible(role(:dialog, "Infants, print no. 1"))
}

test "whichever print is open, it stays open however many others arrive" {
  set_time_limit(120s)
  tab = open_game()
  for number in 1..=6 { add_print(tab, number) }
  title = "Infants, print no. {each(1, 4, 6)}"
  tab.click("Open {title}")
  for number in 7..=13 {
    add_print(tab, number)
    expect tab.is_visible(role(:dialog, title))
  }

  tab.click("Close")
  expect lists(tab, [13, 12, 11, 10, 9, 8].map(number => "Infants, print no. {number}"))
}

test "a print whose picture was never stored says that it has none" {
  tab = open_game()
  add_print(tab, 1)
  tab.click("Open Infants, print no. 1")
  expect becomes_true(5s, () => tab.is_visible("This browser has no picture for this print."))
  expect not tab.is_visible("Save")
}
