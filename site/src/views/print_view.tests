import test_tabs { BoundingBox, BrowserTab, becomes_true, css, wait }
import ../player { begin, choose_class, finish, hold, open_game, play, win_infants }
import ../rules/classes { Class }
import ../rules/recording { Hold }
import ../screen { album_heading, cue, earned, register_lines, replay_names, suspicion, widths }

with test_tabs

test "a clean dash has both twins marked present, and the print can be saved" {
  set_time_limit(120s)
  tab = open_game()
  tab.click("Take the photograph")
  win_infants(tab)
  expect screen.headline(tab) == "Both twins present!"
  expect register_lines(tab) == ["Alfie Present", "Archie Present"]
  expect widths(tab) == ["100% of true width", "100% of true width"]
  expect earned(tab) == ["Full register", "Never seen"]

  // Archie is at column 1144, and the mount adds 36 columns at each end of the 1352.
  frame = tab.bounding_boxes(css(".close-up"))[1]
  picture = tab.bounding_boxes(css(".close-up img"))[1]
  expect (picture.x + picture.width * 1180.0 / 1424.0 - frame.x - frame.width / 2.0).abs() < 1.0

  tab.click("Save")
  [file] = tab.downloads() else panic("there's one download")
  expect file.name == "both-twins-present-1.jpg" and file.body.be16(0) == 0xffd8
}

test "posing in the spare gap on the way earns the third star" {
  set_time_limit(120s)
  tab = open_game()
  tab.click("Take the photograph")
  wait(3.6s)
  hold(tab, "space", 1.5s)
  wait(2.2s)
  hold(tab, "space", 1.5s)
  finish(tab)
  expect earned(tab) == ["Full register", "Never seen", "One too many"]
}

// In Form I the first glance is red until tick 1020, and the second from 1580 to 1880.
fn leave_at(tick: Int) -> List<Hold> {
  [Hold { side: :right, from: tick, to: tick + 440 }, Hold { side: :right, from: 1890, to: 2300 }]
}

test "a glimpse costs that attempt its second star, and leaves the next attempt alone" {
  set_time_limit(120s)
  tab = begin(:form_one)
  play(tab, leave_at(720), until: 1100)
  seen = suspicion(tab)
  expect seen != "0" and seen != "100"
  play(tab, leave_at(720), from: 1100, until: 2310)
  expect suspicion(tab) == seen
  finish(tab)
  expect earned(tab) == ["Full register", "One too many"]

  tab.click("Take it again")
  play(tab, leave_at(810), until: 2310)
  expect suspicion(tab) == "0"
  finish(tab)
  expect earned(tab) == ["Full register", "Never seen", "One too many"]
}

test "letting go a quarter of a second after being seen is in time for a full register" {
  set_time_limit(120s)
  tab = begin(:form_one)
  holds = [Hold { side: :right, from: 1000, to: 1630 }, Hold { side: :right, from: 1920, to: 2220 }]
  play(tab, holds, until: 2230)
  expect suspicion(tab) == "80"
  finish(tab)
  expect register_lines(tab) == ["Asha Present", "Anika Present"]
  expect earned(tab) == ["Full register"]
}

test "leaving too soon and never arriving has both marked absent, each for its own reason" {
  set_time_limit(120s)
  tab = open_game()
  tab.click("Take the photograph")
  wait(3.25s)
  hold(tab, "space", 1.5s)
  finish(tab)
  expect screen.headline(tab) == "Alfie and Archie are marked absent"
  expect register_lines(tab) == ["Alfie Absent", "Archie Absent"]
  expect tab.texts(css(".remark"))
    == ["Nobody's face is that wide. You moved along with the light.", "No face in this place."]

  // The face begins at column 188. The slit is at 219 when the key goes down, and covers 31 more in
  // the quarter of a second that it takes to duck. That makes 62 columns for a true 40.
  expect widths(tab) == ["155% of true width"]
  expect tab.attribute(css(".needle"), "style") == "left: 77%;"
  expect earned(tab).is_empty()
}

test "a face of believable width is present, however odd it looks" {
  set_time_limit(120s)
  tab = open_game()
  tab.set_frame_rate(50)
  tab.click("Take the photograph")
  wait(2.9s)
  hold(tab, "left", 0.24s)
  wait(1s)
  finish(tab)
  expect register_lines(tab) == ["Alfie Present", "Archie Absent"]
  expect widths(tab) == ["87% of true width"]
}

test "a face with a crease in it is marked by its whole width, on its card and in its replay" {
  set_time_limit(120s)
  (fidgets, stamp, width, stars, tag): (List<Hold>, Text, Text, Int, Text) = each(
    ([Hold { side: :left, from: 560, to: 612 }], "Present", "115%", 2, "✓"),
    (
      [Hold { side: :left, from: 516, to: 568 }, Hold { side: :right, from: 578, to: 610 }],
      "Absent",
      "155%",
      0,
      "✗",
    ),
  )
  tab = begin(:infants)
  play(tab, [], until: 500)
  tab.set_frame_rate(100)
  play(tab, fidgets, from: 500, until: 620, frame: 2)
  tab.set_frame_rate(20)
  play(tab, [Hold { side: :right, from: 740, to: 1320 }], from: 620, until: 1330)
  finish(tab)
  expect register_lines(tab) == ["Alfie {stamp}", "Archie Present"]
  expect widths(tab)[0] == "{width} of true width" and earned(tab).size == stars

  tab.click("Watch it back")
  tab.type("Time", "12.3")
  expect replay_names(tab) == ["{tag} Alfie", "✓ Archie"]
}

fn contains(outer: BoundingBox, inner: BoundingBox) -> Bool {
  outer.x <= inner.x
    and inner.x + inner.width <= outer.x + outer.width
    and outer.y <= inner.y
    and inner.y + inner.height <= outer.y + outer.height
}

// The print in `holder` has all of its picture inside the window, and inside whatever could clip
// it, with no button over any of it.
fn shows_whole_picture(tab: BrowserTab, holder: Str, width: Int, height: Int) -> Bool {
  picture = css("{holder} .frame img")
  expect becomes_true(5s, () => tab.bounding_box(picture).height > 20.0)
  wait(1s)
  window = BoundingBox { x: 0.0, y: 0.0, width: F64(width), height: F64(height) }
  [window, tab.bounding_box(css(holder)), tab.bounding_box(css("{holder} .frame"))].all(
    outer => contains(outer, tab.bounding_box(picture))
  ) and has_buttons_beside_picture(tab, holder)
}

fn has_buttons_beside_picture(tab: BrowserTab, holder: Str) -> Bool {
  frame = tab.bounding_box(css("{holder} .frame"))
  picture = tab.bounding_box(css("{holder} .frame img"))
  tab.bounding_boxes(css("{holder} .frame button")).all(button => contains(frame, button))
    and not tab.bounding_boxes(css("{holder} button")).any(button => button.overlaps(picture))
}

test "on a sideways phone, a print appears with its picture in view, and Enter works as ever" {
  set_time_limit(120s)
  width = each(844, 568)
  tab = open_game()
  tab.resize(width, 320)
  tab.click("Take the photograph")
  finish(tab)
  expect shows_whole_picture(tab, "[role=tabpanel]", width, 320)
  button = tab.bounding_box("Take it again")
  expect button.y + button.height <= 320.0
  tab.press("enter")
  expect cue(tab) == "You're Alfie. Keep still until the light has passed."

  tab.click("Open Infants, print no. 1")
  expect shows_whole_picture(tab, "dialog", width, 320)
  expect contains(tab.bounding_box(css("dialog")), tab.bounding_box("Close"))
  tab.press("enter")
  expect not tab.is_visible(css("dialog")) and tab.is_focused("Carry on")
}

// The infants' picture is the tallest for its width. The whole school's is the longest, and its
// register needs the most room. The styles change at widths of 700 and 960, and a height of 480.
test "in any window, however it's scrolled, a print appears with its picture in view" {
  set_time_limit(480s)
  class = each(Class.infants, Class.whole_school)
  tab = open_game()
  tab.set_frame_rate(10)
  choose_class(tab, class.title)
  for i, (width, height) in [
    (320, 320), (320, 568), (701, 481), (960, 320), (961, 320), (961, 900), (1100, 480),
    (1920, 320), (1920, 1080), (700, 481),
  ] {
    tab.resize(width, height)
    tab.click(if i == 0 { "Take the photograph" } else { "Take it again" })
    tab.click("Skip to the print")
    if i % 2 == 1 { tab.scroll_by(css(".album > h2"), 0.0, 2000.0) }
    finish(tab)
    expect shows_whole_picture(tab, "[role=tabpanel]", width, height)
    tab.click("Open {class.title}, print no. {i + 1}")
    expect shows_whole_picture(tab, "dialog", width, height)
    tab.press("enter")
  }
}

test "a print that's finished behind the album's has its picture in view once that's closed" {
  set_time_limit(120s)
  (width, height) = each((568, 320), (320, 500))
  tab = open_game()
  tab.resize(width, height)
  tab.click("Take the photograph")
  finish(tab)
  tab.click("Take it again")
  tab.click("Skip to the print")
  tab.click("Open Infants, print no. 1")
  expect becomes_true(30s, () => album_heading(tab) == ["The album 2 prints"])
  expect shows_whole_picture(tab, "dialog", width, height)
  tab.press("enter")
  expect shows_whole_picture(tab, "[role=tabpanel]", width, height)
}
