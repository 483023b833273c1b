import test_tabs { BrowserTab, TestColor, becomes_true, css, role, wait }
import ../player { begin, choose_class, finish, open_game, play, watch_back }
import ../rules/recording { Hold }
import ../screen {
  album_heading, cue, earned, headline, holding, is_playing, register_lines, replay_moments,
  replay_names, replay_suspicion, replay_time, selected, suspicion, widths,
}

with test_tabs

const clean_dash = Hold { side: :right, from: 720, to: 1300 }

test "a replay keeps true speed after a skip, shows what was held, and starts over from its end" {
  set_time_limit(120s)
  tab = begin(:infants)
  play(tab, [clean_dash], until: 1400)
  finish(tab)
  tab.click("Watch it back")
  expect tab.texts(css(".replay h2")) == ["Replay Infants, print no. 1"]
  for tenths in 1..=123 {
    wait(100ms)
    expect replay_time(tab) == "{tenths / 10}.{tenths % 10} s" and is_playing(tab)
    expect holding(tab) == if 36 <= tenths < 65 { "Holding right →" } else { "Nothing held" }
  }

  wait(100ms)
  expect not is_playing(tab) and replay_time(tab) == "12.3 s" and tab.value("Time") == "12.3"
  expect replay_names(tab) == ["✓ Alfie", "✓ Archie"]
  tab.press("space")
  wait(1s)
  expect is_playing(tab) and replay_time(tab) == "1.0 s"
}

test "the arrows move a tenth of a second, and stop at either end" {
  set_time_limit(120s)
  tab = watch_back(:infants, [])
  tab.press("space")
  tab.press("left")
  expect replay_time(tab) == "0.0 s" and not is_playing(tab)
  for _ in 0..3 { tab.press("right") }
  expect replay_time(tab) == "0.3 s"

  // The slider has keys of its own, which mustn't move it a second time.
  tab.press_in("Time", "left")
  expect replay_time(tab) == "0.2 s" and tab.value("Time") == "0.2"
  tab.type("Time", "12.2")
  for _ in 0..3 { tab.press("right") }
  expect replay_time(tab) == "12.3 s"
  tab.press("left")
  expect replay_time(tab) == "12.2 s"
}

test "Space plays and pauses whichever button has the focus, and there's a half speed" {
  set_time_limit(120s)
  tab = watch_back(:infants, [])
  tab.click("Half speed")
  wait(2s)
  tab.key_down("space")
  tab.key_repeat("space")
  tab.key_up("space")
  wait(2s)
  expect replay_time(tab) == "1.0 s" and tab.attribute("Half speed", "aria-pressed") == "true"
  tab.click("Half speed")
  tab.click("Play")
  wait(2s)
  expect replay_time(tab) == "3.0 s"
}

test "leaving the window pauses a replay, and leaving the page asks nothing" {
  set_time_limit(120s)
  tab = watch_back(:infants, [])
  wait(1s)
  tab.hide()
  wait(5s)
  tab.show()
  wait(1s)
  expect replay_time(tab) == "1.0 s" and not is_playing(tab)

  // Tabbing past the last control takes the focus out of the window, and leaves the page in view.
  tab.click("Play")
  wait(1s)
  tab.press_in("10.4 s Archie: absent", "tab")
  wait(5s)
  expect replay_time(tab) == "2.0 s" and not is_playing(tab)
  tab.click("Play")
  wait(1s)
  tab.reload()
  expect tab.browser_messages().is_empty()
}

test "a print is watched from the album after a reload, with its pause left out" {
  set_time_limit(120s)
  tab = begin(:form_one)
  wait(1s)
  tab.press("escape")
  wait(7s)
  tab.click("Carry on")
  play(tab, [Hold { side: :right, from: 700, to: 1520 }], from: 200, until: 1530)
  seen = suspicion(tab)
  finish(tab)
  expect earned(tab).size == 1
  wait(1s)
  tab.reload()
  choose_class(tab, "Form III")
  tab.click("Open Form I, print no. 1")
  tab.click("Watch it back")
  expect tab.texts(css(".replay h2")) == ["Replay Form I, print no. 1"]
  expect replay_moments(tab)
    == ["2.5 s Asha: present", "4.8 s Seen for 0.3 s", "13.8 s Anika: present"]
  wait(3.4s)
  expect holding(tab) == "Nothing held" and replay_suspicion(tab) == "0"
  wait(0.1s)
  expect holding(tab) == "Holding right →"
  wait(3s)
  expect replay_suspicion(tab) == seen and seen == "38"

  tab.press("escape")
  expect tab.count(css(".replay")) == 0 and tab.is_visible(role(:dialog, "Form I, print no. 1"))
  expect tab.is_focused("Watch it back")
  tab.click("Close")
  expect selected(tab) == ["Form III ☆☆☆"]
  expect tab.is_visible("Take the photograph")
}

test "watching a print back earns nothing, and Close returns to it" {
  set_time_limit(120s)
  tab = watch_back(:infants, [clean_dash])
  progress = tab.stored(:local, "progress")
  wait(13s)
  tab.click("Close")
  expect headline(tab) == "Both twins present!" and tab.count(css(".replay")) == 0
  expect album_heading(tab) == ["The album 1 print"]
  expect tab.stored(:local, "progress") == progress and progress is not none
}

// This is how a print was kept before there were replays.
const old_print = `{"id":"old","number":7,"class":"infants","outcome":{"lines":[{"name":"Alfie","column":208,"mark":{"verdict":"present","width":40}},{"name":"Archie","column":1144,"mark":{"verdict":"present","width":40}}],"conduct":"unseen","extra_faces":0}}`

test "a print from before there were replays opens as it did" {
  set_time_limit(120s)
  tab = begin(:infants)
  finish(tab)
  tab.click("Save")
  tab.store_file("pictures/old", tab.downloads()[0].body)
  tab.store_file("prints/old", old_print.bytes)
  wait(1s)
  tab.reload()
  tab.click("Open Infants, print no. 7")
  expect becomes_true(5s, () => tab.is_visible(css("dialog .frame img")))
  expect register_lines(tab) == ["Alfie Present", "Archie Present"]
  expect earned(tab) == ["Full register", "Never seen"]
  expect tab.texts(css(".summary button")) == ["Close", "Throw away", "Save"]
}

// These two were kept when a catch took 0.35 seconds, which they don't say.
const old_catch = `{"id":"old","number":7,"class":"form_two","outcome":{"lines":[{"name":"Tobi","column":156,"mark":{"verdict":"present","width":40}},{"name":"Femi","column":1872,"mark":{"verdict":"absent","width":0}}],"conduct":"caught","extra_faces":0},"holds":[{"side":"right","from":640,"to":1228}]}`
const old_glimpse = `{"id":"old","number":7,"class":"form_one","outcome":{"lines":[{"name":"Asha","column":156,"mark":{"verdict":"present","width":40}},{"name":"Anika","column":1560,"mark":{"verdict":"present","width":40}}],"conduct":"glimpsed","extra_faces":0},"holds":[{"side":"right","from":700,"to":1520}]}`

fn open_stored(record: Str, title: Str) -> BrowserTab {
  tab = open_game()
  tab.store_file("prints/old", record.bytes)
  expect becomes_true(5s, () => tab.is_visible("Open {title}"))
  tab.click("Open {title}")
  tab
}

fn watch_stored(record: Str, title: Str) -> BrowserTab {
  tab = open_stored(record, title)
  tab.click("Watch it back")
  tab
}

test "a print that was caught at 0.35 seconds is still caught there in its replay" {
  set_time_limit(120s)
  tab = watch_stored(old_catch, "Form II, print no. 7")
  expect replay_moments(tab)
    == ["2.5 s Tobi: present", "5.7 s Seen for 0.4 s", "6.1 s Caught", "15.2 s Femi: absent"]
  tab.click("6.1 s Caught")
  expect replay_suspicion(tab) == "100"
  tab.type("Time", "16.5")
  expect replay_names(tab) == ["✓ Tobi", "✗ Femi"]
}

test "a glimpse from when a catch took 0.35 seconds fills as much of the meter as it did" {
  set_time_limit(120s)
  tab = watch_stored(old_glimpse, "Form I, print no. 7")
  expect replay_moments(tab)
    == ["2.5 s Asha: present", "4.8 s Seen for 0.3 s", "13.8 s Anika: present"]
  tab.click("13.8 s Anika: present")
  expect replay_suspicion(tab) == "65"
}

test "a print that gives its teachers' patience is played back with that" {
  set_time_limit(120s)
  record = old_glimpse.replace(`"holds"`, `"patience":92,"holds"`)
  tab = watch_stored(record, "Form I, print no. 7")
  tab.click("13.8 s Anika: present")
  expect replay_suspicion(tab) == "50"
}

// These two were kept when any crease broke a face, which they don't say.
const old_thin_face = `{"id":"old","number":7,"class":"infants","outcome":{"lines":[{"name":"Alfie","column":208,"mark":{"verdict":"too_narrow","width":28}},{"name":"Archie","column":1144,"mark":{"verdict":"present","width":40}}],"conduct":"unseen","extra_faces":0},"holds":[{"side":"left","from":560,"to":612},{"side":"right","from":740,"to":1320}],"patience":120}`
const old_wide_face = `{"id":"old","number":7,"class":"infants","outcome":{"lines":[{"name":"Alfie","column":208,"mark":{"verdict":"present","width":33}},{"name":"Archie","column":1144,"mark":{"verdict":"present","width":40}}],"conduct":"unseen","extra_faces":0},"holds":[{"side":"left","from":516,"to":568},{"side":"right","from":578,"to":610},{"side":"right","from":740,"to":1320}],"patience":120}`

test "a print that was marked when any crease broke a face keeps its register, in its replay too" {
  set_time_limit(120s)
  (record, stamp, width, stars, moment, tag) = each(
    (old_thin_face, "Absent", "70%", 0, "absent", "✗"),
    (old_wide_face, "Present", "82%", 2, "present", "✓"),
  )
  tab = open_stored(record, "Infants, print no. 7")
  expect register_lines(tab) == ["Alfie {stamp}", "Archie Present"]
  expect widths(tab)[0] == "{width} of true width"
  expect earned(tab).size == stars
  tab.click("Watch it back")
  expect replay_moments(tab) == ["3.0 s Alfie: {moment}", "10.4 s Archie: present"]
  tab.type("Time", "12.3")
  expect replay_names(tab) == ["{tag} Alfie", "✓ Archie"]
}

// The rules of the time made these two from the same holds. The first is from when any crease broke
// a face, and the second from when a catch also took 0.35 seconds.
const older_print = `{"id":"older","number":8,"class":"form_one","outcome":{"lines":[{"name":"Asha","column":156,"mark":{"verdict":"too_narrow","width":25}},{"name":"Anika","column":1560,"mark":{"verdict":"present","width":40}}],"conduct":"glimpsed","extra_faces":0},"holds":[{"side":"left","from":480,"to":532},{"side":"right","from":1000,"to":1630},{"side":"right","from":1920,"to":2220}],"patience":120}`
const oldest_print = `{"id":"oldest","number":7,"class":"form_one","outcome":{"lines":[{"name":"Asha","column":156,"mark":{"verdict":"too_narrow","width":25}},{"name":"Anika","column":1560,"mark":{"verdict":"absent","width":0}}],"conduct":"caught","extra_faces":0},"holds":[{"side":"left","from":480,"to":532},{"side":"right","from":1000,"to":1630},{"side":"right","from":1920,"to":2220}]}`

test "prints of the same holds from three ages share an album, and each replays by its own rules" {
  set_time_limit(240s)
  tab = begin(:form_one)
  play(tab, [], until: 470)
  tab.set_frame_rate(100)
  play(tab, [Hold { side: :left, from: 480, to: 532 }], from: 470, until: 540, frame: 2)
  tab.set_frame_rate(20)
  holds = [Hold { side: :right, from: 1000, to: 1630 }, Hold { side: :right, from: 1920, to: 2220 }]
  play(tab, holds, from: 540, until: 2230)
  finish(tab)
  tab.store_file("prints/older", older_print.bytes)
  tab.store_file("prints/oldest", oldest_print.bytes)
  expect becomes_true(10s, () => album_heading(tab) == ["The album 3 prints"])
  tab.reload()

  prints: List<(Int, Text, Text, Int, Text, List<Text>)> = [
    (
      1,
      "Both twins present!",
      "110%",
      1,
      "80",
      ["2.5 s Asha: present", "7.9 s Seen for 0.5 s", "13.8 s Anika: present"],
    ),
    (
      8,
      "Asha is marked absent",
      "62%",
      0,
      "80",
      ["2.5 s Asha: absent", "7.9 s Seen for 0.5 s", "13.8 s Anika: present"],
    ),
    (
      7,
      "Caught behind the benches",
      "62%",
      0,
      "100",
      ["2.5 s Asha: absent", "7.9 s Seen for 0.4 s", "8.2 s Caught", "13.8 s Anika: absent"],
    ),
  ]
  for (number, words, width, stars, meter, listed) in prints {
    tab.click("Open Form I, print no. {number}")
    expect headline(tab) == words and earned(tab).size == stars
    expect widths(tab)[0] == "{width} of true width"
    tab.click("Watch it back")
    expect replay_moments(tab) == listed
    tab.type("Time", "15.6")
    expect replay_suspicion(tab) == meter
    tab.press("escape")
    tab.click("Close")
  }
}

test "a print can't be watched until the attempt that's under way has made its own" {
  set_time_limit(120s)
  tab = begin(:infants)
  finish(tab)
  tab.click("Take it again")
  tab.click("Open Infants, print no. 1")
  button = css("dialog button", text: "Watch it back")
  expect tab.is_disabled(button) and cue(tab) == "Paused. Nobody move."
  tab.click("Close")
  tab.click("Skip to the print")
  tab.click("Open Infants, print no. 1")
  expect tab.is_disabled(button)
  expect becomes_true(30s, () => tab.is_enabled(button))
  expect becomes_true(5s, () => album_heading(tab) == ["The album 2 prints"])
  tab.click(button)
  expect tab.texts(css(".replay h2")) == ["Replay Infants, print no. 1"]
}

const into_two_glances = Hold { side: :right, from: 640, to: 1560 }

const two_glimpses: List<Text> = [
  "2.5 s Tobi: present",
  "5.7 s Seen for 0.5 s",
  "7.6 s Seen for 0.2 s",
  "7.7 s Caught",
  "15.2 s Femi: absent",
]

test "the meter waits at two thirds for a second glimpse, and that catch outlasts a reload" {
  set_time_limit(120s)
  tab = begin(:form_two)
  for (from, until, level) in [(0, 1250, "67"), (1250, 1510, "67"), (1510, 1570, "100")] {
    play(tab, [into_two_glances], from: from, until: until)
    expect suspicion(tab) == level
  }

  finish(tab)
  expect headline(tab) == "Caught behind the benches"
  expect becomes_true(10s, () => tab.is_visible("Open Form II, print no. 1"))
  wait(1s)
  tab.reload()
  tab.click("Open Form II, print no. 1")
  tab.click("Watch it back")
  expect replay_moments(tab) == two_glimpses
}

test "the moments are listed and marked, and choosing one pauses there" {
  set_time_limit(120s)
  tab = watch_back(:form_two, [into_two_glances])
  expect replay_moments(tab) == two_glimpses
  track = tab.bounding_box(css(".marks"))
  marks = tab.bounding_boxes(css(".marks span"))

  // Layout is only true to a fraction of a pixel, so a mark is read to the nearest tick.
  ticks = marks.map(mark => ((mark.x + mark.width / 2.0 - track.x) / track.width * 3300.0).round())
  expect ticks.map(tick => (tick / 20.0).floor()) == [25.0, 57.0, 76.0, 77.0, 152.0]

  for (moment, time, level) in [
    ("7.7 s Caught", "7.7 s", "100"),
    ("7.6 s Seen for 0.2 s", "7.6 s", "68"),
    ("5.7 s Seen for 0.5 s", "5.7 s", "1"),
    ("2.5 s Tobi: present", "2.5 s", "0"),
  ] {
    tab.click(moment)
    wait(1s)
    expect replay_time(tab) == time and not is_playing(tab) and replay_suspicion(tab) == level
    expect tab.texts(css(".moments [aria-current=true]")) == [moment]
    tab.press("space")
    expect is_playing(tab)
  }
}

test "a replay keeps true speed after a catch, or half of it" {
  set_time_limit(120s)
  (is_halved, length) = each((false, 16.5s), (true, 33s))
  tab = watch_back(:form_two, [into_two_glances])
  tab.set_frame_rate(10)
  if is_halved { tab.click("Half speed") }
  wait(length - 0.1s)
  expect is_playing(tab)
  wait(0.3s)
  expect not is_playing(tab) and replay_time(tab) == "16.5 s"
}

// Whether the red of a tag is anywhere along this height of the stage, in each third of its width.
fn tags_along(tab: BrowserTab, y: F64) -> List<Bool> {
  stage = css(".replay .stage canvas")
  box = tab.bounding_box(stage)
  is_red = List.filled_by(30, i => {
    tab.color_at(stage, (F64(i) + 0.5) * box.width / 30.0, y * box.height / 480.0)
      == TestColor { r: 0xc0, g: 0x18, b: 0x0f, a: 255 }
  })

  is_red.chunks(10).map(third => third.has(true))
}

test "the teacher who sees the runner is pointed out, and not one behind a prefect" {
  set_time_limit(120s)
  tab = watch_back(:form_two, [into_two_glances])
  tab.resize(1500, 700)
  tab.click("5.7 s Seen for 0.5 s")
  wait(1.5s)
  expect tab.texts(css(".sighting")) == ["Seen by the teacher in the middle"]

  // The whole class is in view, and the teacher at the left end is glancing too.
  expect tags_along(tab, 154.0) == [false, true, false]
  tab.press("left")
  wait(0.5s)
  expect tags_along(tab, 154.0) == [false, false, false]
  expect not tab.has_text(css(".readout"), "Seen by")
}

test "a teacher who is off the screen is pointed out from its edge" {
  set_time_limit(120s)
  tab = watch_back(:form_one, [Hold { side: :right, from: 700, to: 1520 }])
  tab.resize(390, 800)
  tab.click("4.8 s Seen for 0.3 s")
  wait(1.5s)
  expect tab.texts(css(".sighting")) == ["Seen by the teacher on the right"]
  expect tags_along(tab, 54.0) == [false, false, true]
  tab.press("left")
  wait(0.5s)
  expect tags_along(tab, 54.0) == [false, false, false]
}
