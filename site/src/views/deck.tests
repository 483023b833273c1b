import test_tabs { BrowserTab, css, wait }
import ../player { begin, finish, open_game }
import ../screen { column_of, cue, earned }

with test_tabs

fn has_reached(tab: BrowserTab, name: Str) -> Bool {
  place = column_of(tab, css("figcaption span", text: name), 2496)
  (column_of(tab, css(".runner"), 2496) - place).abs() < 52.0
}

test "a player who acts on the cue's words a quarter of a second later gets a full register" {
  set_time_limit(300s)
  tab = begin(:whole_school)

  // There's an entry for each frame, and a quarter of a second is five of them.
  var means_to_hold = List.filled(6, false)
  for frame in 0..420 {
    words = cue(tab)
    is_holding = means_to_hold[frame + 5]
    means_to_hold.push(
      if words.strip_prefix("Let go at ") is some(place) {
        is_holding and not has_reached(tab, place.cut('\'').0)
      } else {
        words.starts_with("Now!")
      }
    )

    if means_to_hold[frame + 1] and not means_to_hold[frame] { tab.key_down("space") }
    if means_to_hold[frame] and not means_to_hold[frame + 1] { tab.key_up("space") }
    wait(50ms)
  }

  finish(tab)
  expect earned(tab).has("Full register")
}

test "a run button lets go even if the pointer has slid off it" {
  tab = open_game()
  tab.click("Take the photograph")
  tab.point_at("Hold to run left", 10.0, 10.0)
  tab.pointer_down()
  wait(1s)
  expect cue(tab) == "Let go at Alfie's place."
  tab.point_at("Hold to run left", 300.0, -200.0)
  tab.pointer_up()
  wait(1.2s)
  expect cue(tab) == "You're Alfie. Keep still until the light has passed."
}
