import test_tabs { BrowserTab, css, wait }
import ../player { choose_class, finish, hold, open_game }

with test_tabs

// The columns at the middles of what the selector matches, on a print of this width.
fn columns_of(tab: BrowserTab, selector: Str, width: F64) -> List<F64> {
  film = tab.bounding_box(css("#print"))
  tab.bounding_boxes(css(selector))
    .map(box => (box.x + box.width / 2.0 - film.x) * width / film.width)
}

// A pixel of the strip is about five columns.
fn are_near(columns: [F64], expected: [F64]) -> Bool {
  columns.size == expected.size
    and List
      .filled_by(columns.size, i => (columns[i] - expected[i]).abs())
      .all(error => error < 6.0)
}

test "the strip shows where the slit, the runner and the places are" {
  set_time_limit(120s)
  tab = open_game()
  tab.click("Take the photograph")
  hold(tab, "space", 1.5s)
  wait(1s)
  expect are_near(columns_of(tab, ".slit", 1352.0), [125.0])
  expect are_near(columns_of(tab, ".runner", 1352.0), [676.0])
  expect are_near(columns_of(tab, "figcaption span", 1352.0), [208.0, 1144.0])
}

test "a blank print shows the camera's route" {
  tab = open_game()
  choose_class(tab, "Whole School")
  expect tab.texts(css(".pass .arrow")) == ["→", "←", "→"]
  expect are_near(columns_of(tab, ".pass", 2496.0), [364.0, 2054.0, 1170.0])
}

test "the strip only says where the print will appear until the light starts" {
  set_time_limit(120s)
  tab = open_game()
  for button in ["Take the photograph", "Take it again"] {
    tab.click(button)
    wait(1.4s)
    expect tab.is_visible("Your print appears here")
    wait(0.2s)
    expect not tab.is_visible("Your print appears here")
    finish(tab)
  }
}
