import test_tabs { BrowserTab, TestColor, wait }
import ../player { choose_class, open_game }
import ../screen { picture }

with test_tabs

type Light = plain | amber | red

// The runner keeps to their own place in these tests, so the view starts at column 0.
fn color_at(tab: BrowserTab, column: Int, y: Int) -> TestColor {
  scale = tab.bounding_box(picture).height / 480.0
  tab.color_at(picture, F64(column) * scale, F64(y) * scale)
}

fn lane(tab: BrowserTab, columns: [Int]) -> List<TestColor> {
  columns.map(column => color_at(tab, column, 85))
}

// What has fallen on each point since it had the color in `unlit`.
fn lights(unlit: [TestColor], now: [TestColor]) -> List<Light> {
  List.filled_by(now.size, i => {
    if now[i] == unlit[i] { :plain } else if now[i].g < unlit[i].g - 40 { :red } else { :amber }
  })
}

test "a glance to the left is drawn on that side, as far as the teacher's reach" {
  set_time_limit(120s)
  tab = open_game()
  choose_class(tab, "Form I")
  tab.click("Take the photograph")

  // The teacher is at column 1430 and can see to 546. The glance is from 3.6 seconds to 5.1.
  columns = [536, 556, 1370, 1480]
  wait(0.5s)
  unlit = lane(tab, columns)
  wait(3s)
  expect lights(unlit, lane(tab, columns)) == [:plain, :amber, :amber, :plain]
  wait(0.2s)
  expect lights(unlit, lane(tab, columns)) == [:plain, :red, :red, :plain]
  wait(1.5s)
  expect lane(tab, columns) == unlit
}

test "a glance only gets past a prefect while they're drawn bent down, and after a warning" {
  set_time_limit(120s)
  tab = open_game()
  choose_class(tab, "Form V")
  tab.click("Take the photograph")

  // The prefect at column 182 is out of the way from 2.3 seconds to 3.5.
  wait(1.2s)
  (unlit, blazer) = (lane(tab, [470]), color_at(tab, 170, 124))
  expect blazer == TestColor { r: 0x35, g: 0x59, b: 0x4b, a: 255 }
  wait(1s)
  expect lights(unlit, lane(tab, [470])) == [:amber]
  wait(0.2s)
  expect lights(unlit, lane(tab, [470])) == [:red] and color_at(tab, 170, 124).r > 150
  wait(1.7s)
  expect lane(tab, [470]) == unlit and color_at(tab, 170, 124) == blazer
}

test "a glance is amber and then red, and stops at a prefect" {
  set_time_limit(120s)
  tab = open_game()
  choose_class(tab, "Form II")
  tab.click("Take the photograph")

  // The teacher is at column 26 and the prefect at 338. The view starts at column 0 here.
  scale = tab.bounding_box(picture).height / 480.0
  (before, beyond, y) = (150.0 * scale, 470.0 * scale, 85.0 * scale)
  wait(0.5s)
  (plain, hidden) = (tab.color_at(picture, before, y), tab.color_at(picture, beyond, y))
  wait(3s)
  amber = tab.color_at(picture, before, y)
  expect amber.b < plain.b - 20 and amber.g > plain.g - 20
  wait(1s)
  red = tab.color_at(picture, before, y)
  expect red.g < plain.g - 50 and red.r > plain.r
  expect tab.color_at(picture, beyond, y) == hidden
}
