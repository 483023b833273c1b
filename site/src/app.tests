import test_tabs { TestColor, css, open_tab }

test "the class is drawn on the lawn" with test_tabs {
  tab = open_tab("/")
  expect tab.color_at(css("canvas"), 5.0, 450.0) == TestColor { r: 131, g: 163, b: 98, a: 255 }
}
