import test_tabs { css, open_tab, wait }

with test_tabs

test "the hand is painted" {
  tab = open_tab("/")
  wait(100ms)
  expect tab.color_at(css(".stage"), 770.0, 120.0).r > 200
}
