// Which keys the list of loads takes. A new load throws the trip away.
import test_tabs { BrowserTab, becomes_true, role, wait }
import ./screen { grocery_count, has_hand_at, opened, tally, wait_to_leave }

with test_tabs

fn after_a_look_at_the_list() -> BrowserTab {
  tab = opened()
  tab.click("Shopping")
  tab.press("escape")
  tab
}

fn is_under_way(tab: BrowserTab, weight: Str) -> Bool {
  tab.value("Shopping") == "usual" and tab.is_disabled("Pack can") and tally(tab)[0] == weight
}

test "after the help, an arrow swings the hand, and no key ends the trip" {
  set_time_limit(120s)
  tab = after_a_look_at_the_list()
  for key in "e 4 w".words() { tab.press(key) }
  wait_to_leave(tab)

  tab.press("w")
  for key in ["?", "escape"] { tab.press(key) }
  tab.key_down("right")
  wait(1s)
  expect is_under_way(tab, "14.3 kg") and has_hand_at(tab, 35.0, 0.0)
  for key in ["end", "pagedown", "home", "pageup"] {
    tab.press(key)
    expect is_under_way(tab, "14.3 kg")
  }
}

test "after a receipt, an arrow doesn't end the second trip" {
  set_time_limit(120s)
  tab = after_a_look_at_the_list()
  tab.press("r")
  expect becomes_true(10s, () => tab.is_visible(role(:dialog)))
  tab.click("Shop again")
  for key in "c 4 w".words() { tab.press(key) }
  wait_to_leave(tab)
  tab.press("down")
  expect is_under_way(tab, "11.3 kg")
}

test "End and Page Down leave the load alone, with nothing in between" {
  tab = after_a_look_at_the_list()
  tab.press(each("end", "pagedown"))
  expect tab.value("Shopping") == "usual"
}

test "an arrow chooses a load once the list is reached with Tab, even if it was clicked before" {
  tab = if each(true, false) { after_a_look_at_the_list() } else { opened() }
  if tab.is_focused("Shopping") {
    for key in ["tab", "shift+tab"] { tab.press(key) }
  } else {
    tab.press("tab")
  }

  tab.press("down")
  expect tab.value("Shopping") == "oranges" and grocery_count(tab) == 36
}
