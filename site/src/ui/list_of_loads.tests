// Which keys the list of loads takes. A new load throws the trip away.
import test_tabs { BrowserTab, becomes_true, css, role, wait }
import ../screen { grocery_count, has_hand_at, opened, press_all, tally, wait_to_leave }

with test_tabs

fn after_a_look_at_the_list() -> BrowserTab {
  tab = opened()
  tab.click("Shopping")
  tab.press("escape")
  tab
}

fn is_under_way(tab: BrowserTab, weight: Str) -> Bool {
  tab.value("Shopping") == "usual" and tab.is_disabled("Pack can") and tally(tab)[0] == weight
}

test "a look at the list of loads doesn't let the next key throw the trip away" {
  tab = opened()
  tab.click("Pack melon")
  tab.click("Shopping")
  tab.press("escape")
  tab.press(each("o", "right"))
  wait(1s)
  expect tab.value("Shopping") == "usual" and tab.has_text(css(".hook h2"), "4.")
}

test "whichever control has the focus, the keys pack and don't change the load" {
  set_time_limit(120s)
  tab = opened()
  tab.focus(each("Shopping", "Start over", "Mute", "Pack can", "Hook on ring", "Walk"))
  press_all(tab, "o c b m e a t")
  wait(1.5s)
  expect tab.value("Shopping") == "usual" and grocery_count(tab) == 21
}

test "the arrows swing the hand once the list of loads has been clicked and closed" {
  tab = opened()
  tab.click("Shopping")
  tab.press(each("escape", "enter"))
  tab.key_down("right")
  wait(1s)
  expect tab.value("Shopping") == "usual" and has_hand_at(tab, 37.0, 0.0)
}

test "the arrows choose a load while the list is open, or if it was reached by the keyboard" {
  tab = opened()
  if each(true, false) {
    tab.click("Shopping")
    press_all(tab, "down enter")
  } else {
    tab.press_in("Shopping", "down")
  }

  expect tab.value("Shopping") == "oranges" and grocery_count(tab) == 36
}

test "after the help, an arrow swings the hand, and no key ends the trip" {
  set_time_limit(120s)
  tab = after_a_look_at_the_list()
  press_all(tab, "e 4 w")
  wait_to_leave(tab)

  tab.press("w")
  press_all(tab, "? escape")
  tab.key_down("right")
  wait(1s)
  expect is_under_way(tab, "14.3 kg") and has_hand_at(tab, 35.0, 0.0)
  for key in ["end", "pagedown", "home", "pageup"] {
    tab.press(key)
    expect is_under_way(tab, "14.3 kg")
  }
}

test "after a receipt, an arrow doesn't end the second trip" {
  set_time_limit(120s)
  tab = after_a_look_at_the_list()
  tab.press("r")
  expect becomes_true(10s, () => tab.is_visible(role(:dialog)))
  tab.click("Shop again")
  press_all(tab, "c 4 w")
  wait_to_leave(tab)
  tab.press("down")
  expect is_under_way(tab, "11.3 kg")
}

test "End and Page Down leave the load alone, with nothing in between" {
  tab = after_a_look_at_the_list()
  tab.press(each("end", "pagedown"))
  expect tab.value("Shopping") == "usual"
}

test "an arrow chooses a load once the list is reached with Tab, even if it was clicked before" {
  tab = if each(true, false) { after_a_look_at_the_list() } else { opened() }
  if tab.is_focused("Shopping") { press_all(tab, "tab shift+tab") } else { tab.press("tab") }

  tab.press("down")
  expect tab.value("Shopping") == "oranges" and grocery_count(tab) == 36
}

type Step = click | tap | tab_while_open | tab_away_and_back | help | tab_in_help | other_window

// Each step leaves the list closed, and with the focus.
fn take_step(tab: BrowserTab, step: Step) {
  if step is :click | :tab_while_open { tab.click("Shopping") }
  if step == :tap { tab.tap("Shopping") }

  // This is all that the list hears while another window or tab is visited.
  if step == :other_window {
    tab.press("alt+tab")
    tab.fire_event("Shopping", "blur")
    tab.fire_event("Shopping", "focus")
  }

  keys = match step {
    :click | :tap => "escape"
    :tab_while_open => "tab"
    :tab_away_and_back => "tab shift+tab"
    :help => "? escape"
    :tab_in_help => "? tab escape"
    :other_window => "ctrl+tab"
  }

  press_all(tab, keys)
  expect tab.is_focused("Shopping")
}

// These would move a closed list from its middle load, if it took them.
const moving_keys = "up down left right home end pageup pagedown t shift+end ctrl+home"

test "whatever has come between, a closed list takes keys just if it was last reached with Tab" {
  set_time_limit(120s)
  reach = each(Step.click, :tap, :tab_away_and_back)
  tab = opened()
  tab.set_frame_rate(1)
  for between in Step.all {
    tab.type("Shopping", "All corners")
    for step in [Step.click, reach, between] { take_step(tab, step) }
    last_reach = if between is :help | :tab_in_help | :other_window { reach } else { between }
    if last_reach == :tab_away_and_back {
      tab.press("end")
      expect tab.value("Shopping") == "nothing"
      continue
    }

    for key in moving_keys.words() {
      tab.press(key)
      expect tab.value("Shopping") == "corners"
    }
  }
}
