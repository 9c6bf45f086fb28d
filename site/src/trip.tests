import test_tabs { BrowserTab, becomes_true, role, wait }
import ./screen { after_typing, grocery_count, opened, press_all, status, tally }

with test_tabs

fn with_two_bags() -> BrowserTab {
  tab = after_typing("b m 1 c c 2")
  expect becomes_true(6s, () => tally(tab)[0] == "5.3 kg")
  tab
}

fn is_as_packed(tab: BrowserTab) -> Bool { tally(tab) == ["5.3 kg", "4", "0", "0"] }

fn is_empty(tab: BrowserTab) -> Bool { tally(tab) == ["0.0 kg", "0", "0", "0"] }

fn is_offering(tab: BrowserTab) -> Bool { status(tab) == "Press N again to start over." }

test "the first N asks, and the second starts over" {
  set_time_limit(120s)
  tab = with_two_bags()
  tab.press("n")
  expect is_as_packed(tab) and is_offering(tab)
  wait(1s)
  tab.press("n")
  expect is_empty(tab) and not is_offering(tab)
}

test "N that's held down is one press, and one click on Start over is enough" {
  set_time_limit(120s)
  tab = with_two_bags()
  tab.key_down("n")
  for _ in 0..10 {
    wait(200ms)
    tab.key_repeat("n")
  }

  tab.key_up("n")
  expect is_as_packed(tab) and is_offering(tab)
  tab.click("Start over")
  expect is_empty(tab)
}

test "an N that comes four seconds later, or after another shortcut, only asks again" {
  set_time_limit(120s)
  tab = with_two_bags()
  tab.press("n")
  if each(true, false) { wait(4s) } else { tab.press("s") }
  expect not is_offering(tab)
  tab.press("n")
  expect is_as_packed(tab) and is_offering(tab)
}

test "the offer lasts three real seconds, in slow motion too" {
  set_time_limit(120s)
  (pause, is_in_time) = each((2.9s, true), (3.1s, false))
  tab = after_typing("c")
  if each(false, true) { tab.press("s") }
  tab.press("n")
  wait(pause)
  expect is_offering(tab) == is_in_time
  tab.press("n")
  expect grocery_count(tab) == if is_in_time { 0 } else { 1 }
}

test "a new trip doesn't inherit the offer, however it was begun" {
  tab = opened()
  tab.press("n")
  match each("key", "button", "list") {
    "key" => tab.press("n")
    "button" => tab.click("Start over")
    else => tab.type("Shopping", "All corners")
  }

  tab.click("Pack melon")
  wait(500ms)
  tab.press("n")
  expect is_offering(tab) and tab.is_visible("4.0 kg in the open bag")
}

test "one N only asks, whichever control has the focus" {
  set_time_limit(120s)
  tab = after_typing("c")
  wait(100ms)
  tab.press_in(each("Shopping", "Start over", "Pack can"), "n")
  expect is_offering(tab) and grocery_count(tab) == 1
}

test "a later notice doesn't hide the offer, and the offer doesn't hide why the hand waits" {
  tab = after_typing("o 1 2 n")
  wait(2.5s)
  expect is_offering(tab)
  wait(1s)
  expect status(tab) == "Put something in the open bag first."
  press_all(tab, "o w n")
  wait(100ms)
  expect status(tab) == "Press N again to start over. Waiting at the car to finish packing."
}

test "N asks on the way, and at the door one is enough, with or without the receipt" {
  set_time_limit(120s)
  tab = after_typing("o 1 r")
  expect becomes_true(10s, () => tab.is_visible("7 m to the door"))
  tab.press("n")
  expect is_offering(tab) and grocery_count(tab) == 1
  expect becomes_true(10s, () => tab.is_visible(role(:dialog)))
  expect not is_offering(tab)
  if each(true, false) { tab.click("Look around") }
  tab.press("n")
  expect is_empty(tab) and tab.is_visible("10 m to the door") and not tab.is_visible(role(:dialog))
}

test "starting over brings back the chosen load, and forgets orders that were waiting" {
  tab = after_typing("", load: "Oranges were on sale")
  for button in ["Pack can", "Pack can", "Pack can", "Walk", "Start over"] { tab.click(button) }
  wait(1s)
  expect tally(tab) == ["10.8 kg", "36", "0", "0"] and tab.is_visible("Walk")
}

test "slow motion keeps a grocery in the air for longer" {
  tab = opened()
  tab.press("s")
  expect tab.attribute("Slow motion", "aria-pressed") == "true"
  tab.press("c")
  wait(300ms)
  expect tally(tab)[2] == "1"
  tab.click("Slow motion")
  wait(300ms)
  expect tally(tab)[2] == "0"
}
