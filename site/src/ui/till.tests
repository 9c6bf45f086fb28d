import test_tabs { BrowserTab, becomes_true, css, role, wait }
import ../screen { opened, stage }

with test_tabs

fn walk_home(tab: BrowserTab) {
  tab.click("Walk")
  expect becomes_true(25s, () => tab.is_visible(role(:dialog)))
}

test "a careful walk brings everything in, and the record outlasts a reload" {
  set_time_limit(180s)
  tab = opened()
  walk_home(tab)
  expect tab.texts(css(".receipt h2")) == ["One trip!"]
  expect tab.texts(css(".goods div"))
    == ["10 Oranges 3.0 kg", "4 Cans 4.0 kg", "1 Box 1.2 kg", "1 Milk 2.1 kg", "Brought in 10.3 kg"]
  expect tab.texts(css(".damage dd")) == ["0", "0", "0", "16.7 s"]
  expect tab.is_visible("Your heaviest single trip yet!")
  tab.click("Look around")
  wait(500ms)
  expect not tab.is_visible(role(:dialog)) and tab.is_disabled("Walk") and tab.is_visible("Home")

  // The second trip is heavier, but leaves a can on the rack.
  tab.reload()
  for button in ["Pack melon", "Hook on pinky", "Pack can"] { tab.click(button) }
  wait(3s)
  walk_home(tab)
  expect tab.texts(css(".receipt h2")) == ["That's a second trip."]
  expect tab.texts(css(".total dd")) == ["14.3 kg"] and tab.texts(css(".damage dd"))[0] == "1"
  expect tab.is_visible("Your heaviest single trip is 10.3 kg.")
  tab.click("Shop again")
  expect tab.is_visible("10 m to the door") and tab.is_enabled("Pack can")
}

test "Stop stops, and there's no more packing once the car is behind" {
  tab = opened()
  tab.click("Walk")
  wait(2s)
  tab.click("Stop")
  wait(3s)
  expect tab.is_visible("9 m to the door") and tab.is_visible("Walk")
  expect tab.is_disabled("Pack can") and tab.is_disabled("Hook on pinky")
}

test "a drag that the receipt interrupts doesn't hold the hand on the next trip" {
  set_time_limit(120s)
  tab = opened()
  tab.click("Run")
  tab.finger_down(stage(), 500.0, 200.0)
  expect tab.count(css(".dragging")) == 1
  expect becomes_true(10s, () => tab.is_visible(role(:dialog)))
  tab.press("enter")
  expect tab.is_visible("10 m to the door") and tab.count(css(".dragging")) == 0
}
