import test_tabs { BrowserTab, becomes_true, css, role, wait }
import ../screen { after_typing, grips, opened, stage }

with test_tabs

fn walk_home(tab: BrowserTab) {
  tab.click("Walk")
  expect becomes_true(25s, () => tab.is_visible(role(:dialog)))
}

test "a careful walk brings everything in, and the record outlasts a reload" {
  set_time_limit(180s)
  tab = opened()
  walk_home(tab)
  expect tab.texts(css(".receipt h2")) == ["One trip!"] and grips(tab) == [100, 100, 100, 100]
  expect tab.texts(css(".goods div"))
    == ["10 Oranges 3.0 kg", "4 Cans 4.0 kg", "1 Box 1.2 kg", "1 Milk 2.1 kg", "Brought in 10.3 kg"]
  expect tab.texts(css(".damage dd")) == ["0", "0", "0", "0", "16.7 s"]
  expect tab.is_visible("Your heaviest single trip yet!")
  tab.click("Look around")
  wait(500ms)
  expect not tab.is_visible(role(:dialog)) and tab.is_disabled("Walk") and tab.is_visible("Home")

  // The second trip is heavier, but leaves a can on the ground.
  tab.reload()
  for button in ["Pack melon", "Hook on pinky", "Pack can", "Hook on pinky"] { tab.click(button) }
  wait(4s)
  tab.click(css("[aria-label^='Drop the 1.0 kg bag']"))
  walk_home(tab)
  expect tab.texts(css(".receipt h2")) == ["That's a second trip."]
  expect tab.texts(css(".total dd")) == ["14.3 kg"] and tab.texts(css(".damage dd"))[0] == "1"
  expect tab.is_visible("Your heaviest single trip is 10.3 kg.")
  tab.click("Shop again")
  expect tab.is_visible("10 m to the door") and tab.is_enabled("Pack can")
}

test "Stop stops, and there's no more packing once the car is behind" {
  tab = opened()
  tab.click("Walk")
  wait(2s)
  tab.click("Stop")
  wait(3s)
  expect tab.is_visible("9 m to the door") and tab.is_visible("Walk")
  expect tab.is_disabled("Pack can") and tab.count("Hook on pinky") == 0
}

test "a drag that the receipt interrupts doesn't hold the hand on the next trip" {
  set_time_limit(120s)
  tab = opened()
  tab.click("Run")
  tab.finger_down(stage(), 500.0, 200.0)
  expect tab.count(css(".dragging")) == 1
  expect becomes_true(10s, () => tab.is_visible(role(:dialog)))
  tab.press("enter")
  expect tab.is_visible("10 m to the door") and tab.count(css(".dragging")) == 0
}

test "one orange beats a lighter record, and leaves an equal or a heavier one as it was" {
  set_time_limit(180s)
  (was, now, sentence) = each(
    ("200", "300", "Your heaviest single trip yet!"),
    ("300", "300", "Your heaviest single trip is 0.3 kg."),
    ("9000", "9000", "Your heaviest single trip is 9.0 kg."),
  )

  tab = after_typing("")
  for button in ["Pack orange", "Hook on index", "Run"] { tab.click(button) }

  // Another tab sets the record while this one is on its way.
  tab.store(:local, "heaviest trip", was)
  expect becomes_true(15s, () => tab.is_visible(role(:dialog)))
  expect tab.texts(css(".receipt h2")) == ["One trip!"] and tab.texts(css(".record")) == [sentence]
  expect tab.stored(:local, "heaviest trip") == now
}

test "the receipt lists an overloaded bag's handles and groceries as lost, and sets no record" {
  set_time_limit(120s)
  tab = after_typing("o 4 m m m 1 r")
  expect becomes_true(20s, () => tab.is_visible(role(:dialog)))
  expect tab.texts(css(".goods div")) == ["1 Orange 0.3 kg", "Brought in 0.3 kg"]
  expect tab.texts(css(".damage div"))
    == ["Left behind 3", "Handles snapped 2", "Holes 0", "Fingers gave out 0", "Time 7.4 s"]
  expect tab.texts(css(".record")) == ["Leave nothing behind to set a record."]
  expect tab.stored(:local, "heaviest trip") is none
}
