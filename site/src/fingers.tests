// Tiring and passing on the page, from the keys to the receipt.
import test_tabs { BrowserTab, becomes_true, css, role, wait }
import ./screen { after_typing, finger_loads, opened, receipt_at_door, status, wait_to_leave }

with test_tabs

// Sees that the status line comes to say this after `time`, to within 0.2 seconds.
fn expect_after(tab: BrowserTab, time: Duration, sentence: Str) {
  wait(time - 200ms)
  expect status(tab) != sentence
  wait(300ms)
  expect status(tab) == sentence
}

test "two melons slip from the pinky at seven seconds, and fall at ten" {
  set_time_limit(240s)
  tab = after_typing("e 4 e 4")
  wait(30s)
  tab.press("w")
  wait_to_leave(tab)
  expect_after(tab, 7s, "Your pinky finger is slipping.")
  expect finger_loads(tab)[3] == "8.0 kg"
  expect_after(tab, 2.9s, "Your pinky finger gave out.")
  expect finger_loads(tab)[3] == "0.0 kg"
  wait(2s)
  expect status(tab) == "Your pinky finger gave out."
  expect receipt_at_door(tab) == [
    "Well, you made it home.",
    "0.0 kg",
    "Left behind 2",
    "Handles snapped 0",
    "Holes 0",
    "Fingers gave out 1",
  ]
}

fn with_big_shop() -> BrowserTab {
  tab = opened()
  tab.type("Shopping", "The big shop")
  tab.press_in("Jiggle", "w")
  wait_to_leave(tab)
  tab
}

test "the big shop is too much for the ring finger" {
  set_time_limit(240s)
  tab = with_big_shop()
  expect finger_loads(tab)[2] == "9.2 kg"
  expect_after(tab, 11.9s, "Your ring finger gave out.")
  receipt = receipt_at_door(tab)
  expect receipt[..3] == ["That's a second trip.", "16.5 kg", "Left behind 4"]
  expect receipt[5] == "Fingers gave out 1"
}
