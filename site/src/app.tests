import test_tabs { becomes_true, css, role, wait }
import ./screen {
  after_typing, finger_loads, grocery_count, has_hand_at, opened, press_all, receipt_at_door,
  status, tally, time_on_receipt, wait_to_leave,
}

with test_tabs

test "the page opens with three bags on the hand" {
  tab = opened()
  expect tally(tab) == ["10.3 kg", "16", "0", "0"] and has_hand_at(tab, 0.0, 0.0)
}

test "two cans and a milk get home in one trip, whose record outlasts a lighter one" {
  set_time_limit(240s)
  tab = after_typing("c c 1 m w")
  expect tab.has_text(css(".hook h2"), "Hook") and tab.is_visible("13 spare bags")
  wait_to_leave(tab)
  expect finger_loads(tab) == ["2.0 kg", "2.1 kg", "0.0 kg", "0.0 kg"]
  expect status(tab) == "Your middle finger took the last bag."
  expect tab.is_visible("No going back now") and tab.texts(css(".hook h2")) == ["Pass"]
  expect receipt_at_door(tab)[..3] == ["One trip!", "4.1 kg", "Left behind 0"]
  expect tab.texts(css(".goods div")) == ["2 Cans 2.0 kg", "1 Milk 2.1 kg", "Brought in 4.1 kg"]
  expect time_on_receipt(tab) == "16.7 s" and tab.is_visible("Your heaviest single trip yet!")

  tab.press("space")
  expect tally(tab) == ["0.0 kg", "0", "0", "0"] and tab.is_visible("13 spare bags")
  press_all(tab, "o w")
  expect receipt_at_door(tab)[1] == "0.3 kg"
  expect tab.is_visible("Your heaviest single trip is 4.1 kg.")
  tab.press("escape")
  expect not tab.is_visible(role(:dialog)) and finger_loads(tab)[1] == "0.3 kg"
  expect status(tab) == "Home at last. Start over for another trip."
}

test "enough jiggling spills the groceries, and every one is still counted" {
  set_time_limit(120s)
  tab = opened()
  for _ in 0..8 {
    tab.click("Jiggle")
    wait(1.4s)
    expect grocery_count(tab) == 16
  }

  expect tally(tab)[3] != "0"
}

test "a handle that snaps is announced, and its gauge shows it" {
  set_time_limit(120s)
  tab = opened()
  tab.click("Run")
  expect becomes_true(7s, () => status(tab).contains("A handle has let go"))
  expect tab.count(css(".snapped")) == 1
  expect (tab.attribute(css("button.slot:has(.snapped)"), "aria-label") else "").contains("4.6 kg")
}
