// The last bag on the page, from the keys to the receipt.
import test_tabs { BrowserTab, becomes_true, css, wait }
import ./screen {
  after_typing, drag_from_dock, finger_loads, grocery_count, opened, point_at, press_all,
  receipt_at_door, status, time_on_receipt, wait_to_leave,
}

with test_tabs

fn expect_taken_by(tab: BrowserTab, finger: Str) {
  expect becomes_true(10s, () => status(tab).contains("took the last bag"))
  expect status(tab)
    == "Your {finger} finger took the last bag. Waiting at the car to finish packing."
  expect tab.is_enabled("Pack can")
}

fn expect_one_trip(tab: BrowserTab, weight: Str) {
  wait_to_leave(tab)
  expect receipt_at_door(tab)[..3] == ["One trip!", weight, "Left behind 0"]
}

fn bag_count(tab: BrowserTab) -> Int { tab.count(css("button.slot")) }

test "two cans come along on the middle finger, and the wait isn't timed" {
  set_time_limit(180s)
  (key, time) = each(("w", "16.7 s"), ("r", "7.4 s"))
  tab = after_typing("c c {key}")
  expect_taken_by(tab, "middle")
  expect finger_loads(tab) == ["0.0 kg", "2.0 kg", "0.0 kg", "0.0 kg"]
  wait_to_leave(tab)
  expect status(tab) == "Your middle finger took the last bag."
  expect_one_trip(tab, "2.0 kg")
  expect time_on_receipt(tab) == time
}

test "the finger with the most to spare takes the last bag, and a tie goes toward the thumb" {
  set_time_limit(240s)
  (keys, finger, loads, weight) = each(
    ("c 2 m w", "index", "2.1 kg, 1.0 kg, 0.0 kg, 0.0 kg", "3.1 kg"),
    ("e 1 e o 2 m 3 c w", "pinky", "4.0 kg, 4.3 kg, 2.1 kg, 1.0 kg", "11.4 kg"),
  )

  tab = after_typing(keys)
  expect_taken_by(tab, finger)
  expect finger_loads(tab).join(", ") == loads
  wait_to_leave(tab)
  expect receipt_at_door(tab)[1..3] == [weight, "Left behind 0"]
}

test "the usual brings an extra can along, and without one it sets off at once" {
  set_time_limit(240s)
  tab = opened()
  press_all(tab, "c w")
  expect_taken_by(tab, "middle")
  expect finger_loads(tab) == ["3.3 kg", "3.4 kg", "4.6 kg", "0.0 kg"]
  expect_one_trip(tab, "11.3 kg")
  tab.click("Shop again")
  tab.press("w")
  wait(800ms)
  expect tab.is_disabled("Pack can") and bag_count(tab) == 3
  expect_one_trip(tab, "10.3 kg")
}

test "what's packed just after Walk goes in the same last bag" {
  set_time_limit(120s)
  tab = after_typing("c w o o")
  expect_taken_by(tab, "middle")
  expect finger_loads(tab)[1] == "1.6 kg"
  expect_one_trip(tab, "1.6 kg")
  expect bag_count(tab) == 1
}

test "nothing is said of a last bag that was hooked by hand" {
  set_time_limit(120s)
  tab = after_typing("c 1 w")
  for _ in 0..80 {
    expect not status(tab).contains("last bag")
    wait(50ms)
  }

  expect finger_loads(tab) == ["1.0 kg", "0.0 kg", "0.0 kg", "0.0 kg"] and bag_count(tab) == 1
  expect tab.is_disabled("Pack can")
}

test "Stop leaves the last bag on the rack, until Walk is pressed again" {
  set_time_limit(120s)
  tab = after_typing("o o o o o o w w")
  wait(5s)
  expect tab.is_visible("1.8 kg in the open bag") and bag_count(tab) == 0
  expect tab.is_enabled("Pack can")
  tab.press("w")
  expect_taken_by(tab, "middle")
  expect_one_trip(tab, "1.8 kg")
}

test "a can that was dragged from the dock comes along when Run is clicked" {
  set_time_limit(120s)
  tab = after_typing("")
  drag_from_dock(tab, "can", 0.0, -12.0)
  wait(1s)
  tab.pointer_up()
  wait(1.5s)
  tab.click("Run")
  expect_taken_by(tab, "middle")
  expect_one_trip(tab, "1.0 kg")
}

test "the status line says so when every finger is full" {
  set_time_limit(120s)
  tab = after_typing("o 4 o w", load: "The big shop")
  wait_to_leave(tab)
  expect status(tab) == "No finger had room for the last bag." and bag_count(tab) == 8
}

test "a bag that a full finger has refused is still the last bag" {
  set_time_limit(180s)
  tab = after_typing("c 1 c 1 c 1")
  expect becomes_true(10s, () => status(tab) == "Your index finger has two bags already.")
  expect finger_loads(tab)[0] == "2.0 kg" and tab.is_visible("1.0 kg in the open bag")
  tab.press("w")
  expect_taken_by(tab, "middle")
  expect_one_trip(tab, "3.0 kg")
}

test "a last bag that breaks on its way up doesn't stop the hand" {
  set_time_limit(180s)
  tab = after_typing("e e c w")
  wait_to_leave(tab)
  expect receipt_at_door(tab)[..4]
    == ["Well, you made it home.", "0.0 kg", "Left behind 3", "Handles snapped 2"]
  expect time_on_receipt(tab) == "16.7 s"
}

test "the hand waits for a can that's been lifted out of the open bag, and then brings it" {
  set_time_limit(180s)
  tab = after_typing("c")
  wait(1s)
  point_at(tab, -9.0, -7.0)
  tab.pointer_down()
  point_at(tab, 0.0, -60.0)
  tab.press("w")
  wait(3s)
  expect tab.is_enabled("Pack can") and status(tab) == "Waiting at the car to finish packing."
  expect tab.is_visible("0.0 kg in the open bag")
  tab.pointer_up()
  expect_taken_by(tab, "middle")
  expect_one_trip(tab, "1.0 kg")
  expect time_on_receipt(tab) == "16.7 s"
}

fn drop_can_at(tab: BrowserTab, x: F64, y: F64) {
  drag_from_dock(tab, "can", x, y)
  wait(500ms)
  tab.pointer_up()
}

test "a finger waits for a can that has just been dropped in the bag, and not for one beside it" {
  set_time_limit(120s)
  refusal = "Put something in the open bag first."
  tab = after_typing("")
  drop_can_at(tab, 0.0, -28.0)
  wait(100ms)
  tab.press("1")
  for _ in 0..40 {
    wait(50ms)
    expect status(tab) != refusal
  }

  expect finger_loads(tab) == ["1.0 kg", "0.0 kg", "0.0 kg", "0.0 kg"]
  tab.click("Start over")
  drop_can_at(tab, 110.0, -40.0)
  tab.press("1")
  wait(50ms)
  expect status(tab) == refusal and bag_count(tab) == 0
}

test "no new bag opens while a hanging one is held by the rack, and Walk waits for that" {
  set_time_limit(240s)
  tab = after_typing("")
  tab.key_down("left")
  wait(1s)
  press_all(tab, "c 1 c w")
  wait(10s)
  expect grocery_count(tab) == 1 and not tab.has_text(css(".hook h2"), "in the open bag")
  expect status(tab) == "Waiting at the car to finish packing."
  tab.key_up("left")
  expect_taken_by(tab, "middle")
  expect_one_trip(tab, "2.0 kg")
  expect time_on_receipt(tab) == "16.7 s"
}

test "a finger waits for a can that's falling from high up, though an orange was ordered since" {
  set_time_limit(120s)
  tab = after_typing("")
  drop_can_at(tab, 0.0, -100.0)
  press_all(tab, "o 1")
  wait(4s)
  expect finger_loads(tab)[0] == "1.3 kg" and tab.is_visible("0.0 kg in the open bag")
}
