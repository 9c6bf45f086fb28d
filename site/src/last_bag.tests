// What setting off does with the open bag. waiting.tests has what it waits for first.
import test_tabs { BrowserTab, becomes_true, wait }
import ./goods { Kind }
import ./loads
import ./outing { Outing, among, finish, leave, order_all, play, with_last_can }
import ./screen {
  after_typing, bag_count, drag_from_dock, finger_loads, opened, press_all, receipt_at_door, status,
  time_on_receipt, wait_to_leave,
}
import ./world { carrying, snap }

expect taker(carrying([]).haul) == :middle
expect taker(carrying([(:middle, [:can])]).haul) == :index
expect taker(carrying([(:index, [:can]), (:middle, [:can, :can])]).haul) == :index

expect taker(carrying([(:index, [:melon]), (:middle, [:melon]), (:ring, [:can, :can])]).haul)
  == :middle

test "if every finger is overloaded, the one that's least so takes the bag" {
  heavy: List<Kind> = [:melon, :melon]
  bags = [
    (Finger.index, heavy),
    (Finger.middle, heavy + [Kind.can]),
    (Finger.ring, heavy),
    (:little, [:melon]),
  ]
  expect taker(carrying(bags).haul) == :little
}

test "a finger that has two bags is passed over, however light they are" {
  var outing = with_last_can([(:middle, [:orange]), (:middle, [:orange]), (:index, [:milk])])
  outing.toggle_pace(:walk)
  expect leave(edit outing) == [:took_last_bag(:ring)]
  expect outing.world.haul.grams_on(:ring) == 1000
}

test "with two bags on every finger, the hand sets off without the last one, and says so once" {
  var outing =
    with_last_can(List.filled_by(8, i => (Finger.all[i % 4], List.filled(1, Kind.orange))))
  outing.toggle_pace(:walk)
  expect outing.tick() is none and not outing.world.carrier.is_waiting()
  expect leave(edit outing) == [:left_last_bag]

  // Room that's made once the car has been left comes too late.
  outing.drop_bag(0)
  expect play(edit outing, 1.0) == [] and outing.world.haul.grips[8] == :rack
}

test "the finger is chosen after the orders that came later than Walk" {
  var outing = Outing(:nothing, 1)
  outing.order(:pack(:melon))
  outing.toggle_pace(:walk)
  order_all(edit outing, [:hook(:middle), :pack(:can)])
  expect leave(edit outing) == [:took_last_bag(:index)]
  expect Finger.all.map(finger => outing.world.haul.grams_on(finger)) == [1000, 4000, 0, 0]
}

test "what's packed while the last bag is on its way comes too, in a bag of its own" {
  var outing = with_last_can([])
  outing.toggle_pace(:walk)
  expect outing.tick() == :took_last_bag(:middle)
  outing.order(:pack(:orange))
  expect leave(edit outing) == [:took_last_bag(:index)]
  expect outing.world.haul.carried_grams() == 1300
}

test "an empty bag stays on the rack with no delay, and what's on the ground stays there" {
  var outing = among(loads.packed(:usual, 1), [(:can, 60.0)])
  grips = copy outing.world.haul.grips
  outing.toggle_pace(:walk)
  while outing.world.is_at_car() {
    expect outing.tick() is none and not outing.world.carrier.is_waiting()
  }

  expect outing.world.haul.grips == grips and outing.world.haul.count_at(:ground) == 1
}

test "a worn bag comes along as worn as it was" {
  var world = copy with_last_can([]).world
  snap(edit world, 0, :left)
  var outing = among(world, [])
  worn = copy outing.world.haul.bags[0]
  outing.toggle_pace(:walk)
  expect leave(edit outing) == [:took_last_bag(:middle)]
  expect outing.world.haul.bags[0] == worn and outing.world.haul.carried_grams() == 1000
}

test "Stop leaves a bag that's on its way on its finger" {
  var outing = with_last_can([])
  outing.toggle_pace(:run)
  expect outing.tick() == :took_last_bag(:middle)
  outing.toggle_pace(:run)
  expect play(edit outing, 3.0) == [] and outing.world.is_at_car()
  expect outing.world.haul.grams_on(:middle) == 1000 and outing.world.has_arrived(0)
}

// The rest are played on the page.

pub fn expect_taken_by(tab: BrowserTab, finger: Str) {
  expect becomes_true(10s, () => status(tab).contains("took the last bag"))
  expect status(tab)
    == "Your {finger} finger took the last bag. Waiting at the car to finish packing."
  expect tab.is_enabled("Pack can")
}

pub fn expect_one_trip(tab: BrowserTab, weight: Str) {
  wait_to_leave(tab)
  expect receipt_at_door(tab)[..3] == ["One trip!", weight, "Left behind 0"]
}

test "two cans come along on the middle finger, and the wait isn't timed" with test_tabs {
  set_time_limit(180s)
  (key, time) = each(("w", "16.7 s"), ("r", "7.4 s"))
  tab = after_typing("c c {key}")
  expect_taken_by(tab, "middle")
  expect finger_loads(tab) == ["0.0 kg", "2.0 kg", "0.0 kg", "0.0 kg"]
  wait_to_leave(tab)
  expect status(tab) == "Your middle finger took the last bag."
  expect_one_trip(tab, "2.0 kg")
  expect time_on_receipt(tab) == time
}

test "the finger with the most to spare takes the last bag, and a tie goes toward the thumb"
    with test_tabs {
  set_time_limit(240s)
  (keys, finger, loads, weight) = each(
    ("c 2 m w", "index", "2.1 kg, 1.0 kg, 0.0 kg, 0.0 kg", "3.1 kg"),
    ("e 1 e o 2 m 3 c w", "pinky", "4.0 kg, 4.3 kg, 2.1 kg, 1.0 kg", "11.4 kg"),
  )

  tab = after_typing(keys)
  expect_taken_by(tab, finger)
  expect finger_loads(tab).join(", ") == loads
  wait_to_leave(tab)
  expect receipt_at_door(tab)[1..3] == [weight, "Left behind 0"]
}

test "the usual brings an extra can along, and without one it sets off at once" with test_tabs {
  set_time_limit(240s)
  tab = opened()
  press_all(tab, "c w")
  expect_taken_by(tab, "middle")
  expect finger_loads(tab) == ["3.3 kg", "3.4 kg", "4.6 kg", "0.0 kg"]
  expect_one_trip(tab, "11.3 kg")
  tab.click("Shop again")
  tab.press("w")
  wait(800ms)
  expect tab.is_disabled("Pack can") and bag_count(tab) == 3
  expect_one_trip(tab, "10.3 kg")
}

test "what's packed just after Walk goes in the same last bag" with test_tabs {
  set_time_limit(120s)
  tab = after_typing("c w o o")
  expect_taken_by(tab, "middle")
  expect finger_loads(tab)[1] == "1.6 kg"
  expect_one_trip(tab, "1.6 kg")
  expect bag_count(tab) == 1
}

test "nothing is said of a last bag that was hooked by hand" with test_tabs {
  set_time_limit(120s)
  tab = after_typing("c 1 w")
  for _ in 0..80 {
    expect not status(tab).contains("last bag")
    wait(50ms)
  }

  expect finger_loads(tab) == ["1.0 kg", "0.0 kg", "0.0 kg", "0.0 kg"] and bag_count(tab) == 1
  expect tab.is_disabled("Pack can")
}

test "Stop leaves the last bag on the rack, until Walk is pressed again" with test_tabs {
  set_time_limit(120s)
  tab = after_typing("o o o o o o w w")
  wait(5s)
  expect tab.is_visible("1.8 kg in the open bag") and bag_count(tab) == 0
  expect tab.is_enabled("Pack can")
  tab.press("w")
  expect_taken_by(tab, "middle")
  expect_one_trip(tab, "1.8 kg")
}

test "a can that was dragged from the dock comes along when Run is clicked" with test_tabs {
  set_time_limit(120s)
  tab = after_typing("")
  drag_from_dock(tab, "can", 0.0, -12.0)
  wait(1s)
  tab.pointer_up()
  wait(1.5s)
  tab.click("Run")
  expect_taken_by(tab, "middle")
  expect_one_trip(tab, "1.0 kg")
}

test "the status line says so when every finger is full" with test_tabs {
  set_time_limit(120s)
  tab = after_typing("o 4 o w", load: "The big shop")
  wait_to_leave(tab)
  expect status(tab) == "No finger had room for the last bag." and bag_count(tab) == 8
}

test "a bag that a full finger has refused is still the last bag" with test_tabs {
  set_time_limit(180s)
  tab = after_typing("c 1 c 1 c 1")
  expect becomes_true(10s, () => status(tab) == "Your index finger has two bags already.")
  expect finger_loads(tab)[0] == "2.0 kg" and tab.is_visible("1.0 kg in the open bag")
  tab.press("w")
  expect_taken_by(tab, "middle")
  expect_one_trip(tab, "3.0 kg")
}

test "a last bag that breaks on its way up doesn't stop the hand" with test_tabs {
  set_time_limit(180s)
  tab = after_typing("e e c w")
  wait_to_leave(tab)
  expect receipt_at_door(tab)[..4]
    == ["Well, you made it home.", "0.0 kg", "Left behind 3", "Handles snapped 2"]
  expect time_on_receipt(tab) == "16.7 s"
}
