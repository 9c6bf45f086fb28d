import test_tabs { BrowserTab, css, wait }
import ./screen {
  after_typing, drag_from_dock, finger_loads, has_hand_at, opened, pixel, point_at, stage, status,
  tally,
}

with test_tabs

fn drag_across(tab: BrowserTab, from: (F64, F64), to: (F64, F64)) {
  point_at(tab, from.0, from.1)
  tab.pointer_down()
  point_at(tab, to.0, to.1)
  wait(500ms)
  tab.pointer_up()
  wait(1s)
}

test "the hand follows a drag, and goes back when it's let go" {
  tab = opened()
  point_at(tab, 66.0, -110.0)
  tab.pointer_down()
  point_at(tab, 96.0, -80.0)
  wait(1s)
  expect has_hand_at(tab, 28.0, 30.0) and not has_hand_at(tab, 0.0, 0.0)
  tab.pointer_up()
  wait(1s)
  expect has_hand_at(tab, 0.0, 0.0)
}

test "a second finger doesn't take over the hand, and an interrupted touch lets it go" {
  tab = opened()
  (x, y) = pixel(tab, 66.0, -110.0)
  tab.finger_down(stage(), x, y)
  tab.finger_move(stage(), x, pixel(tab, 66.0, -80.0).1)
  tab.finger_down(stage(), x + 100.0, y, finger: 2)
  tab.finger_move(stage(), x + 300.0, y, finger: 2)
  tab.finger_up(finger: 2)
  wait(1s)
  expect has_hand_at(tab, 0.0, 30.0)
  tab.cancel_touch()
  wait(1s)
  expect has_hand_at(tab, 0.0, 0.0)
}

test "a grocery that's dragged from the dock is in the air until it's let go over the bag" {
  tab = opened()
  drag_from_dock(tab, "milk", 0.0, -12.0)
  wait(1s)
  expect tally(tab)[1..] == ["16", "1", "0"]
  tab.pointer_up()
  wait(1.5s)
  expect tally(tab)[1..] == ["17", "0", "0"] and tab.is_visible("2.1 kg in the open bag")
  tab.press_in("Pack milk", "enter")
  wait(1s)
  expect tab.is_visible("4.2 kg in the open bag")
}

test "a grocery can be taken back out, and left on the ground" {
  tab = opened()
  tab.click("Pack box")
  wait(1s)
  drag_across(tab, (-7.0, -8.0), (120.0, -25.0))
  expect tally(tab)[1..] == ["16", "0", "1"] and tab.is_visible("0.0 kg in the open bag")
}

test "a bag that's dragged by its handles goes on the finger that it's let go at" {
  tab = opened()
  tab.click("Pack can")
  wait(1s)
  point_at(tab, 0.0, -42.0)
  tab.pointer_down()
  expect status(tab) == "Bring it up to a finger, and let go."
  point_at(tab, 77.0, -100.0)
  tab.pointer_up()
  wait(2s)
  expect finger_loads(tab) == ["3.3 kg", "2.4 kg", "4.6 kg", "1.0 kg"]
}

test "a bag that's only clicked stays on the rack" {
  tab = opened()
  drag_across(tab, (0.0, -20.0), (1.0, -20.0))
  expect tab.is_visible("10 spare bags") and tab.is_visible("0.0 kg in the open bag")
}

test "a can that's let fall on a flat bag is counted on the ground" {
  set_time_limit(120s)
  tab = after_typing("")
  for button in ["Pack orange", "Hook on middle"] { tab.click(button) }
  wait(3s)
  tab.click(css("button.slot"))
  wait(5s)
  expect tally(tab)[1..] == ["0", "0", "1"]
  drag_from_dock(tab, "can", 64.0, -33.0)
  wait(1s)
  tab.pointer_up()
  wait(2s)
  expect tally(tab)[1..] == ["0", "0", "2"]
}
