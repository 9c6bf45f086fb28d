import test_tabs { becomes_true, css, role, wait }
import ./screen { grocery_count, has_hand_at, opened, pixel, point_at, stage, tally }

with test_tabs

test "the page opens with three bags on the hand" {
  tab = opened()
  expect tally(tab) == ["10.3 kg", "16", "0", "0"] and has_hand_at(tab, 0.0, 0.0)
}

test "the hand follows a drag, and goes back when it's let go" {
  tab = opened()
  point_at(tab, 66.0, -110.0)
  tab.pointer_down()
  point_at(tab, 96.0, -80.0)
  wait(1s)
  expect has_hand_at(tab, 28.0, 30.0) and not has_hand_at(tab, 0.0, 0.0)
  tab.pointer_up()
  wait(1s)
  expect has_hand_at(tab, 0.0, 0.0)
}

test "a second finger doesn't take over the hand, and an interrupted touch lets it go" {
  tab = opened()
  (x, y) = pixel(tab, 66.0, -110.0)
  tab.finger_down(stage(), x, y)
  tab.finger_move(stage(), x, pixel(tab, 66.0, -80.0).1)
  tab.finger_down(stage(), x + 100.0, y, finger: 2)
  tab.finger_move(stage(), x + 300.0, y, finger: 2)
  tab.finger_up(finger: 2)
  wait(1s)
  expect has_hand_at(tab, 0.0, 30.0)
  tab.cancel_touch()
  wait(1s)
  expect has_hand_at(tab, 0.0, 0.0)
}

test "an arrow key swings the hand while it's held" {
  tab = opened()
  tab.key_down("right")
  wait(1s)
  expect has_hand_at(tab, 37.0, 0.0) and not has_hand_at(tab, 0.0, 0.0)
  tab.key_up("right")
  wait(1s)
  expect has_hand_at(tab, 0.0, 0.0)
}

test "enough jiggling spills the groceries, and every one is still counted" {
  set_time_limit(120s)
  tab = opened()
  for _ in 0..8 {
    tab.click("Jiggle")
    wait(1.4s)
    expect grocery_count(tab) == 16
  }

  expect tally(tab)[3] != "0"
}

test "a handle that snaps is announced, and its gauge shows it" {
  set_time_limit(120s)
  tab = opened()
  tab.click("Run")
  expect becomes_true(7s, () => tab.has_text(role(:status), "A handle has let go"))
  expect tab.count(css(".snapped")) == 1
  expect (tab.attribute(css("button.slot:has(.snapped)"), "aria-label") else "").contains("4.6 kg")
}
