import test_tabs { wait }
import ./screen { after_typing, has_hand_at, opened }

with test_tabs

test "an arrow key swings the hand while it's held" {
  tab = opened()
  tab.key_down("right")
  wait(1s)
  expect has_hand_at(tab, 37.0, 0.0) and not has_hand_at(tab, 0.0, 0.0)
  tab.key_up("right")
  wait(1s)
  expect has_hand_at(tab, 0.0, 0.0)
}

test "two arrow keys add up, and each is let go by itself" {
  tab = after_typing("")
  for key in ["right", "down"] { tab.key_down(key) }
  wait(1s)
  expect has_hand_at(tab, 37.0, 30.0) and not has_hand_at(tab, 0.0, 30.0)
  tab.key_up("right")
  wait(1s)
  expect has_hand_at(tab, 0.0, 30.0) and not has_hand_at(tab, 37.0, 30.0)
  tab.key_up("down")
  wait(1s)
  expect has_hand_at(tab, 0.0, 0.0) and not has_hand_at(tab, 0.0, 30.0)
}
