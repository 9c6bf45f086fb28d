import test_tabs { css, role, wait }
import ../screen { color_at, finger_loads, opened, status, tally }

with test_tabs

test "a packed bag is carried only once it's hooked" {
  tab = opened()
  expect finger_loads(tab) == ["3.3 kg", "2.4 kg", "4.6 kg", "0.0 kg"]
  expect tab.is_visible("10 spare bags")
  for button in ["Pack can", "Pack milk"] { tab.click(button) }
  wait(1s)
  expect tally(tab) == ["10.3 kg", "18", "0", "0"]
  expect status(tab).contains("Hook that bag") and tab.is_visible("3.1 kg in the open bag")
  tab.click("Hook on pinky")
  wait(1.5s)
  expect finger_loads(tab) == ["3.3 kg", "2.4 kg", "4.6 kg", "3.1 kg"]
  expect tally(tab) == ["13.4 kg", "18", "0", "0"] and tab.is_visible("9 spare bags")
}

test "a melon is painted in the bag that it was dropped in" {
  tab = opened()
  expect color_at(tab, 0.0, -8.0).b > 120
  before = color_at(tab, 0.0, -8.0)
  tab.click("Pack melon")
  wait(1.5s)
  expect color_at(tab, 0.0, -8.0).b < before.b - 10
}

test "hooking an empty bag is refused, and the page says why for a while" {
  tab = opened()
  tab.click("Hook on pinky")
  wait(100ms)
  expect status(tab) == "Put something in the open bag first."
  expect tab.count(css("button.slot")) == 3
  tab.set_frame_rate(2)
  wait(4s)
  expect status(tab).contains("Drag the hand")
}

test "a bag's gauge drops that bag" {
  tab = opened()
  tab.click(css("[aria-label^='Drop the 2.4 kg bag']"))
  expect finger_loads(tab) == ["3.3 kg", "0.0 kg", "4.6 kg", "0.0 kg"] and tally(tab)[0] == "7.9 kg"
}

test "resting on a gauge says what it is" {
  tab = opened()
  tab.hover(css("[aria-label^='Drop the 2.4 kg bag']"))
  wait(500ms)
  expect tab.has_text(role(:tooltip), "Drop the 2.4 kg bag (handles ")
}
