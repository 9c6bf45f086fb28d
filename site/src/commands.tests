import test_tabs { css, role, wait }
import ./screen { after_typing, finger_loads, opened, press_all, status, tally }

with test_tabs

test "an empty hand can be loaded from the keyboard alone, however fast the keys come" {
  set_time_limit(120s)
  tab = after_typing("")
  expect tally(tab) == ["0.0 kg", "0", "0", "0"]
  expect status(tab) == "Drop some groceries into the open bag."
  press_all(tab, "o c 1 b 2 m 3 e 4")
  wait(7s)
  expect finger_loads(tab) == ["1.3 kg", "1.2 kg", "2.1 kg", "4.0 kg"]
}

test "the trip waits while the help is open" {
  tab = opened()
  tab.press("r")
  tab.press("?")
  wait(2s)
  expect tab.has_text(role(:dialog), "Pack a melon")
  expect tab.has_text(role(:dialog), "tires")
    and tab.has_text(role(:dialog), "pass its heavier bag")
  expect tab.has_text(role(:dialog), "Walk and Run hook the last bag for you")
  expect tab.texts(css(".keys div", showing: "Pinky")) == ["Pinky: hook or pass 4"]
  expect tab.texts(css(".keys div", showing: "Grab")) == ["Grab what fell G"]
  tab.click("Got it")
  expect tab.is_visible("10 m to the door")
  wait(2s)
  expect tab.is_visible("8 m to the door")
}
