import test_tabs { css, role, wait }
import ./screen {
  after_typing, finger_loads, grocery_count, has_hand_at, opened, press_all, status, tally,
}

with test_tabs

test "an empty hand can be loaded from the keyboard alone, however fast the keys come" {
  set_time_limit(120s)
  tab = after_typing("")
  expect tally(tab) == ["0.0 kg", "0", "0", "0"]
  expect status(tab) == "Drop some groceries into the open bag."
  press_all(tab, "o c 1 b 2 m 3 e 4")
  wait(7s)
  expect finger_loads(tab) == ["1.3 kg", "1.2 kg", "2.1 kg", "4.0 kg"]
}

test "starting over brings back the chosen load, and forgets orders that were waiting" {
  tab = after_typing("", load: "Oranges were on sale")
  for button in ["Pack can", "Pack can", "Pack can", "Walk", "Start over"] { tab.click(button) }
  wait(1s)
  expect tally(tab) == ["10.8 kg", "36", "0", "0"] and tab.is_visible("Walk")
}

test "slow motion keeps a grocery in the air for longer" {
  tab = opened()
  tab.press("s")
  expect tab.attribute("Slow motion", "aria-pressed") == "true"
  tab.press("c")
  wait(300ms)
  expect tally(tab)[2] == "1"
  tab.click("Slow motion")
  wait(300ms)
  expect tally(tab)[2] == "0"
}

test "the trip waits while the help is open" {
  tab = opened()
  tab.press("r")
  tab.press("?")
  wait(2s)
  expect tab.has_text(role(:dialog), "Pack a melon")
  expect tab.has_text(role(:dialog), "tires")
    and tab.has_text(role(:dialog), "pass its heavier bag")
  expect tab.has_text(role(:dialog), "Walk and Run hook the last bag for you")
  expect tab.texts(css(".keys div", showing: "Pinky")) == ["Pinky: hook or pass 4"]
  expect tab.texts(css(".keys div", showing: "Grab")) == ["Grab what fell G"]
  tab.click("Got it")
  expect tab.is_visible("10 m to the door")
  wait(2s)
  expect tab.is_visible("8 m to the door")
}

test "muting outlasts a reload" {
  tab = opened()
  expect tab.attribute("Mute", "aria-pressed") == "false"
  tab.click("Mute")
  tab.reload()
  expect tab.attribute("Mute", "aria-pressed") == "true"
}

test "the page fits a phone, either way up" {
  tab = opened()
  (width, height) = each((360, 700), (800, 370))
  tab.resize(width, height)
  expect not tab.overflows_horizontally(css("html"))
  run = tab.bounding_box("Run")
  expect run.y + run.height <= F64(height) and run.width >= 36.0
}

test "a look at the list of loads doesn't let the next key throw the trip away" {
  tab = opened()
  tab.click("Pack melon")
  tab.click("Shopping")
  tab.press("escape")
  tab.press(each("o", "right"))
  wait(1s)
  expect tab.value("Shopping") == "usual" and tab.has_text(css(".hook h2"), "4.")
}

test "whichever control has the focus, the keys pack and don't change the load" {
  set_time_limit(120s)
  tab = opened()
  tab.focus(each("Shopping", "Start over", "Mute", "Pack can", "Hook on ring", "Walk"))
  press_all(tab, "o c b m e a t")
  wait(1.5s)
  expect tab.value("Shopping") == "usual" and grocery_count(tab) == 21
}

test "the arrows swing the hand once the list of loads has been clicked and closed" {
  tab = opened()
  tab.click("Shopping")
  tab.press(each("escape", "enter"))
  tab.key_down("right")
  wait(1s)
  expect tab.value("Shopping") == "usual" and has_hand_at(tab, 37.0, 0.0)
}

test "the arrows choose a load while the list is open, or if it was reached by the keyboard" {
  tab = opened()
  if each(true, false) {
    tab.click("Shopping")
    press_all(tab, "down enter")
  } else {
    tab.press_in("Shopping", "down")
  }

  expect tab.value("Shopping") == "oranges" and grocery_count(tab) == 36
}
