// Tiring and passing on the page, from the keys to the receipt.
import test_tabs { BrowserTab, becomes_true, css, role, wait }
import ./screen {
  after_typing, finger_loads, grips, opened, press_all, receipt_at_door, status, wait_to_leave,
}

with test_tabs

// Sees that the status line comes to say this after `time`, to within 0.2 seconds.
fn expect_after(tab: BrowserTab, time: Duration, sentence: Str) {
  wait(time - 200ms)
  expect status(tab) != sentence
  wait(300ms)
  expect status(tab) == sentence
}

test "two melons slip from the pinky at seven seconds, and fall at ten" {
  set_time_limit(240s)
  tab = after_typing("e 4 e 4")
  wait(30s)
  expect tab.texts(css(".finger .tile"))[3] == "Pinky 8.0 kg of 3 kg 100"
  expect tab.texts(css(".finger .sr-only"))[3] == "Pinky: 8.0 kg of 3 kg, overloaded, grip 100"
  expect tab.attribute("Hook on pinky", "aria-describedby") == "state-of-little"
  expect tab.count(css(".finger svg")) == 1 and tab.count(css(".overloaded svg")) == 1
  tab.press("w")
  wait_to_leave(tab)
  expect_after(tab, 7s, "Your pinky finger is slipping.")
  expect finger_loads(tab)[3] == "8.0 kg" and tab.has_text(css("#state-of-little"), ", slipping")
  expect_after(tab, 2.9s, "Your pinky finger gave out.")
  expect tab.texts(css(".finger .tile"))[3] == "Pinky 0.0 kg of 3 kg numb"
  expect tab.has_text(css("#state-of-little"), ", numb") and tab.count(css(".finger svg")) == 0
  wait(2s)
  expect status(tab) == "Your pinky finger gave out."
  expect receipt_at_door(tab) == [
    "Well, you made it home.",
    "0.0 kg",
    "Left behind 2",
    "Handles snapped 0",
    "Holes 0",
    "Fingers gave out 1",
  ]

  tab.click("Shop again")
  expect grips(tab) == [100, 100, 100, 100]
}

fn expect_grip(tab: BrowserTab, grip: Int) {
  expect (grips(tab)[3] - grip).abs() <= 1 and grips(tab)[..3] == [100, 100, 100]
  (fill, bar) = (tab.bounding_boxes(css(".grip .fill"))[3], tab.bounding_boxes(css(".grip"))[3])
  expect (100.0 * fill.width / bar.width).is_near(F64(grip), 1.5)
}

fn stopped_with_melons() -> BrowserTab {
  tab = after_typing("e 4 e 4 w")
  wait_to_leave(tab)
  tab.press("w")
  tab
}

test "a finger tires while the hand stands still, and four times more slowly in slow motion" {
  set_time_limit(120s)
  tab = stopped_with_melons()
  wait(2s)
  expect_grip(tab, 80)
  tab.press("s")
  wait(4s)
  expect_grip(tab, 70)
}

test "six cans get home on the pinky, whose grip then stays as it is" {
  set_time_limit(240s)
  (key, grip) = each(("w", 4), ("r", 59))
  tab = after_typing("c c c 4 c c c 4 {key}")
  wait_to_leave(tab)
  receipt = receipt_at_door(tab)
  expect receipt[1..3] == ["6.0 kg", "Left behind 0"] and receipt[5] == "Fingers gave out 0"
  expect_grip(tab, grip)
  wait(10s)
  expect_grip(tab, grip)
}

test "passing one melon slows the pinky's tiring, and passing the other rests it" {
  set_time_limit(240s)
  tab = stopped_with_melons()
  wait(5s)
  expect_grip(tab, 50)
  press_all(tab, "4 1")
  expect finger_loads(tab) == ["4.0 kg", "0.0 kg", "0.0 kg", "4.0 kg"]
  wait(5s)
  expect_grip(tab, 40)
  press_all(tab, "4 2")
  for grip in [70, 100, 100] {
    wait(5s)
    expect_grip(tab, grip)
  }
}

fn with_big_shop() -> BrowserTab {
  tab = after_typing("w", load: "The big shop")
  wait_to_leave(tab)
  tab
}

test "the big shop is too much for the ring finger" {
  set_time_limit(240s)
  tab = with_big_shop()
  tab.resize(320, 560)
  expect finger_loads(tab)[2] == "9.2 kg"
  expect_after(tab, 11.9s, "Your ring finger gave out.")
  receipt = receipt_at_door(tab)
  expect receipt[..3] == ["That's a second trip.", "16.5 kg", "Left behind 4"]
  expect receipt[5] == "Fingers gave out 1"

  // This is as long as a receipt gets, and the phone is short.
  (paper, again) = (tab.bounding_box(role(:dialog)), tab.bounding_box("Shop again"))
  expect tab.bounding_box(css(".receipt h2")).y > paper.y + 7.0 and again.y + again.height < 560.0
}

test "a pass half way gets the big shop home" {
  set_time_limit(240s)
  tab = with_big_shop()
  expect becomes_true(10s, () => tab.is_visible("5 m to the door"))
  press_all(tab, "3 4")
  expect finger_loads(tab)[2..] == ["4.2 kg", "7.8 kg"]
  receipt = receipt_at_door(tab)
  expect receipt[1..3] == ["25.7 kg", "Left behind 0"] and receipt[5] == "Fingers gave out 0"
}

fn marked(tab: BrowserTab) -> List<Text> {
  if tab.count(css(".finger .on")) == 0 { return [] }
  [tab.name_of(css(".finger .on[aria-pressed=true]"))]
}

test "bags are passed and exchanged on the move, by the keys or the buttons" {
  set_time_limit(240s)
  tab = after_typing("e 1 c 1 m 2 o 2 w")
  by_key = each(true, false)
  wait_to_leave(tab)
  steps = [
    ("1", "Pass from index", "Pass to which finger?", "5.0 2.4 0.0 0.0"),
    ("2", "Pass to middle", "Amber", "1.3 6.1 0.0 0.0"),
    ("2", "Pass from middle", "Pass to which finger?", "1.3 6.1 0.0 0.0"),
    ("3", "Pass to ring", "Amber", "1.3 2.1 4.0 0.0"),
    ("4", "Pass from pinky", "Nothing on that finger.", "1.3 2.1 4.0 0.0"),
    ("1", "Pass from index", "Pass to which finger?", "1.3 2.1 4.0 0.0"),
    ("1", "Pass from index", "Amber", "1.3 2.1 4.0 0.0"),
  ]

  for i, (key, button, sentence, loads) in steps {
    if by_key { tab.press(key) } else { tab.click(button) }
    expect status(tab).starts_with(sentence)
    expect finger_loads(tab) == loads.words().list().map(load => "{load} kg")
    expect marked(tab) == if sentence == "Pass to which finger?" { ["{button}"] } else { [] }
    if i == 1 {
      expect tab.count(css(".finger:nth-of-type(-n+2) button.slot")) == 4
    }

    wait(300ms)
  }

  expect receipt_at_door(tab)[1..3] == ["7.4 kg", "Left behind 0"]
}

test "the question stays for as long as the choice, which a dropped bag or a new trip ends" {
  set_time_limit(120s)
  tab = opened()
  tab.press("w")
  wait_to_leave(tab)
  press_all(tab, "w 4 2")
  wait(5s)
  expect status(tab) == "Pass to which finger?" and marked(tab) == ["Pass from middle"]
  tab.click(each(css("[aria-label^='Drop the 2.4 kg bag']"), "Start over"))
  expect marked(tab) == [] and status(tab) != "Pass to which finger?"
}

test "nothing is chosen or passed at the door" {
  set_time_limit(120s)
  tab = after_typing("o 1 r")
  wait_to_leave(tab)
  tab.press("1")
  expect receipt_at_door(tab)[1] == "0.3 kg"
  tab.click("Look around")
  press_all(tab, "2 1")
  expect marked(tab) == []
    and finger_loads(tab)[0] == "0.3 kg"
    and tab.is_disabled("Pass from index")
  expect status(tab) == "Home at last. Start over for another trip."
}

test "a numb pinky is passed nothing, until it has recovered" {
  set_time_limit(240s)
  tab = after_typing("c 1 e 4 e 4 w")
  wait_to_leave(tab)
  tab.press("w")
  expect becomes_true(11s, () => status(tab) == "Your pinky finger gave out.")
  press_all(tab, "1 4")
  expect status(tab) == "Your pinky finger is numb." and marked(tab) == []
  expect finger_loads(tab) == ["1.0 kg", "0.0 kg", "0.0 kg", "0.0 kg"]
  wait(6s)
  press_all(tab, "1 4")
  expect finger_loads(tab) == ["0.0 kg", "0.0 kg", "0.0 kg", "1.0 kg"]
}
