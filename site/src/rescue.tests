// G on the page, from the key to the receipt.
import test_tabs { BrowserTab, becomes_true, css, role, wait }
import ./screen { after_typing, drag_from_dock, finger_loads, press_all, status, tally }

with test_tabs

// Presses Enter on the bars of the bag of this weight, and lets it land.
fn drop(tab: BrowserTab, weight: Str) {
  tab.press_in(css("[aria-label^='Drop the {weight} bag']"), "enter")
  wait(4s)
}

// A can and a milk have been hung, and dropped.
fn after_a_spill() -> BrowserTab {
  tab = after_typing("c m 1")
  wait(3s)
  drop(tab, "3.1 kg")
  tab
}

test "a spill at the car is rescued with keys alone, and the hand waits for it" {
  set_time_limit(180s)
  tab = after_a_spill()
  expect status(tab) == "Press G or drag what fell into the open bag, or start over."
  press_all(tab, "g g 2 w")
  wait(500ms)
  expect tally(tab)[2] == "1"
  expect status(tab) == "Waiting at the car to finish packing."
  expect becomes_true(8s, () => tab.is_disabled("Pack can"))
  expect tally(tab) == ["3.1 kg", "2", "0", "0"] and finger_loads(tab)[1] == "3.1 kg"
  expect becomes_true(20s, () => tab.is_visible(role(:dialog)))
  expect tab.texts(css(".goods div")) == ["1 Can 1.0 kg", "1 Milk 2.1 kg", "Brought in 3.1 kg"]
  expect tab.texts(css(".damage div"))[0] == "Left behind 0"
}

test "G that's held down is one press" {
  set_time_limit(120s)
  tab = after_a_spill()
  tab.key_down("g")
  for _ in 0..6 {
    wait(500ms)
    tab.key_repeat("g")
  }

  expect tab.is_visible("1.0 kg in the open bag") or tab.is_visible("2.1 kg in the open bag")
}

test "G takes the can and then the milk, and can't reach the box" {
  set_time_limit(180s)
  tab = after_typing("")
  for (name, x, y) in [("can", 86.0, -11.0), ("milk", 126.0, -17.0), ("box", 186.0, -18.0)] {
    drag_from_dock(tab, name, x, y)
    wait(700ms)
    tab.pointer_up()
    wait(300ms)
  }

  for weight in ["1.0 kg", "3.1 kg"] {
    tab.press("g")
    wait(3s)
    expect tab.is_visible("{weight} in the open bag")
  }

  tab.press("g")
  wait(100ms)
  expect status(tab) == "Nothing within reach."
  expect tally(tab)[1..] == ["2", "0", "1"]
}

fn walk_until(tab: BrowserTab, meters: Int) {
  tab.press("w")
  expect becomes_true(15s, () => tab.is_visible("{meters} m to the door"))
  tab.press("w")
}

// Packs by these keys, stops 8 m from the door, and drops the bag with the can.
fn with_can_dropped(keys: Str) -> BrowserTab {
  tab = after_typing(keys)
  walk_until(tab, 8)
  drop(tab, "1.0 kg")
  tab
}

test "on the path, G puts a dropped can in the bag on the hand, standing or walking" {
  set_time_limit(180s)
  tab = with_can_dropped("o 1 c 4")
  expect status(tab).contains("Press G")
  if each(false, true) { tab.press("w") }
  tab.press("g")
  wait(3s)
  expect tally(tab) == ["1.3 kg", "2", "0", "0"] and finger_loads(tab)[0] == "1.3 kg"
}

// Presses G, and sees that it's refused and that nothing moves.
fn expect_refusal(tab: BrowserTab, sentence: Str) {
  before = tally(tab)
  tab.press("g")
  for _ in 0..10 {
    wait(200ms)
    expect status(tab) == sentence and tally(tab) == before
  }
}

test "two meters on, the can is out of reach" {
  set_time_limit(180s)
  tab = with_can_dropped("o 1 c 4")
  walk_until(tab, 6)
  expect_refusal(tab, "Nothing within reach.")
  expect tally(tab)[0] == "0.3 kg"
}

test "with no bag on the hand, the can stays where it is" {
  set_time_limit(180s)
  expect_refusal(with_can_dropped("c 1"), "No bag can take that.")
}
