import test_tabs { BrowserTab, TestColor, css, wait }
import ../screen {
  after_typing, color_at, drag_from_dock, opened, pixel, press_all, stage, status, wait_to_leave,
}

with test_tabs

// How many of the pixels on a level line are plastic that's opaque and yellow. Only the handles of
// the bag of cans are.
fn yellow_across(tab: BrowserTab, y: F64) -> Int {
  (left, down) = pixel(tab, 58.0, y)
  List
    .filled_by(110, i => tab.color_at(stage(), left + F64(i), down))
    .count(color => color.r == 255 and color.g == 241 and color.b == 178)
}

test "handles that have been jiggled are painted thinner, and their bars are shorter" {
  set_time_limit(120s)
  tab = opened()
  wait(1s)
  new = yellow_across(tab, -90.0)
  tab.click("Jiggle")
  wait(5s)
  expect new >= 8 and yellow_across(tab, -90.0) < new - 2

  gauge = "[aria-label^='Drop the 4.6 kg bag']"
  percents = tab.bounding_boxes(css("{gauge} .bar span")).map(fill => {
    (100.0 * fill.width / tab.bounding_boxes(css("{gauge} .bar"))[0].width).round().to_int_clamped()
  })

  expect percents.all(percent => percent < 90)
  expect tab.name_of(css(gauge))
    == "Drop the 4.6 kg bag (handles {percents[0]}% and {percents[1]}%)"
}

test "milk that's put down on the path is painted there" {
  tab = opened()
  expect color_at(tab, 130.0, -20.0).r < 100
  drag_from_dock(tab, "milk", 130.0, -17.0)
  wait(1s)
  tab.pointer_up()
  wait(1s)
  color = color_at(tab, 130.0, -20.0)
  expect color.r > 240 and color.g > 240 and color.b > 230
}

test "milk that's held in the air is painted there" {
  tab = opened()
  before = color_at(tab, 130.0, -63.0)
  drag_from_dock(tab, "milk", 130.0, -60.0)
  wait(1s)
  color = color_at(tab, 130.0, -63.0)
  expect before.g < 200 and color.r > 240 and color.g > 240 and color.b > 230
}

// Drops the first bag on a finger, which is counted from 1.
fn drop_from(tab: BrowserTab, finger: Int) {
  tab.click(css(".finger:nth-of-type({finger}) .tile + button.slot"))
}

test "the last bag on the roll is painted on its finger, with its melon" {
  set_time_limit(180s)
  tab = after_typing("", load: "The big shop")
  for finger in [1, 1, 2, 2, 3, 3, 4] { drop_from(tab, finger) }
  for _ in 0..6 {
    press_all(tab, "c 1")
    wait(1.7s)
    drop_from(tab, 1)
  }

  expect tab.is_visible("0 spare bags")
  press_all(tab, "e 4")
  wait(4s)
  under_hand = List.filled_by(20, i => color_at(tab, 55.0 + 2.0 * F64(i), -62.0))
  expect under_hand.any(color => color.g > 170 and color.r < 130)
}

// How many of the pixels on a level line under the hand are the red of plastic that's about to go.
fn red_across(tab: BrowserTab, y: F64) -> Int {
  (left, down) = pixel(tab, 45.0, y)
  List
    .filled_by(130, i => tab.color_at(stage(), left + F64(i), down))
    .count(color => color.r > 170 and color.g < 110 and color.b < 100)
}

test "no strand is painted between a fallen bag and the scraps of its handles" {
  set_time_limit(120s)
  tab = after_typing("m c c c 2")
  wait(4s)
  for _ in 0..100 {
    if tab.count(css("button.slot")) == 0 { break }
    tab.press("j")
    wait(200ms)
  }

  wait(300ms)
  expect status(tab) == "That was its last handle."
  expect red_across(tab, -80.0) + red_across(tab, -60.0) == 0
}

fn is_purple(color: TestColor) -> Bool { 160 < color.r < 200 and color.g < 90 }

// How far down the purple tip of the pinky reaches, when the hand has stopped just past the car.
fn end_of_pinky(tab: BrowserTab) -> F64 {
  List.filled_by(30, i => -105.0 + 0.4 * F64(i)).last_where(y => is_purple(color_at(tab, 73.0, y)))
    else panic("the pinky's tip is painted")
}

// Whether the pinky's outer edge moves from one frame to the next.
fn is_trembling(tab: BrowserTab) -> Bool {
  edges = List.filled_by(3, _ => {
    wait(50ms)
    List.filled_by(8, i => color_at(tab, 74.5 + 0.4 * F64(i), -107.0))
  })

  edges.any(edge => edge != edges[0])
}

fn is_hanging_open(tab: BrowserTab) -> Bool {
  color_at(tab, 73.0, -95.5) == TestColor { r: 236, g: 201, b: 176, a: 255 }
}

test "a finger is painted uncurling as it tires, trembling as it slips, and open while it's numb" {
  set_time_limit(240s)
  tab = after_typing("e 4 e 4 w")
  wait_to_leave(tab)
  tab.press("w")
  wait(1.5s)
  fresh = end_of_pinky(tab)
  wait(5s)
  expect end_of_pinky(tab) > fresh + 1.5 and not is_trembling(tab)
  wait(1s)
  expect is_trembling(tab) and not is_hanging_open(tab)
  wait(6s)
  expect is_hanging_open(tab) and not is_trembling(tab)
  wait(2s)
  expect not is_hanging_open(tab)
}

test "the page survives random use" {
  set_time_limit(120s)
  opened().run_random_steps(30)
}
