// Helpers for page tests, which read the canvas in the world's centimeters.
import test_tabs { BrowserTab, TestColor, becomes_true, css, open_tab, role, wait }

pub fn stage() -> Text { css(".stage") }

// Software painting is slow, so the window is small and has few frames.
pub fn opened() -> BrowserTab {
  tab = open_tab("/")
  tab.resize(1100, 608)
  tab.set_frame_rate(20)
  wait(100ms)
  tab
}

// Presses each of these keys in turn, with no pause.
pub fn press_all(tab: BrowserTab, keys: Str) {
  for key in keys.words() { tab.press(key) }
}

// Starts with this load, and types the keys with no pause.
pub fn after_typing(keys: Str, load: Str = "Empty-handed") -> BrowserTab {
  tab = opened()
  tab.type("Shopping", load)
  tab.focus("Jiggle")
  press_all(tab, keys)
  tab
}

// Before anyone walks, a wide canvas shows 150 cm from top to bottom, and is centered on x = 44.
pub fn pixel(tab: BrowserTab, x: F64, y: F64) -> (F64, F64) {
  box = tab.bounding_box(stage())
  scale = box.height / 150.0
  (box.width / 2.0 + (x - 44.0) * scale, (y + 138.64) * scale)
}

pub fn point_at(tab: BrowserTab, x: F64, y: F64) {
  (across, down) = pixel(tab, x, y)
  tab.point_at(stage(), across, down)
}

// Drags a grocery, such as a "can", from the dock, and goes on holding it.
pub fn drag_from_dock(tab: BrowserTab, name: Str, x: F64, y: F64) {
  tab.hover("Pack {name}")
  tab.pointer_down()
  point_at(tab, x, y)
}

pub fn color_at(tab: BrowserTab, x: F64, y: F64) -> TestColor {
  (across, down) = pixel(tab, x, y)
  tab.color_at(stage(), across, down)
}

// Whether the middle of the palm is this far from where it rests.
pub fn has_hand_at(tab: BrowserTab, across: F64, down: F64) -> Bool {
  color_at(tab, 70.0 + across, -121.0 + down) == TestColor { r: 224, g: 160, b: 118, a: 255 }
}

// The weight that's carried, and how many groceries are in bags, in the air and on the ground.
pub fn tally(tab: BrowserTab) -> List<Text> { tab.texts(css(".tally dd")) }

pub fn grocery_count(tab: BrowserTab) -> Int {
  tally(tab)[1..].sum(count => count.to_int() else panic("a count is a number"))
}

pub fn finger_loads(tab: BrowserTab) -> List<Text> { tab.texts(css(".finger small")) }

pub fn bag_count(tab: BrowserTab) -> Int { tab.count(css("button.slot")) }

pub fn status(tab: BrowserTab) -> Text {
  [line] = tab.texts(role(:status)) else panic("there's one status line")
  line
}

// Returns within a frame of the car's being left.
pub fn wait_to_leave(tab: BrowserTab) {
  for _ in 0..400 {
    if tab.is_disabled("Pack can") { return }
    wait(50ms)
  }

  panic("the hand never left the car")
}

// The verdict, the weight that was brought in, and each count of damage.
pub fn receipt_at_door(tab: BrowserTab) -> List<Text> {
  expect becomes_true(20s, () => tab.is_visible(role(:dialog)))
  tab.texts(css(".receipt h2, .total dd, .damage div:not(:last-child)"))
}

pub fn time_on_receipt(tab: BrowserTab) -> Text {
  tab.texts(css(".damage div:last-child dd")).join(" ")
}

// Each finger's grip, as a screen reader is told it.
pub fn grips(tab: BrowserTab) -> List<Int> {
  tab.texts(css(".finger .sr-only")).map(text => {
    (_, some(rest)) = text.cut_text("grip ") else panic("each finger has a grip")
    rest.cut(',').0.to_int() else panic("a grip is a number")
  })
}
