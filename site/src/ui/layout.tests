// What fits in the window, and stays clear of the hand, at each size.
import test_tabs { BoundingBox, BrowserTab, TestColor, css, open_blank_tab, wait }
import ../camera { Camera }
import ../geometry { Vec, vec }
import ../loads { bags_reach }
import ../screen { after_typing, opened, press_all, stage, status, wait_to_leave }

with test_tabs

// The camera of a stage that has this box, before anyone has walked.
fn camera_in(box: BoundingBox) -> Camera { Camera(vec(box.width, box.height), vec(44.0, -2.64)) }

// Where a part of the world is in the window.
fn on_screen(box: BoundingBox, corner: Vec, far_corner: Vec) -> BoundingBox {
  camera = camera_in(box)
  (at, size) = (camera.to_pixel(corner), (far_corner - corner) * camera.scale)
  BoundingBox { x: box.x + at.x, y: box.y + at.y, width: size.x, height: size.y }
}

// The hand rests here at the car. The camera looks further ahead once that's behind, which puts the
// hand to the left.
const at_car: List<F64> = [66.0]
const anywhere: List<F64> = [66.0, 32.0]

// Every word and control is in the window, and off a hand that rests over any of `xs`.
fn check_hand_is_clear(tab: BrowserTab, width: Int, height: Int, xs: [F64]) {
  tab.resize(width, height)
  picture = tab.bounding_box(stage())
  hand_and_bags = xs.flat_map(x => [
    on_screen(picture, vec(x - 20.0, -138.0), vec(x + 14.0, -90.0)),
    on_screen(picture, vec(x - bags_reach, -104.0), vec(x + bags_reach, -35.0)),
  ])

  for box in tab.bounding_boxes(css("h1, h2, .advice, .tally, .tally div, button, select")) {
    if hand_and_bags.any(part => box.overlaps(part)) {
      panic("it's covered at {width} by {height}")
    }

    expect box.x >= 0.0 and box.x + box.width <= F64(width)
    expect box.y >= 0.0 and box.y + box.height <= F64(height)
  }
}

// On a narrow screen the status line is below the path, and nothing else is over the picture.
fn check_narrow_screen(tab: BrowserTab, width: Int, height: Int, xs: [F64]) {
  check_hand_is_clear(tab, width, height, xs)
  picture = tab.bounding_box(stage())
  for box in tab.bounding_boxes(css("h1, h2, .tally, .tally div, button, select")) {
    expect not box.overlaps(picture)
  }

  expect tab.bounding_box(css(".advice")).y
    >= picture.y + camera_in(picture).to_pixel(vec(0.0, 1.0)).y

  // The title's second half is one line, of at most 17 pixels.
  line = tab.bounding_box(css("h1 em")).height
  expect line <= 17.0 and tab.bounding_box(css("h1")).height < 2.5 * line
}

test "on a short phone, nothing covers the hand or its bags" {
  (width, height) = each((375, 600), (320, 560))
  check_narrow_screen(opened(), width, height, at_car)
}

test "nor on any narrow screen, with a long status line, wherever the hand is on the path" {
  set_time_limit(120s)
  tab = opened()
  press_all(tab, "4 o o o w")
  wait(100ms)
  expect status(tab).contains("first. Waiting")
  for width in [320, 360, 375, 414, 560, 700] {
    for height in [560, 600, 667, 740, 900] { check_narrow_screen(tab, width, height, anywhere) }
  }
}

test "on a short phone, each finger's figures fit its button, and the advice on passing fits too" {
  set_time_limit(120s)
  (width, height) = each((375, 600), (320, 560))
  tab = after_typing("e c 2 e c 2 w")
  tab.resize(width, height)
  stage_at_first = tab.bounding_box(stage())
  wait_to_leave(tab)
  expect tab.is_visible(css(".finger small", text: "10.0 kg"))
  expect status(tab).contains("middle finger is overloaded")
  check_narrow_screen(tab, width, height, anywhere)
  expect tab.bounding_box(stage()) == stage_at_first
  for i, tile in tab.bounding_boxes(css(".finger .tile")) {
    var top = copy tile.y
    for part in tab.bounding_boxes(css(".finger:nth-of-type({i + 1}) .tile > *")) {
      expect tile.x <= part.x and part.x + part.width <= tile.x + tile.width
      expect top <= part.y and part.height >= 12.0 and part.width >= 15.0
      top = part.y + part.height - 0.1
    }

    expect top <= tile.y + tile.height
  }
}

fn with_big_shop(has_touch: Bool) -> BrowserTab {
  tab = open_blank_tab()
  if has_touch { tab.add_touch_screen() }
  tab.visit("/")
  tab.set_frame_rate(10)
  tab.type("Shopping", "The big shop")
  tab
}

// The middle of the palm on the stage, when the hand is this far uphill of where it rests.
fn palm(tab: BrowserTab, across: F64) -> Vec {
  camera_in(tab.bounding_box(stage())).to_pixel(vec(70.0 + across, -118.0))
}

fn is_skin(tab: BrowserTab, at: Vec) -> Bool {
  tab.color_at(stage(), at.x, at.y) == TestColor { r: 224, g: 160, b: 118, a: 255 }
}

test "on a sideways phone, a tablet or a small window, the big shop is clear and can be dragged" {
  set_time_limit(120s)
  (width, height, has_touch) = each(
    (780, 360, true),
    (720, 400, true),
    (1024, 768, true),
    (800, 600, false),
    (960, 1000, false),
  )

  tab = with_big_shop(has_touch)
  check_hand_is_clear(tab, width, height, at_car)
  wait(500ms)
  (from, to) = (palm(tab, 0.0), palm(tab, -30.0))
  expect is_skin(tab, from) and not is_skin(tab, to)
  if has_touch {
    tab.finger_down(stage(), from.x, from.y)
    tab.finger_move(stage(), to.x, to.y)
  } else {
    tab.point_at(stage(), from.x, from.y)
    tab.pointer_down()
    tab.point_at(stage(), to.x, to.y)
  }

  wait(1.5s)
  expect is_skin(tab, to) and not is_skin(tab, from)
}

test "at every size, with a mouse or touch, nothing covers the hand wherever it rests" {
  set_time_limit(480s)
  tab = with_big_shop(each(false, true))
  press_all(tab, "4 o o o w")
  wait(100ms)
  expect status(tab).contains("first. Waiting")

  // The style sheets change just past 704 and 1020 across, and 512 down, and along a diagonal.
  var widths = List.filled_by(18, i => 760 + 60 * i)
  widths.extend([320, 480, 640, 704, 705, 1009, 1020, 1021, 2560])
  for height in [360, 420, 512, 513, 560, 640, 720, 800, 1000, 1440] {
    for width in widths + [561 + height * 88 / 100] {
      if width < 640 and height < 560 { continue }

      check_hand_is_clear(tab, width, height, anywhere)
    }
  }
}

test "the page fits a phone, either way up" {
  tab = opened()
  (width, height) = each((360, 700), (800, 370))
  tab.resize(width, height)
  expect not tab.overflows_horizontally(css("html"))
  run = tab.bounding_box("Run")
  expect run.y + run.height <= F64(height) and run.width >= 36.0
}
