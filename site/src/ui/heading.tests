import test_tabs { BoundingBox, BrowserTab, css, wait }
import ../camera { Camera }
import ../geometry { Vec, vec }
import ../screen { after_typing, opened, stage, wait_to_leave }

with test_tabs

// Where a part of the world is in the window, before anyone has walked.
fn on_screen(tab: BrowserTab, corner: Vec, far_corner: Vec) -> BoundingBox {
  box = tab.bounding_box(stage())
  camera = Camera(vec(box.width, box.height), vec(44.0, -2.64))
  (at, size) = (camera.to_pixel(corner), (far_corner - corner) * camera.scale)
  BoundingBox { x: box.x + at.x, y: box.y + at.y, width: size.x, height: size.y }
}

// The palm, the fingers and the bags are between `left` and `right`. The path has to show too.
fn check_layout(tab: BrowserTab, width: Int, height: Int, left: F64, right: F64) {
  tab.resize(width, height)
  hand_and_bags = on_screen(tab, vec(left, -133.0), vec(right, -48.0))
  for box in tab.bounding_boxes(css("h1, h2, .advice, .tally, .tally div, button, select")) {
    expect not box.overlaps(hand_and_bags)
    expect box.x >= 0.0 and box.x + box.width <= F64(width)
    expect box.y >= 0.0 and box.y + box.height <= F64(height)
  }

  expect not tab.bounding_box(css(".advice"))
    .overlaps(on_screen(tab, vec(-20.0, -10.0), vec(110.0, 1.0)))

  // The title's second half is one line, of at most 17 pixels.
  line = tab.bounding_box(css("h1 em")).height
  expect line <= 17.0 and tab.bounding_box(css("h1")).height < 2.5 * line
}

test "on a short phone, nothing covers the hand or its bags" {
  (width, height) = each((375, 600), (320, 560))
  check_layout(opened(), width, height, 36.0, 96.0)
}

test "nor on any narrow screen, with a long status line, wherever the hand is on the path" {
  set_time_limit(120s)
  tab = opened()
  for key in ["4", "o", "o", "o", "w"] { tab.press(key) }
  wait(100ms)
  expect tab.has_text(css(".advice"), "first. Waiting")
  for width in [320, 360, 375, 414, 560, 700] {
    for height in [560, 600, 667, 740, 900] {
      // The camera looks further ahead once the car is behind, which puts the hand to the left.
      check_layout(tab, width, height, 0.0, 96.0)
    }
  }
}

test "on a short phone, each finger's figures fit its button, and the advice on passing fits too" {
  set_time_limit(120s)
  (width, height) = each((375, 600), (320, 560))
  tab = after_typing("e c 2 e c 2 w")
  tab.resize(width, height)
  stage_at_first = tab.bounding_box(stage())
  wait_to_leave(tab)
  expect tab.is_visible(css(".finger small", text: "10.0 kg"))
  expect tab.has_text(css(".advice"), "middle finger is overloaded")
  check_layout(tab, width, height, 0.0, 96.0)
  expect tab.bounding_box(stage()) == stage_at_first
  for i, tile in tab.bounding_boxes(css(".finger .tile")) {
    var top = copy tile.y
    for part in tab.bounding_boxes(css(".finger:nth-of-type({i + 1}) .tile > *")) {
      expect tile.x <= part.x and part.x + part.width <= tile.x + tile.width
      expect top <= part.y and part.height >= 12.0 and part.width >= 15.0
      top = part.y + part.height - 0.1
    }

    expect top <= tile.y + tile.height
  }
}
