import test_tabs { BoundingBox, BrowserTab, css, wait }
import ../camera { Camera }
import ../geometry { Vec, vec }
import ../screen { opened, stage }

with test_tabs

// Where a part of the world is in the window, before anyone has walked.
fn on_screen(tab: BrowserTab, corner: Vec, far_corner: Vec) -> BoundingBox {
  box = tab.bounding_box(stage())
  camera = Camera(vec(box.width, box.height), vec(44.0, -2.64))
  (at, size) = (camera.to_pixel(corner), (far_corner - corner) * camera.scale)
  BoundingBox { x: box.x + at.x, y: box.y + at.y, width: size.x, height: size.y }
}

test "on a short phone, nothing covers the hand or its bags" {
  tab = opened()
  (width, height) = each((375, 600), (320, 560))
  tab.resize(width, height)
  wait(1s)
  hand_and_bags = on_screen(tab, vec(36.0, -133.0), vec(96.0, -48.0))
  for box in tab.bounding_boxes(css("h1, h2, .advice, .tally, button, select")) {
    expect not box.overlaps(hand_and_bags)
    expect box.x >= 0.0 and box.x + box.width <= F64(width)
    expect box.y >= 0.0 and box.y + box.height <= F64(height)
  }

  // The title's second half is one line.
  expect tab.bounding_box(css("h1")).height < 2.5 * min(tab.bounding_box(css("h1 em")).height, 17.0)
}
