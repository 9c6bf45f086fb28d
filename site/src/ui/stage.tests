import test_tabs { BrowserTab, css, wait }
import ../screen { color_at, opened, pixel, point_at, stage }

with test_tabs

// How many of the pixels on a level line are plastic that's opaque and yellow. Only the handles of
// the bag of cans are.
fn yellow_across(tab: BrowserTab, y: F64) -> Int {
  (left, down) = pixel(tab, 58.0, y)
  List
    .filled_by(110, i => tab.color_at(stage(), left + F64(i), down))
    .count(color => color.r == 255 and color.g == 241 and color.b == 178)
}

test "handles that have been jiggled are painted thinner, and their bars are shorter" {
  set_time_limit(120s)
  tab = opened()
  wait(1s)
  new = yellow_across(tab, -90.0)
  tab.click("Jiggle")
  wait(5s)
  expect new >= 8 and yellow_across(tab, -90.0) < new - 2

  gauge = "[aria-label^='Drop the 4.6 kg bag']"
  percents = tab.bounding_boxes(css("{gauge} .bar span")).map(fill => {
    (100.0 * fill.width / tab.bounding_boxes(css("{gauge} .bar"))[0].width).round().to_int_clamped()
  })

  expect percents.all(percent => percent < 90)
  expect tab.name_of(css(gauge))
    == "Drop the 4.6 kg bag (handles {percents[0]}% and {percents[1]}%)"
}

test "milk that's put down on the path is painted there" {
  tab = opened()
  expect color_at(tab, 130.0, -20.0).r < 100
  tab.hover("Pack milk")
  tab.pointer_down()
  point_at(tab, 130.0, -17.0)
  wait(1s)
  tab.pointer_up()
  wait(1s)
  color = color_at(tab, 130.0, -20.0)
  expect color.r > 240 and color.g > 240 and color.b > 230
}

test "milk that's held in the air is painted there" {
  tab = opened()
  before = color_at(tab, 130.0, -63.0)
  tab.hover("Pack milk")
  tab.pointer_down()
  point_at(tab, 130.0, -60.0)
  wait(1s)
  color = color_at(tab, 130.0, -63.0)
  expect before.g < 200 and color.r > 240 and color.g > 240 and color.b > 230
}

test "the page survives random use" {
  set_time_limit(120s)
  opened().run_random_steps(30)
}
