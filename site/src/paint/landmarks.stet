// Paints the two ends of the trip, and the lamps between them.
import browser
import ../geometry { vec }
import ../path { door_x, ground_y }
import ./pen { Pen, disc, glow, letters, line, outline, oval, polygon, slab }

pub const house_x = 925.0

const paintwork = "#2f8f9d"
const lamplight = "255 214 140"

// A hatchback with its tailgate up. It's parked on the slope.
pub fn car(pen: Pen) {
  pen.save()
  pen.rotate(-path.slope)
  pen.translate(-27, 0)
  oval(pen, "rgb(10 8 25 / 0.5)", -95.0, 0.0, 100.0, 3.0)
  line(pen, "#aeb7c6", 0.9, [vec(-14.0, -66.0), vec(-3.0, -94.0)])
  line(pen, "#25757f", 4.5, [vec(-32.0, -83.0), vec(6.0, -98.0), vec(24.0, -92.0)])
  line(pen, "#a9c7e6", 1.4, [vec(-24.0, -86.6), vec(1.0, -96.5)])
  car_body(pen)
  for x in [-42.0, -158.0] { wheel(pen, x) }
  glow(pen, "255 70 60", 0.45, -2.0, -45.0, 17.0)
  slab(pen, "#ff5c4d", -7.0, -50.0, 7.4, 10.0, rounding: 2.0)
  glow(pen, lamplight, 0.3, -6.0, -66.0, 42.0)
  pen.restore()
}

fn car_body(pen: Pen) {
  pen.begin_path()
  pen.move_to(0, -16)
  pen.line_to(0, -48)
  pen.bezier_curve_to(-8, -66, -18, -84, -36, -84)
  pen.line_to(-104, -84)
  pen.quadratic_curve_to(-124, -84, -146, -55)
  pen.bezier_curve_to(-190, -50, -198, -46, -196, -16)
  pen.fill_style = paintwork
  pen.fill()
  polygon(pen, "#ffd9a1", [
    vec(-17.0, -56.0), vec(-32.0, -77.0), vec(-52.0, -78.0), vec(-52.0, -56.0),
  ])
  polygon(pen, "#33406b", [
    vec(-58.0, -56.0), vec(-58.0, -78.0), vec(-94.0, -78.0), vec(-94.0, -56.0),
  ])
  polygon(pen, "#33406b", [
    vec(-99.0, -56.0), vec(-99.0, -78.0), vec(-116.0, -77.0), vec(-137.0, -56.0),
  ])
  line(pen, "#54b3bd", 0.9, [vec(-9.0, -50.0), vec(-180.0, -47.0)])
  line(pen, "#226a77", 0.6, [vec(-55.0, -55.0), vec(-56.0, -42.0), vec(-68.0, -22.0)])
  slab(pen, "#d5dde8", -70.0, -46.0, 8.0, 1.8, rounding: 0.9)
  slab(pen, "#27304a", -199.0, -24.0, 202.0, 9.0, rounding: 3.5)
}

fn wheel(pen: Pen, x: F64) {
  disc(pen, "#1b2238", x, -19.0, 19.0)
  disc(pen, "#11131f", x, -16.0, 16.0)
  disc(pen, "#aeb7c6", x, -16.0, 8.6)
  for (across, down) in [(4.8, 0.0), (-4.8, 0.0), (0.0, 4.8), (0.0, -4.8)] {
    disc(pen, "#5f6882", x + across, down - 16.0, 1.6)
  }
}

pub fn lamp(pen: Pen, x: F64) {
  y = ground_y(x)
  glow(pen, lamplight, 0.35, x, y - 24.0, 42.0)
  slab(pen, "#151a2c", x - 0.8, y - 21.0, 1.6, 22.0)
  slab(pen, "#ffe6ad", x - 2.4, y - 27.0, 4.8, 6.0, rounding: 0.8)
  polygon(pen, "#151a2c", [vec(x - 4.0, y - 26.6), vec(x, y - 30.0), vec(x + 4.0, y - 26.6)])
}

pub fn house(pen: Pen) {
  floor = ground_y(door_x)
  slab(pen, "#5b4a78", house_x, floor - 400.0, 700.0, 420.0)
  for board in 0..32 {
    slab(pen, "#4e3f6a", house_x, floor - 9.0 * F64(board), 700.0, 0.6)
  }

  slab(pen, "#8d7ba3", house_x - 2.0, floor - 400.0, 5.0, 420.0)

  door = door_x + 14.0
  slab(pen, "#cdbdd0", door - 4.0, floor - 122.0, 66.0, 126.0, rounding: 1.0)
  slab(pen, "#a83a42", door, floor - 118.0, 58.0, 122.0)
  slab(pen, "#ffd48c", door + 10.0, floor - 108.0, 38.0, 22.0, rounding: 2.0)
  for x in [9.0, 32.0] {
    slab(pen, "#8f2f3a", door + x, floor - 54.0, 17.0, 42.0, rounding: 1.0)
  }

  letters(pen, "#f3c969", "1", door + 29.0, floor - 72.0, 10.0)
  disc(pen, "#f3c969", door + 5.5, floor - 60.0, 2.2)
  glow(pen, lamplight, 0.5, door - 52.0, floor - 98.0, 75.0)
  slab(pen, "#fff0c4", door - 56.0, floor - 103.0, 8.0, 11.0, rounding: 2.0)
  outline(pen, "#231c36", 1.0)
  window_with_cat(pen, door + 80.0, floor - 104.0)
}

fn window_with_cat(pen: Pen, x: F64, y: F64) {
  slab(pen, "#ffd48c", x, y, 46.0, 50.0)
  outline(pen, "#cdbdd0", 3.0)
  cat = "#3a2b45"
  oval(pen, cat, x + 17.0, y + 41.0, 6.5, 8.0)
  disc(pen, cat, x + 15.0, y + 30.0, 4.6)
  for ear in [11.0, 19.0] {
    polygon(pen, cat, [vec(x + ear, y + 29.0), vec(x + ear, y + 22.5), vec(x + 15.0, y + 27.0)])
  }

  for eye in [13.0, 16.4] { oval(pen, "#ffe27a", x + eye, y + 29.8, 0.8, 0.55) }
  slab(pen, "#cdbdd0", x - 4.0, y + 48.0, 54.0, 4.0, rounding: 1.0)
}
