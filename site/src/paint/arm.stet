// Paints the hand, palm forward, with its fingers curled toward the viewer. Handles go between the
// two layers, so they look hooked.
import browser
import ../geometry { vec }
import ../hand { Hand, crook_offset }
import ../haul { Finger, Haul }
import ./pen { Pen, line, outline, slab }

const skin = "#e0a076"
const crease = "#b9734f"
const edge = "#6e3d2e"
const finger_width = 5.7

// A fingertip is as purple as it gets under this load.
const numbing_grams = 9000.0

fn go_to(pen: Pen, hand: Hand) {
  pen.save()
  pen.translate(hand.position.x, hand.position.y)
  pen.rotate(hand.tilt)
}

pub fn paint_back(pen: Pen, hand: Hand) {
  go_to(pen, hand)
  for finger in Finger.all {
    crook = crook_offset(finger)
    slab(
      pen,
      "#cf8c63",
      crook.x - finger_width / 2.0,
      -14.0,
      finger_width,
      crook.y + 17.0,
      rounding: 2.8,
    )
    outline(pen, edge, 0.4)
  }

  paint_palm(pen)
  paint_sleeve(pen)
  pen.restore()
}

fn paint_palm(pen: Pen) {
  pen.begin_path()
  pen.move_to(-7.5, -36)
  pen.bezier_curve_to(-7.5, -28, -11, -26.5, -14.5, -22.5)
  pen.bezier_curve_to(-17.5, -19, -19.5, -14, -19.6, -10)
  pen.bezier_curve_to(-19.6, -6, -14.8, -5.8, -14.3, -9.6)
  pen.quadratic_curve_to(-14, -12.5, -12.3, -14.6)
  pen.line_to(-12.2, -9)
  for finger in Finger.all {
    crook = crook_offset(finger)
    pen.quadratic_curve_to(crook.x, crook.y - 6.4, crook.x + 3.0, crook.y - 8.4)
  }

  pen.bezier_curve_to(13, -17, 12.5, -23, 8.6, -27.5)
  pen.quadratic_curve_to(7, -30, 7, -36)
  pen.fill_style = skin
  pen.fill()
  outline(pen, edge, 0.4)

  pen.begin_path()
  pen.move_to(-10.5, -15)
  pen.quadratic_curve_to(-2.5, -17, -1.5, -26)
  pen.move_to(-4, -11.6)
  pen.quadratic_curve_to(3, -15.5, 10, -14.5)
  outline(pen, crease, 0.4)
}

fn paint_sleeve(pen: Pen) {
  pen.begin_path()
  pen.move_to(-8.5, -37)
  pen.bezier_curve_to(-15, -42, -15, -70, -42, -330)
  pen.line_to(-6, -330)
  pen.bezier_curve_to(12, -70, 14, -42, 8, -37)
  pen.fill_style = "#e5b13a"
  pen.fill()
  outline(pen, "#7a5414", 0.4)
  slab(pen, "#c9922a", -9.2, -38.5, 17.9, 7.0, rounding: 1.8)
  outline(pen, "#7a5414", 0.4)
  for rib in 0..7 {
    x = -6.8 + 2.2 * F64(rib)
    line(pen, "#a87620", 0.35, [vec(x, -37.3), vec(x, -32.7)])
  }
}

pub fn paint_fingertips(pen: Pen, hand: Hand, haul: Haul) {
  go_to(pen, hand)
  for finger in Finger.all {
    crook = crook_offset(finger)
    numbness = min(F64(haul.grams_on(finger)) / numbing_grams, 1.0)
    for color in [skin, "rgb(160 40 110 / {numbness * 0.8})"] {
      slab(pen, color, crook.x - 2.7, crook.y - 4.6, 5.4, 8.6, rounding: 2.7)
    }

    outline(pen, edge, 0.4)
    slab(pen, "rgb(255 235 225 / 0.6)", crook.x - 1.6, crook.y - 3.8, 3.2, 3.5, rounding: 1.4)
    line(pen, "rgb(110 61 46 / 0.45)", 0.3, [crook + vec(-1.2, 1.8), crook + vec(1.2, 1.8)])
  }

  pen.restore()
}
