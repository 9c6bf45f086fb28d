// Paints the hand, palm forward, with its fingers curled toward the viewer. Handles go between the
// two layers, so they look hooked.
import browser
import math { pi }
import ../geometry { Vec, vec }
import ../hand { Hand, crook_offset }
import ../haul { Finger, Haul }
import ../stamina { Stamina }
import ./pen { Pen, line, outline, slab }

const skin = "#e0a076"
const numb_skin = "#ecc9b0"
const crease = "#b9734f"
const edge = "#6e3d2e"
const finger_width = 5.7

// A fingertip is as purple as it gets under this load.
const purpling_grams = 9000.0

// How a finger is held. `slack` goes from 0 for a tight hook to 1 for one that's about to let go,
// and `tremor` is how far it has shaken to the side. It's only painted so, and moves no handle.
data Pose { slack: F64, tremor: F64, is_open: Bool }

fn pose_of(tired: Stamina, ticks: Int) -> Pose {
  Pose {
    slack: 1.0 - F64(tired.left) / F64(stamina.full),
    tremor: if tired.state == :slipping { 0.6 * (0.6 * F64(ticks)).sin() } else { 0.0 },
    is_open: tired.state == :numb,
  }
}

fn go_to(pen: Pen, hand: Hand) {
  pen.save()
  pen.translate(hand.position.x, hand.position.y)
  pen.rotate(hand.tilt)
}

pub fn paint_back(pen: Pen, hand: Hand, haul: Haul, ticks: Int) {
  go_to(pen, hand)
  for finger in Finger.all {
    pose = pose_of(haul.stamina(finger), ticks)
    crook = crook_offset(finger) + vec(pose.tremor, 0.0)
    color = if pose.is_open { numb_skin } else { "#cf8c63" }
    length = crook.y + 17.0 + 4.0 * pose.slack
    slab(pen, color, crook.x - finger_width / 2.0, -14.0, finger_width, length, rounding: 2.8)
    outline(pen, edge, 0.4)
  }

  paint_palm(pen)
  paint_sleeve(pen)
  pen.restore()
}

fn paint_palm(pen: Pen) {
  pen.begin_path()
  pen.move_to(-7.5, -36)
  pen.bezier_curve_to(-7.5, -28, -11, -26.5, -14.5, -22.5)
  pen.bezier_curve_to(-17.5, -19, -19.5, -14, -19.6, -10)
  pen.bezier_curve_to(-19.6, -6, -14.8, -5.8, -14.3, -9.6)
  pen.quadratic_curve_to(-14, -12.5, -12.3, -14.6)
  pen.line_to(-12.2, -9)
  for finger in Finger.all {
    crook = crook_offset(finger)
    pen.quadratic_curve_to(crook.x, crook.y - 6.4, crook.x + 3.0, crook.y - 8.4)
  }

  pen.bezier_curve_to(13, -17, 12.5, -23, 8.6, -27.5)
  pen.quadratic_curve_to(7, -30, 7, -36)
  pen.fill_style = skin
  pen.fill()
  outline(pen, edge, 0.4)

  pen.begin_path()
  pen.move_to(-10.5, -15)
  pen.quadratic_curve_to(-2.5, -17, -1.5, -26)
  pen.move_to(-4, -11.6)
  pen.quadratic_curve_to(3, -15.5, 10, -14.5)
  outline(pen, crease, 0.4)
}

fn paint_sleeve(pen: Pen) {
  pen.begin_path()
  pen.move_to(-8.5, -37)
  pen.bezier_curve_to(-15, -42, -15, -70, -42, -330)
  pen.line_to(-6, -330)
  pen.bezier_curve_to(12, -70, 14, -42, 8, -37)
  pen.fill_style = "#e5b13a"
  pen.fill()
  outline(pen, "#7a5414", 0.4)
  slab(pen, "#c9922a", -9.2, -38.5, 17.9, 7.0, rounding: 1.8)
  outline(pen, "#7a5414", 0.4)
  for rib in 0..7 {
    x = -6.8 + 2.2 * F64(rib)
    line(pen, "#a87620", 0.35, [vec(x, -37.3), vec(x, -32.7)])
  }
}

// A fingertip sinks as its finger uncurls, and its nail turns away.
pub fn paint_fingertips(pen: Pen, hand: Hand, haul: Haul, ticks: Int) {
  go_to(pen, hand)
  for finger in Finger.all {
    pose = pose_of(haul.stamina(finger), ticks)
    if pose.is_open {
      paint_open_finger(pen, crook_offset(finger))
      continue
    }

    tip = crook_offset(finger) + vec(pose.tremor, 5.0 * pose.slack)
    purple = min(F64(haul.grams_on(finger)) / purpling_grams, 1.0)
    for color in [skin, "rgb(160 40 110 / {purple * 0.8})"] {
      slab(pen, color, tip.x - 2.7, tip.y - 4.6, 5.4, 8.6 - pose.slack, rounding: 2.7)
    }

    outline(pen, edge, 0.4)
    nail = 3.5 - 2.0 * pose.slack
    slab(pen, "rgb(255 235 225 / 0.6)", tip.x - 1.6, tip.y - 3.8, 3.2, nail, rounding: 1.4)
    line(pen, "rgb(110 61 46 / 0.45)", 0.3, [tip + vec(-1.2, 1.8), tip + vec(1.2, 1.8)])
  }

  pen.restore()
}

// It hangs straight on down from its crook, in front of the other fingers' handles.
fn paint_open_finger(pen: Pen, crook: Vec) {
  radius = finger_width / 2.0
  pen.begin_path()
  pen.move_to(crook.x + radius, crook.y)
  pen.arc(crook.x, crook.y + 9.0, radius, 0, pi)
  pen.line_to(crook.x - radius, crook.y)
  pen.fill_style = numb_skin
  pen.fill()
  outline(pen, edge, 0.4)
  for y in [0.0, 6.0] {
    line(pen, crease, 0.4, [crook + vec(-1.7, y), crook + vec(1.7, y)])
  }
}
