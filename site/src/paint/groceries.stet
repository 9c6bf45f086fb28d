// Paints groceries. Each painter works round the origin, in centimeters.
import browser
import math
import ../body { Body }
import ../geometry { vec }
import ../goods { Kind }
import ./pen { Pen, disc, ink, letters, line, outline, oval, polygon, slab }

const can_colors: List<Text> = ["#d93a32", "#2e9b63", "#2f78c9"]
const box_colors: List<Text> = ["#f6c12e", "#e8568f", "#35b5c4"]

// `number` picks the brand, so that they aren't all alike.
pub fn paint(pen: Pen, body: Body, number: Int) {
  pen.save()
  facing = body.facing
  pen.transform(facing.x, facing.y, -facing.y, facing.x, body.position.x, body.position.y)
  paint_kind(pen, body.kind, number)
  pen.restore()
}

pub fn paint_kind(pen: Pen, kind: Kind, number: Int) {
  match kind {
    :orange => orange(pen)
    :can => can(pen, can_colors[number % can_colors.size])
    :box => box(pen, box_colors[number % box_colors.size])
    :milk => milk(pen)
    :melon => melon(pen)
  }
}

// Fills the shape that the physics uses, so that what's seen is what collides.
fn silhouette(pen: Pen, kind: Kind, color: Str) {
  slab(pen, color, -kind.width / 2.0, -kind.height / 2.0, kind.width, kind.height, kind.rounding)
  outline(pen, ink, 0.35)
}

fn orange(pen: Pen) {
  silhouette(pen, :orange, "#f2760c")
  disc(pen, "#ff9420", -0.3, -0.3, 3.5)
  oval(pen, "#ffc170", -1.6, -1.6, 1.1, 0.6, angle: -0.8)
  for (x, y) in [(1.6, 1.4), (2.4, 0.2), (0.5, 2.3)] { disc(pen, "#e06a08", x, y, 0.2) }
  oval(pen, "#3f9142", 1.5, -2.5, 1.3, 0.6, angle: 0.5)
}

fn can(pen: Pen, color: Str) {
  silhouette(pen, :can, "#cfd6de")
  slab(pen, color, -4.0, -4.3, 8.0, 8.6)
  slab(pen, "#fff6e0", -4.0, -3.2, 8.0, 2.9)
  letters(pen, ink, "BEANS", 0.0, -1.65, 1.9)
  for x in [-1.7, 0.0, 1.7] { oval(pen, "#ffd9a0", x, 1.9, 0.95, 0.55, angle: -0.9) }
  slab(pen, "rgb(255 255 255 / 0.3)", -3.2, -5.4, 0.9, 10.8)
  slab(pen, "rgb(0 0 0 / 0.14)", 2.7, -5.4, 1.3, 10.8)
}

fn box(pen: Pen, color: Str) {
  silhouette(pen, :box, color)
  slab(pen, "rgb(0 0 0 / 0.14)", 4.7, -8.8, 1.4, 17.6)
  letters(pen, ink, "POINTY", -0.7, -6.2, 2.6)
  letters(pen, "#fff", "BITS", -0.7, -3.2, 3.5)
  for x in [-3.0, -0.7, 1.6] {
    polygon(pen, "#a8551c", [
      vec(x - 1.4, 3.2),
      vec(x, 0.2 + (x + 0.7).abs() * 0.3),
      vec(x + 1.4, 3.2),
    ])
  }

  polygon(pen, "#fff", [vec(-5.0, 3.0), vec(3.6, 3.0), vec(1.8, 7.0), vec(-3.2, 7.0)])
}

fn milk(pen: Pen) {
  silhouette(pen, :milk, "#f7f6ef")
  slab(pen, "#e0493e", -2.2, -10.4, 4.4, 1.9, rounding: 0.5)
  slab(pen, "#aab6c8", 1.7, -6.9, 1.7, 5.0, rounding: 0.85)
  slab(pen, "#2f6fc1", -5.05, 0.0, 10.1, 6.4)
  letters(pen, "#fff", "MILK", 0.0, 3.4, 3.3)
  line(pen, "#fff", 0.8, [vec(-3.4, -6.5), vec(-3.4, -2.0)])
}

fn melon(pen: Pen) {
  silhouette(pen, :melon, "#62b854")
  for across in [2.0, 5.6, 8.3] {
    pen.begin_path()
    pen.ellipse(0, 0, across, 8.8, 0, 0, math.tau)
    outline(pen, "#226b3a", 1.7 - across * 0.1)
  }

  oval(pen, "rgb(255 255 255 / 0.35)", -4.0, -4.6, 2.4, 1.1, angle: -0.8)
  disc(pen, "#7a5a2b", 0.0, -8.4, 0.7)
}
