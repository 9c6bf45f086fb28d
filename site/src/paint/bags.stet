// Paints a bag from its knots and its plastic, so every thin strand and hole that shows is real.
import browser
import ../bag { Bag, Side, handle_strands, skin_end, skin_start }
import ../geometry { Vec, vec }
import ../lining
import ../net { Net }
import ../plastic { Length, Strand, limit, whole, yield_point }
import ../silhouette
import ./pen { Pen, disc, letters, line, outline, polygon }

const tints: List<Text> = [
  "255 255 255", "196 228 255", "255 241 178", "204 245 214", "255 214 226",
]

const print_color = "rgb(214 40 57 / 0.5)"

// The back of the bag, which goes behind its groceries.
pub fn paint_back(pen: Pen, net: Net, number: Int) {
  polygon(pen, "rgb({tints[number % tints.size]} / 0.55)", silhouette.back(net))
}

pub fn paint_front(pen: Pen, net: Net, plastic: Bag, number: Int) {
  tint = tints[number % tints.size]
  pen.save()
  polygon(pen, "rgb({tint} / 0.24)", silhouette.front(net))
  outline(pen, "rgb({tint} / 0.5)", 0.25)
  pen.clip()
  paint_creases(pen, net)
  paint_print(pen, net)
  pen.restore()

  lengths = net.lengths()
  for i in skin_start..skin_end {
    strand = plastic.strands[i]
    if strand.is_torn { continue }
    width = 0.15 + 0.45 * thickness(strand)
    line(pen, color(strand, lengths[i], tint), width, [net.at(i), net.at(i + 1)])
  }

  for side in Side.all {
    paint_shoulder(pen, net, plastic, side, tint)
    paint_handle(pen, net, plastic, side, lengths, tint)
  }
}

// Creases fan out from the foot of each handle.
fn paint_creases(pen: Pen, net: Net) {
  for (rim, way) in [(skin_start, 1), (skin_end, -1)] {
    for (knots_along, share) in [(8, 0.75), (11, 0.55), (15, 0.4)] {
      knot = rim + way * knots_along
      if not net.is_joined[knot] { continue }
      toward = net.at(knot)
      spread = (toward - net.at(rim)).perpendicular() * 0.022
      end = net.at(rim).mix(toward, share)
      waist = net.at(rim).mix(end, 0.45)
      polygon(pen, "rgb(255 255 255 / 0.3)", [net.at(rim), waist + spread, end, waist - spread])
    }
  }
}

fn paint_print(pen: Pen, net: Net) {
  middle = lining.middle(net)
  down = (middle - net.at(skin_start).mix(net.at(skin_end), 0.5)) / 16.0
  edge = net.outline()
  side = edge.size * 2 / 9
  across = (edge[edge.size - 1 - side] - edge[side]) / 27.0
  pen.transform(across.x, across.y, down.x, down.y, middle.x, middle.y)
  letters(pen, print_color, "THANK YOU", 0.0, -2.6, 2.4)
  for x in [-1.3, 1.3] { disc(pen, print_color, x, -8.0, 0.45) }
  pen.begin_path()
  pen.arc(0, -7.8, 2.3, 0.5, 2.64)
  outline(pen, print_color, 0.5)
}

// A shoulder tapers from the foot of a handle into the side of the bag.
fn paint_shoulder(pen: Pen, net: Net, plastic: Bag, side: Side, tint: Str) {
  (rim, below) = if side == :left { (skin_start, skin_start + 1) } else { (skin_end, skin_end - 1) }
  if plastic.strands[min(rim, below)].is_torn { return }
  across = half_width(net, plastic, rim, Int(side.first_strand))
  end = net.at(rim).mix(net.at(below), 1.3)
  polygon(pen, "rgb({tint})", [net.at(rim) + across, end, net.at(rim) - across])
  outline(pen, "rgb({tint})", 0.2)
}

fn paint_handle(pen: Pen, net: Net, plastic: Bag, side: Side, lengths: [Length], tint: Str) {
  first = Int(side.first_strand)
  for i in first..first + handle_strands {
    strand = plastic.strands[i]
    if strand.is_torn { continue }
    (start, end) = (half_width(net, plastic, i, first), half_width(net, plastic, i + 1, first))
    along = net.at(i + 1) - net.at(i)
    waist = along.perpendicular().normalize_or_zero() * strap_half_width(strand, i)
    (near, far) = (net.at(i) + along * 0.3, net.at(i) + along * 0.7)
    shade = color(strand, lengths[i], tint)
    polygon(pen, shade, [
      net.at(i) + start, near + waist, far + waist, net.at(i + 1) + end,
      net.at(i + 1) - end, far - waist, near - waist, net.at(i) - start,
    ])
    outline(pen, shade, 0.2)
  }
}

// A strap is widest where it joins the bag. Its narrowing is exaggerated, so that a thread looks
// like one.
fn strap_half_width(strand: Strand, index: Int) -> F64 {
  from_tip = if index < skin_start { index } else { bag.outline_end - 1 - index }
  (0.85 + 0.1 * F64(from_tip)) * thickness(strand).pow(1.9)
}

// From a handle's knot to the edge of its strap. That's a blend of the strands on either side.
fn half_width(net: Net, plastic: Bag, knot: Int, first: Int) -> Vec {
  var sum = vec(0.0, 0.0)
  for i in [max(knot - 1, first), min(knot, first + handle_strands - 1)] {
    strand = plastic.strands[i]
    if strand.is_torn { continue }
    across = (net.at(i + 1) - net.at(i)).perpendicular().normalize_or_zero()
    sum += across * strap_half_width(strand, i)
  }

  sum * 0.5
}

fn thickness(strand: Strand) -> F64 { F64(strand.thickness()) / F64(whole) }

// Plastic turns amber while it's stretching for good, and red as it nears its limit.
fn color(strand: Strand, length: Length, tint: Str) -> Text {
  overload = strand.stretch_at(length) - yield_point
  if overload <= 0 { return "rgb({tint})" }
  room = limit(strand.thickness()) - yield_point
  if overload * 4 > room or thickness(strand) < 0.4 { "#ff5a4d" } else { "#ffbe3d" }
}

expect [1_120_000, 1_130_000, 1_500_000].map(length => color(Strand(), length, "1 2 3"))
  == ["rgb(1 2 3)", "#ffbe3d", "#ff5a4d"]
