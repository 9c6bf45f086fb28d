// Where a bag meets its groceries: what counts as inside it, and how they press on its skin.
import ./bag { skin_end, skin_start }
import ./body { Body }
import ./geometry { Gap, Vec, vec }
import ./net { Net, width }
import ./physics { Surface, Touch, gravity, steps_per_tick, step_seconds, tick_seconds }
import ./silhouette
import ./spring { knot_mass }

const half_thickness = 0.15
const surface = Surface { bounce: 0.0, friction: 0.25 }

// Groceries can be heaped this far above the mouth of an upright bag, between its handles, unless
// it has fallen and landed.
const heap_height = 9.0

// The sharpest corner stretches a strand this much more for each kilogram that presses on it.
const dent_per_kilogram = 0.046

// The direction in which the mouth opens.
fn opening(net: Net) -> Vec {
  (net.at(skin_start) - net.at(skin_end)).perpendicular().normalize_or_zero()
}

// The corners of the space for a heap, which shrinks to nothing as the bag tips over.
fn heap(net: Net) -> List<Vec> {
  rise = opening(net) * (heap_height * max(-opening(net).y, 0.0))
  [net.at(skin_end), net.at(skin_end) + rise, net.at(skin_start) + rise, net.at(skin_start)]
}

pub fn middle(net: Net) -> Vec {
  outline = net.outline()
  var sum = vec(0.0, 0.0)
  for point in outline { sum += point }
  sum / F64(outline.size)
}

pub fn holds(net: Net, point: Vec) -> Bool {
  geometry.is_inside(
    point,
    if net.has_landed { silhouette.back(net) } else { net.outline() + heap(net) },
  )
}

pub fn is_upright(net: Net) -> Bool { opening(net).y < -0.5 }

pub fn is_over_mouth(net: Net, point: Vec) -> Bool {
  is_upright(net) and (point - net.at(skin_start)).dot(opening(net)) > 0.0
}

// Whether a grocery is dropping in at the mouth. A bag slumps when it lands, and takes no more.
pub fn catches(net: Net, body: Body) -> Bool {
  is_near = (body.position - net.at(skin_start)).length() < 2.0 * width
  is_near
    and not net.has_landed
    and (body.velocity - net.knots[skin_start].velocity).dot(opening(net)) <= 0.0
    and geometry.is_inside(body.position, heap(net))
}

// The strands of skin that a grocery could touch in the coming tick.
pub fn strands_near(net: Net, body: Body) -> List<Int> {
  var near = List<Int>()
  for i in skin_start..skin_end {
    if net.springs[i].is_torn { continue }
    along = net.at(i + 1) - net.at(i)
    speed = (net.knots[i].velocity - body.velocity_at(net.at(i))).length()
    reach = along.length() / 2.0 + speed * tick_seconds + 1.5
    if body.gap(net.at(i) + along * 0.5).distance < reach { near.push(i) }
  }

  near
}

// A strand touches a grocery at one of its knots, or else where it passes the nearest corner.
pub fn press(edit net: Net, strand: Int, edit body: Body) {
  start = net.at(strand)
  along = net.at(strand + 1) - start
  corner = body.corner_near(start + along * 0.5)
  share = ((corner - start).dot(along) / max(along.length_squared(), 0.001)).clamp(0.0, 1.0)
  push = press_at(edit net, strand, share, edit body)
  if body.core.x > 0.0 and share > 0.0 { _ = press_at(edit net, strand, 0.0, edit body) }

  if push > 0.0 and (start + along * share - corner).length() < body.rounding + 0.4 {
    kilograms = push / step_seconds / gravity
    net.springs[strand].dent += body.kind.sharpness * kilograms * dent_per_kilogram
      / F64(steps_per_tick)
  }
}

// Keeps the point that's `share` of the way along a strand out of a grocery. It returns the size of
// the impulse that took.
fn press_at(edit net: Net, strand: Int, share: F64, edit body: Body) -> F64 {
  point = net.at(strand).mix(net.at(strand + 1), share)
  side = body.gap(point)
  if side.distance >= half_thickness { return 0.0 }

  give = (share * share + (1.0 - share) * (1.0 - share)) / knot_mass + body.inverse_mass
  velocity = net.knots[strand].velocity.mix(net.knots[strand + 1].velocity, share)
  touch = Touch {
    gap: Gap { distance: side.distance - half_thickness, normal: side.normal },
    velocity: velocity - body.velocity_at(point),
    give_along: give,
    give_across: give,
  }

  impulse = touch.impulse(surface)
  net.knots[strand].velocity += impulse * ((1.0 - share) / knot_mass)
  net.knots[strand + 1].velocity += impulse * (share / knot_mass)
  body.push(point, -impulse)
  impulse.length()
}
