// Picking things up with the pointer, and where they go when they're put down.
import ./bag { outline_end, skin_end, skin_start }
import ./flight { Flight }
import ./geometry { Vec, vec }
import ./hand { Chaser, Hand }
import ./haul { Finger, Grip, Haul }
import ./lining
import ./motion { Motion }
import ./net { Net }
import ./rack

// A bag that's let go this close to the hand is hooked on it.
const hooking_distance = 27.0

pub type Lift =
  | grocery(Int)
  // The handles are at `tips`, which chases a point that's `offset` from the pointer.
  | bag(bag: Int, tips: Chaser, offset: Vec)
  // The grocery has been let go in front of a bag, and is being steered in.
  | tossed(Flight)

pub fn Lift.held_grocery(self) -> Int? {
  match self {
    :grocery(grocery) => grocery
    :tossed(tossed) => tossed.held_grocery()
    :bag(_, _, _) => none
  }
}

// What a press at `point` picks up. Hanging bags and their groceries are left to swing with the
// hand.
pub fn pick(haul: Haul, motion: Motion, point: Vec) -> Lift? {
  var nearest: Int? = none, least = 2.0
  for grocery, body in motion.bodies {
    if haul.grip_of(grocery) is some(:finger(_)) { continue }
    distance = body.gap(point).distance
    is_in_front = body.kind.rolls_in_front() and haul.grip_of(grocery) is none
    if is_in_front and distance < 0.0 { return :grocery(grocery) }
    if distance < least { (nearest, least) = (grocery, distance) }
  }

  if nearest is some(grocery) { return :grocery(grocery) }
  for bag, net in reverse motion.nets {
    if haul.grips[bag] is :finger(_) or not haul.can_grip(bag, :lifted) { continue }
    if not lining.holds(net, point) and not is_near_handles(net, point) { continue }
    tips = if haul.bags[bag].has_handle(:left) { net.at(0) } else { net.at(outline_end) }
    middle = vec(lining.middle(net).x, tips.y)
    return :bag(bag, Chaser { position: middle }, middle - point)
  }

  none
}

fn is_near_handles(net: Net, point: Vec) -> Bool {
  ends = [0, skin_start, skin_end, outline_end].filter(knot => net.is_joined[knot])
  geometry.is_inside(point, ends.map(knot => net.at(knot)))
    or any i, knot in net.knots { net.is_joined[i] and (knot.position - point).length() < 5.0 }
}

// The upright bag that a grocery is meant for, if it's let go at `point`.
pub fn bag_at(haul: Haul, motion: Motion, point: Vec) -> Int? {
  for bag, net in reverse motion.nets {
    if haul.is_closed(bag) or net.has_landed { continue }
    if lining.is_upright(net) and lining.holds(net, point) { return bag }
  }

  none
}

// What takes a bag that's let go with the pointer at `point`, and its handles heading for `tips`.
pub fn landing(haul: Haul, hand: Hand, point: Vec, tips: Vec) -> Grip {
  near = if (point - hand.position).length() < hooking_distance { point } else { tips }
  if (near - hand.position).length() < hooking_distance {
    free = Finger.all.filter(finger => haul.can_take_bag(finger))
    if free.min_by(finger => (hand.crook(finger) - near).length()) is some(finger) {
      return :finger(finger)
    }
  }

  is_rack_free = not haul.has_left_car and haul.find_bag(:rack) is none
  if is_rack_free and (tips.x - rack.base.x).abs() < 20.0 { :rack } else { :loose }
}
