// Picking things up with the pointer or with G, and where they go when they're put down.
import ./bag { outline_end, skin_end, skin_start }
import ./body { Body }
import ./geometry { Vec, at_most, eased, vec }
import ./hand { Chaser, Hand }
import ./haul { Finger, Grip, Haul }
import ./lining
import ./motion { Motion }
import ./net { Net }
import ./physics { gravity, tick_seconds }
import ./rack

// A bag that's let go this close to the hand is hooked on it.
const hooking_distance = 27.0

pub const fetch_ticks = 84
pub const toss_ticks = 40
pub const fall_ticks = 24

pub type Lift =
  | grocery(Int)
  // The handles are at `tips`, which chases a point that's `offset` from the pointer.
  | bag(bag: Int, tips: Chaser, offset: Vec)
  // G has taken the grocery from where it lay, and brings it over a bag until this tick.
  | fetch(grocery: Int, bag: Int, from: Vec, ends_at: Int)
  // The grocery has been brought to a bag, and is steered to its mouth until this tick.
  | toss(grocery: Int, bag: Int, ends_at: Int)
  // It's then let fall, but kept over the mouth until it's in, since a bag flaps at a run.
  | fall(grocery: Int, bag: Int, ends_at: Int)

pub fn Lift.held_grocery(self) -> Int? {
  match self {
    :grocery(grocery) | :fetch(grocery, _, _, _) | :toss(grocery, _, _) => grocery
    :bag(_, _, _) | :fall(_, _, _) => none
  }
}

pub fn Lift.moves(self, grocery: Int) -> Bool {
  @held_grocery() == grocery or (self is :fall(falling, _, _) and falling == grocery)
}

// What a press at `point` picks up. Hanging bags and their groceries are left to swing with the
// hand.
pub fn pick(haul: Haul, motion: Motion, point: Vec) -> Lift? {
  var nearest: Int? = none, least = 2.0
  for grocery, body in motion.bodies {
    if haul.grip_of(grocery) is some(:finger(_)) { continue }
    distance = body.gap(point).distance
    is_in_front = body.kind.rolls_in_front() and haul.grip_of(grocery) is none
    if is_in_front and distance < 0.0 { return :grocery(grocery) }
    if distance < least { (nearest, least) = (grocery, distance) }
  }

  if nearest is some(grocery) { return :grocery(grocery) }
  for bag, net in reverse motion.nets {
    if haul.grips[bag] is :finger(_) or not haul.can_grip(bag, :lifted) { continue }
    if not lining.holds(net, point) and not is_near_handles(net, point) { continue }
    tips = if haul.bags[bag].has_handle(:left) { net.at(0) } else { net.at(outline_end) }
    middle = vec(lining.middle(net).x, tips.y)
    return :bag(bag, Chaser { position: middle }, middle - point)
  }

  none
}

fn is_near_handles(net: Net, point: Vec) -> Bool {
  ends = [0, skin_start, skin_end, outline_end].filter(knot => net.is_joined[knot])
  geometry.is_inside(point, ends.map(knot => net.at(knot)))
    or any i, knot in net.knots { net.is_joined[i] and (knot.position - point).length() < 5.0 }
}

// Draws a grocery toward `target` for one tick, and turns it upright. The target is going up the
// path at `speed`. The grocery keeps its own speed when it's let go, so it can be thrown.
pub fn steer(edit body: Body, target: Vec, speed: F64) {
  wanted = vec(speed, 0.0) + at_most((target - body.position) * 22.0, 650.0)
  body.velocity += at_most(wanted - body.velocity, 12.0 * gravity * tick_seconds)
  body.spin = -body.facing.y.atan2(body.facing.x) * 9.0
}

// The upright bag that a grocery is meant for, if it's let go at `point`.
pub fn bag_at(haul: Haul, motion: Motion, point: Vec) -> Int? {
  for bag, net in reverse motion.nets {
    if haul.is_closed(bag) or net.has_landed { continue }
    if lining.is_upright(net) and lining.holds(net, point) { return bag }
  }

  none
}

pub fn above_mouth(net: Net) -> Vec {
  net.at(skin_start).mix(net.at(skin_end), 0.5) - vec(0.0, 11.0)
}

// Where a grocery that G is fetching should be, as `progress` goes from 0 to 1. It rises before it
// goes across, and comes down from above, so as not to plow through what's on the path or in a bag.
pub fn on_the_way(from: Vec, to: Vec, progress: F64) -> Vec {
  across = eased((progress - 0.35) / 0.65)
  vec(from.mix(to, across).x, from.mix(to - vec(0.0, 12.0), eased(progress / 0.55)).y)
}

// What takes a bag that's let go with the pointer at `point`, and its handles heading for `tips`.
pub fn landing(haul: Haul, hand: Hand, point: Vec, tips: Vec) -> Grip {
  near = if (point - hand.position).length() < hooking_distance { point } else { tips }
  if (near - hand.position).length() < hooking_distance {
    free = Finger.all.filter(finger => haul.can_take_bag(finger))
    if free.min_by(finger => (hand.crook(finger) - near).length()) is some(finger) {
      return :finger(finger)
    }
  }

  is_rack_free = not haul.has_left_car and haul.find_bag(:rack) is none
  if is_rack_free and (tips.x - rack.base.x).abs() < 20.0 { :rack } else { :loose }
}
