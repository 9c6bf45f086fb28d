// The pointer's grasp: picking things up, dragging them, and where they go when they're put down.
import ./bag { outline_end, skin_end, skin_start }
import ./carrier { Carrier }
import ./flight { Flight }
import ./geometry { Vec, vec }
import ./hand { Chaser }
import ./haul { Finger, Grip, Haul }
import ./lining
import ./motion { Motion }
import ./net { Net, tip_of }
import ./path
import ./rack

// A bag that's let go this close to the hand is hooked on it.
const hooking_distance = 27.0

pub type Lift =
  | grocery(Int)
  | bag(LiftedBag)
  // The grocery has been let go in front of a bag, and is being steered in.
  | tossed(Flight)

// The handles are at `tips`, which chases a point that's `offset` from the pointer.
pub data LiftedBag { bag: Int, tips: Chaser, offset: Vec, is_from_rack: Bool }

pub type Grasp {
  // This is measured from the carrier's outlook, so that it moves with the camera.
  pointer: Vec = vec(0.0, 0.0),
  pub readonly lifted: Lift? = none,
}

pub fn Grasp.new() -> Grasp { Grasp {} }

pub fn Grasp.point_at(edit self, place: Vec) { @pointer = place }

// Where the pointer is in the world. It can't drag anything underground.
pub fn Grasp.place(self, carrier: Carrier) -> Vec {
  point = carrier.outlook() + @pointer
  x = point.x.clamp(path.curb_x + 15.0, path.end_x - 15.0)
  vec(x, min(point.y, path.ground_y(x) - 2.0))
}

// A tossed grocery doesn't keep the pointer from picking up something else.
pub spec fn Grasp.is_free(self) -> Bool { @lifted is not some(:grocery(_) | :bag(_)) }

pub fn Grasp.held_grocery(self) -> Int? {
  match try @lifted {
    :grocery(grocery) => grocery
    :tossed(toss) => toss.held_grocery()
    :bag(_) => none
  }
}

// A grocery counts wherever it came from, and until its toss is over.
pub fn Grasp.has_grocery_or_open_bag(self) -> Bool {
  if @lifted is some(:bag(held)) { held.is_from_rack } else { @lifted is not none }
}

// Picks up whatever is under the pointer, and returns that.
pub fn Grasp.pick_up(edit self, haul: Haul, motion: Motion, carrier: Carrier) -> Lift? {
  @lifted = try pick(haul, motion, @place(carrier))
  @lifted
}

pub fn Grasp.hold(edit self, grocery: Int) { @lifted = :grocery(grocery) }

// A grocery that's let go in front of a bag is tossed in, and any other keeps its speed.
pub fn Grasp.let_go(edit self, haul: Haul, motion: Motion, carrier: Carrier, now: Int) {
  match copy @lifted {
    some(:grocery(grocery)) if bag_at(haul, motion, @place(carrier)) is some(bag) =>
      @lifted = :tossed(flight.toss(grocery, bag, now))
    some(:tossed(_)) => {}
    else => @lifted = none
  }
}

// Moves what it has for one tick. It loses a bag that has fallen, as when the last handle snaps.
pub fn Grasp.tick(edit self, edit motion: Motion, haul: Haul, carrier: Carrier, now: Int) {
  if @lifted is some(:bag(held)) and haul.grips[held.bag] != :lifted { @lifted = none }
  point = @place(carrier)
  if edit @lifted is some(:bag(held)) { held.tips.chase(point + held.offset, 0.45) }
  if @lifted is some(:grocery(held)) { motion.bodies[held].draw_toward(point, carrier.speed) }
  if copy @lifted is some(:tossed(toss)) {
    @lifted = toss.steer(edit motion, haul, carrier.speed, now).map(rest => Lift.tossed(rest))
  }
}

// What a press at `point` picks up. Hanging bags and their groceries are left to swing with the
// hand.
pub fn pick(haul: Haul, motion: Motion, point: Vec) -> Lift? {
  var nearest: Int? = none, least = 2.0
  for grocery, body in motion.bodies {
    if haul.grip_of(grocery) is some(:finger(_)) { continue }
    distance = body.gap(point).distance
    is_in_front = body.kind.rolls_in_front() and haul.grip_of(grocery) is none
    if is_in_front and distance < 0.0 { return :grocery(grocery) }
    if distance < least { (nearest, least) = (grocery, distance) }
  }

  if nearest is some(grocery) { return :grocery(grocery) }
  for bag, net in reverse motion.nets {
    if haul.grips[bag] is :finger(_) or not haul.can_grip(bag, :lifted) { continue }
    if not lining.holds(net, point) and not is_near_handles(net, point) { continue }
    tips = net.at(tip_of(haul.bags[bag].whole_handle()))
    middle = vec(lining.middle(net).x, tips.y)
    return :bag(LiftedBag {
      bag,
      tips: Chaser { position: middle },
      offset: middle - point,
      is_from_rack: haul.grips[bag] == :rack,
    })
  }

  none
}

fn is_near_handles(net: Net, point: Vec) -> Bool {
  ends = [0, skin_start, skin_end, outline_end].filter(knot => net.is_joined[knot])
  geometry.is_inside(point, ends.map(knot => net.at(knot)))
    or any i, knot in net.knots { net.is_joined[i] and (knot.position - point).length() < 5.0 }
}

// The upright bag that a grocery is meant for, if it's let go at `point`.
fn bag_at(haul: Haul, motion: Motion, point: Vec) -> Int? {
  for bag, net in reverse motion.nets {
    if haul.is_closed(bag) or net.has_landed { continue }
    if lining.is_upright(net) and lining.holds(net, point) { return bag }
  }

  none
}

// What would take the bag that's being lifted, if it were let go now.
pub fn Grasp.landing(self, haul: Haul, carrier: Carrier) -> Grip? {
  some(:bag(held)) = @lifted else return none
  (hand, point) = (carrier.hand(), @place(carrier))
  tips = point + held.offset
  near = if (point - hand.position).length() < hooking_distance { point } else { tips }
  if (near - hand.position).length() < hooking_distance {
    free = Finger.all.filter(finger => haul.can_take_bag(finger))
    if free.min_by(finger => (hand.crook(finger) - near).length()) is some(finger) {
      return :finger(finger)
    }
  }

  is_rack_free = not haul.has_left_car and haul.find_bag(:rack) is none
  if is_rack_free and (tips.x - rack.base.x).abs() < 20.0 { :rack } else { :loose }
}
