// What a drop, a finger and Walk each wait for at the car. Orders also wait their turn, and Walk
// waits for all of them, which is the packer's business.
import ./body { Body }
import ./last_bag
import ./rack
import ./world { World }

// A grocery is out of the next one's way by this time.
const ticks_between_drops = 32

// A grocery has landed by this time, so its bag can be lifted.
const ticks_to_land = 60

// A perched grocery is in the air too, and one in a jammed heap never stops trembling. So one
// that's flying has to be this fast, and this far from any other.
const least_flying_speed = 30.0
const least_flying_gap = 3.0

// Each of these is the world's tick at which a wait is over.
pub type Waits {
  next_drop_at: Int = 0,
  order_lands_at: Int = 0,     // This is for what was ordered from the dock, or with G.
  throw_lands_at: Int = 0,     // This is for what the pointer dropped or threw at the open bag.
  anything_lands_at: Int = 0,  // This is for whatever is flying into it, even on the rebound.
}

pub fn Waits.new() -> Waits { Waits {} }

// A drop, which is an order to pack or to grab, waits for the one before it to get out of the way.
pub fn Waits.delays_drop(self, world: World) -> Bool {
  world.ticks < @next_drop_at or world.grabbed is not none or is_open_bag_coming(world)
}

// A finger waits for what was ordered or thrown to land, but not for what the pointer still holds.
pub fn Waits.delays_finger(self, world: World) -> Bool {
  world.ticks < max(@order_lands_at, @throw_lands_at)
    or world.grabbed is not none
    or is_open_bag_coming(world)
}

// Walk and Run don't hook the last bag while anything more could go in it.
pub fn Waits.delays_last_bag(self, world: World) -> Bool {
  @is_more_coming(world) or is_open_bag_coming(world)
}

// Nor does the hand set off then, or before each bag that's coming along has reached its finger.
// This goes for a hand that's coasting after Stop too.
pub fn Waits.delays_hand(self, world: World) -> Bool {
  if not world.is_at_car() { return false }
  @is_more_coming(world)
    or world.is_bag_rising()
    or (last_bag.find(world.haul) is not none and last_bag.taker(world.haul) is not none)
}

fn Waits.is_more_coming(self, world: World) -> Bool {
  world.ticks < max(@order_lands_at, @anything_lands_at) or world.grasp.has_grocery_or_open_bag()
}

// Whether the open bag is on its way back to the rack, or there's none yet and will be one.
fn is_open_bag_coming(world: World) -> Bool {
  bag = world.haul.find_bag(:rack) else return not world.haul.is_out_of_bags()
  not world.has_arrived(bag)
}

// An order lets a grocery fall into a bag at this tick, which for G is still to come.
pub fn Waits.note_drop(edit self, tick: Int) {
  @next_drop_at = tick + ticks_between_drops
  @order_lands_at = tick + ticks_to_land
}

// The pointer has just let go of this grocery. If that's toward the open bag, it's a throw, however
// slow or low it is.
pub fn Waits.note_release(edit self, world: World, grocery: Int) {
  is_throw = if world.grasp.lifted is some(:tossed(toss)) {
    world.haul.grips[toss.bag] == :rack
  } else {
    rack.may_catch(world.motion.bodies[grocery])
  }

  if not is_throw { return }
  @throw_lands_at = world.ticks + ticks_to_land
  @anything_lands_at = world.ticks + ticks_to_land
}

// Puts off the landing in each tick in which something is flying into the open bag. It isn't known
// which grocery was thrown, so any of them prolongs a wait for a throw that has lasted until now.
pub fn Waits.watch(edit self, world: World) {
  if not world.is_at_car() or not is_anything_flying_in(world) { return }
  @anything_lands_at = world.ticks + ticks_to_land
  if world.ticks <= @throw_lands_at { @throw_lands_at = @anything_lands_at }
}

// This is a guess. It leaves out a grocery that's being held, and one that has yet to bounce up.
fn is_anything_flying_in(world: World) -> Bool {
  bag = world.haul.find_bag(:rack) else return false
  if world.grasp.lifted is some(:tossed(toss)) and toss.leg is :toss and toss.bag == bag {
    return true
  }

  any grocery, body in world.motion.bodies {
    world.haul.groceries[grocery].place == :air
      and world.grasp.lifted != :grocery(grocery)
      and rack.height_above(body) >= 0.0
      and rack.may_catch(body)
      and is_flying(world.motion.bodies, grocery)
  }
}

fn is_flying(bodies: [Body], grocery: Int) -> Bool {
  body = bodies[grocery]
  body.velocity.length() > least_flying_speed
    and every i, other in bodies { i == grocery or body.distance_to(other) > least_flying_gap }
}
