// A world with its waiting orders, and all that the player can do to them. The page can change them
// only by these methods, so the claims here hold whatever it does, and in whatever order.
import ./carrier { Pace }
import ./geometry { Vec }
import ./goods { Kind }
import ./haul { Finger, Grocery }
import ./loads { Load }
import ./packer { Order, Packer, Report }
import ./passing { Snag }
import ./stamina { Stamina }
import ./world { World }

pub type Outing { pub readonly world: World, packer: Packer }
  // The hand is at the car for as long as an order is waiting.
  claim @packer.is_in_reach(@world)

  // No grocery vanishes, no plastic shrinks back or mends, and only a tick changes plastic at all.
  claim every method { @world.haul.follows(old @world.haul) }
  claim every method except [tick] { @world.haul.has_same_plastic(old @world.haul) }

  // Only a tick changes a grocery's place.
  claim every method except [tick] { @world.haul.has_same_places(old @world.haul) }

  // There's no walking back.
  claim every method { @world.carrier.x >= old @world.carrier.x }

  // The hand never leaves the car while the pointer holds a grocery.
  claim every method {
    if old @world.is_at_car() and old @world.grasp.lifted is some(:grocery(_)) {
      @world.is_at_car()
    }
  }

  // The record knows when the hand is away. Nothing is then packed at the rack, or hooked from it.
  claim @world.haul.has_left_car == not @world.carrier.is_by_car()
  claim every method {
    if old @world.haul.has_left_car { @world.haul.has_left_rack_alone(old @world.haul) }
  }

  // The record knows when the hand is at the door, and only a tick changes a finger's grip.
  claim @world.haul.has_reached_door == @world.carrier.is_at_door()
  claim every method except [tick] { @world.haul.staminas == old @world.haul.staminas }

pub fn Outing.new(load: Load, seed: Int) -> Outing {
  claim result.world.haul.chosen is none
  claim every stamina in result.world.haul.staminas { stamina == Stamina() }

  Outing { world: loads.packed(load, seed), packer: Packer() }
}

pub fn Outing.tick(edit self) -> Report? {
  claim World.tick.calls.size == 1

  // These cover the work at the rack too, which the world's own tick doesn't.
  claim @world.has_filled_bags_from_air(old @world.haul)
  claim @world.haul.has_kept_bags_on_fingers(old @world.haul)
  claim @world.haul.tired_by(old @world.haul)

  // A grip never falls unless its finger is overloaded, and never at the car or the door.
  claim every finger: Finger {
    if @world.haul.stamina(finger).left < (old @world.haul).stamina(finger).left {
      (old @world.haul).load_on(finger) > finger.strength
        and not @world.is_at_car()
        and not @world.carrier.is_at_door()
    }
  }

  @packer.tick(edit @world)
}

pub fn Outing.order(edit self, order: Order) { @packer.order(@world, order) }

// A finger's button or key hooks the open bag at the car, and after that it passes bags.
pub fn Outing.press_finger(edit self, finger: Finger) -> Snag? {
  claim passing.has_answered(old @world.haul, @world.haul, finger, result)

  // No press drops a bag, or changes what's in one or how worn it is.
  claim every bag, was in old @world.haul.grips {
    (@world.haul.grips[bag] is :finger(_)) == (was is :finger(_))
  }

  claim @world.haul.groceries == old @world.haul.groceries
  claim @world.haul.bags == old @world.haul.bags

  if not @world.is_at_car() { return @world.press_finger(finger) }
  @order(:hook(finger))
  none
}

pub fn Outing.grab(edit self) -> Report? {
  // The press itself makes, loses and moves nothing, and leaves the pointer what it has.
  claim identical(@world.haul, old @world.haul) and identical(@world.motion, old @world.motion)
  claim identical(@world.grasp, old @world.grasp)

  @packer.grab(edit @world)
}

// Asking again for the present pace stops the carrier.
pub fn Outing.toggle_pace(edit self, pace: Pace) {
  // The press itself hooks nothing, and Stop takes no bag off a finger.
  claim identical(@world.haul, old @world.haul)

  @world.carrier.pace = if @world.carrier.pace == pace { :stand } else { pace }
}

// Sends the hand this far from where it rests.
pub fn Outing.aim_hand(edit self, offset: Vec) { @world.carrier.aim_at(offset) }

pub fn Outing.jiggle(edit self) { @world.carrier.jiggle() }

pub fn Outing.drop_bag(edit self, bag: Int) { _ = @world.grip(bag, :loose) }

pub fn Outing.point_at(edit self, place: Vec) { @world.point_at(place) }

// Returns false if there's nothing under the pointer to pick up.
pub fn Outing.pick_up(edit self) -> Bool {
  @put_down()
  @world.pick_up()
}

// Returns false if the car is empty or has been left.
pub fn Outing.pick_up_new(edit self, kind: Kind) -> Bool {
  spec was = old @world
  claim result == (was.is_at_car() and was.haul.groceries.size < 64)
  claim if result {
    @world.haul.groceries == was.haul.groceries + [Grocery { kind, place: :air }]
      and @world.grasp.lifted == :grocery(was.haul.groceries.size)
  } else {
    identical(self, old self)
  }

  if not @world.is_at_car() or @world.haul.is_sold_out() { return false }
  @put_down()
  @world.pick_up_new(kind)
  true
}

pub fn Outing.put_down(edit self) {
  held = copy @world.grasp.lifted
  @world.put_down()
  if held is some(:grocery(grocery)) { @packer.waits.note_release(@world, grocery) }
}
