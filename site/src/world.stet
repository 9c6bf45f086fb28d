// One trip from the car. It joins the record that keeps the rules to the physics that drives it.
import random { Rng }
import ./bag { Side }
import ./body { Body }
import ./carrier { Carrier }
import ./flight { Flight }
import ./geometry { Vec, vec }
import ./glide { Glide }
import ./goods { Kind }
import ./grasp { Grasp }
import ./haul { Finger, Grip, Haul, most_groceries }
import ./motion { Motion, Pin }
import ./net { Net, tip_of }
import ./passing { Snag }
import ./rack
import ./whereabouts

pub type World {
  pub readonly haul: Haul = Haul(),
  pub readonly motion: Motion = Motion {},
  pub carrier: Carrier = Carrier(),
  pub readonly ticks: Int = 0,
  pub readonly grasp: Grasp = Grasp(),   // This is what the pointer has.
  pub readonly grabbed: Flight? = none,  // This is the grocery that G has on its way to a bag.
  glides: List<Glide> = [],
  rng: Rng,
}
  // Every grocery in the record has a body of its own kind, and every bag has a net.
  claim @motion.bodies.size == @haul.groceries.size
  claim every i, body in @motion.bodies { body.kind == @haul.groceries[i].kind }
  claim @motion.nets.size == @haul.bags.size and @glides.size == @haul.bags.size

  // G and the pointer never hold the same grocery.
  claim if @grabbed?.held_grocery() is some(grocery) {
    grocery < @haul.groceries.size and @grasp.held_grocery() != grocery
  }

  // Whatever the player does, no grocery vanishes, and no plastic shrinks back or mends.
  claim every method { @haul.follows(old @haul) }

  // Nothing is packed at the rack, or hooked from it, once the car has been left.
  claim every method {
    if old @haul.has_left_car { @haul.has_left_rack_alone(old @haul) }
  }

  // Plastic is only changed by `wear`, which `tick` calls.
  claim every method except [tick, wear] { @haul.has_same_plastic(old @haul) }

  // Once the ready-made bags have been hung, only a tick changes a grocery's place.
  claim every method except [tick, locate_groceries, add_hanging_bag] {
    @haul.has_same_places(old @haul)
  }

pub fn World.new(seed: Int) -> World { World { rng: random.new(seed) } }

// Returns the new bag's number.
pub fn World.add_bag(edit self, base: Vec = rack.base) -> Int {
  proved require @haul.bags_left() > 0

  @haul.add_bag()
  @motion.nets.push(Net(base, edit @rng))
  @glides.push(Glide { progress: 1.0 })
  @glides.size - 1
}

// Hangs a new bag on a finger that has room, with its groceries laid in it in rows.
pub fn World.add_hanging_bag(edit self, finger: Finger, kinds: [Kind]) {
  proved require not @haul.has_left_car
  proved require @haul.bags_left() > 0 and @haul.groceries.size + kinds.size <= most_groceries
  claim @haul.bags.size == old @haul.bags.size + 1
  claim @haul.groceries.size == old @haul.groceries.size + kinds.size

  crook = @carrier.hand().crook(finger)
  base = crook + vec((crook.x - @carrier.x) * 1.5, net.height - 1.0)
  bag = @add_bag(base: base)
  if not @grip(bag, :finger(finger)) { panic("the finger has room") }
  @glides[bag].is_awaited = false
  for i, offset in goods.in_rows(kinds, net.width - 1.0) {
    @add_grocery(kinds[i], base + offset)
    @haul.move(@haul.groceries.size - 1, :bag(bag))
  }
}

// Code that has a World asks this, and not the carrier or the record. An Outing claims that those
// two always agree.
pub fn World.is_at_car(self) -> Bool { @carrier.is_by_car() and not @haul.has_left_car }

pub fn World.add_grocery(edit self, kind: Kind, position: Vec) {
  proved require not @haul.has_left_car and not @haul.is_sold_out()

  @haul.add_grocery(kind)
  @motion.bodies.push(Body(kind, position))
}

// Returns false if the bag has no handle left, the finger is full or numb, or the rack is out of
// reach.
pub fn World.grip(edit self, bag: Int, grip: Grip, velocity: Vec = vec(0.0, 0.0)) -> Bool {
  if not @haul.grip(bag, grip) { return false }
  @start_glide(bag, velocity)
  true
}

// A press on a finger, to choose it or to pass it a bag.
pub fn World.press_finger(edit self, finger: Finger) -> Snag? {
  claim passing.has_answered(old @haul, @haul, finger, result)

  grips = copy @haul.grips
  snag = passing.press(edit @haul, finger)
  for bag, was in grips {
    if @haul.grips[bag] == was { continue }

    // A bag that was still on its way to its last finger keeps its speed.
    @start_glide(bag, @glides[bag].velocity_of(@haul.bags[bag].whole_handle()))
  }

  snag
}

fn World.start_glide(edit self, bag: Int, velocity: Vec) {
  @glides[bag] = Glide {
    left: @way_to_go(bag, :left),
    right: @way_to_go(bag, :right),
    velocity,
    is_awaited: @haul.grips[bag] is :finger(_),
  }
}

// Whether a bag's handles have reached whatever holds them.
pub fn World.has_arrived(self, bag: Int) -> Bool { @glides[bag].is_over() }

// Whether a bag is on its way to a finger.
pub fn World.is_bag_rising(self) -> Bool { @glides.any(glide => glide.keeps_carrier()) }

fn World.way_to_go(self, bag: Int, side: Side) -> Vec {
  anchor = @anchor(bag, side) else return vec(0.0, 0.0)
  @motion.nets[bag].at(tip_of(side)) - anchor
}

// Where a handle is held. A snapped one slips off whatever held it.
fn World.anchor(self, bag: Int, side: Side) -> Vec? {
  if not @haul.bags[bag].has_handle(side) { return none }
  match @haul.grips[bag] {
    :rack => rack.peg(side)
    :finger(finger) => @carrier.hand().crook(finger) + vec(side.sign * 1.3, 0.0)
    :lifted if @grasp.lifted is some(:bag(held)) => held.tips.position + vec(side.sign * 1.3, 0.0)
    :lifted | :loose => none
  }
}

fn World.pins(self) -> List<Pin> {
  var pins = List<Pin>()
  for bag, glide in @glides {
    for side in Side.all {
      anchor = @anchor(bag, side) else continue
      pins.push(Pin { bag, side, target: anchor + glide.remaining(side) })
    }
  }

  pins
}

// The carrier doesn't leave the car while they `must_wait`, for an order or as waiting.stet says.
pub fn World.tick(edit self, must_wait: Bool = false) {
  claim never uses Haul.pull except [World.wear]
  claim @haul.has_left_car == (old @haul.has_left_car or not @carrier.is_by_car())
  claim if must_wait and old @is_at_car() { @is_at_car() }
  claim @haul.has_reached_door == (old @haul.has_reached_door or @carrier.is_at_door())
  claim @carrier.x >= old @carrier.x
  claim @wore_by(old self, must_wait)
  claim @springs_match_plastic()
  claim @has_placed_all(old @haul)
  claim @has_filled_bags_from_air(old @haul)
  claim @haul.tired_by(old @haul)
  claim @has_dropped_only_lost_bags(old @haul)
  claim if old @grasp.lifted is some(:grocery(held)) { @grasp.lifted == :grocery(held) }

  @advance(must_wait)
  @haul.tire()
  @wear()
  @locate_groceries()
}

// Whether every bag has been worn, just once, by the lengths that its own springs reached in the
// tick after `earlier`.
pub spec fn World.wore_by(self, earlier: World, must_wait: Bool) -> Bool {
  nets = earlier.advanced(must_wait).motion.nets
  @haul.bags.size == earlier.haul.bags.size
    and every bag, was in earlier.haul.bags { @haul.bags[bag].wore_by(was, nets[bag].lengths()) }
}

spec fn World.springs_match_plastic(self) -> Bool {
  every bag, net in @motion.nets { net.matches(@haul.bags[bag]) }
}

// A bag falls when its last handle snaps or its finger's grip reaches 0, and otherwise stays on
// whatever held it.
spec fn World.has_dropped_only_lost_bags(self, earlier: Haul) -> Bool {
  @haul.bags.size == earlier.bags.size and every bag, was in earlier.grips {
    is_kept = @haul.bags[bag].can_hang() and not @haul.has_let_go(was)
    @haul.grips[bag] == if is_kept { was } else { :loose }
  }
}

// Whether every grocery's place has been worked out afresh, from where it is now.
spec fn World.has_placed_all(self, earlier: Haul) -> Bool {
  held = @held_groceries()
  @haul.groceries.size == earlier.groceries.size and every grocery, was in earlier.groceries {
    whereabouts.agrees(@motion, held, grocery, was.place, @haul.groceries[grocery].place)
  }
}

// Whatever has got into a bag since `earlier` came from the air, and that bag hasn't landed.
pub spec fn World.has_filled_bags_from_air(self, earlier: Haul) -> Bool {
  every i, grocery in @haul.groceries {
    if grocery.place is :bag(bag) and grocery.place != earlier.place_of(i) {
      earlier.place_of(i) == :air and not @motion.nets[bag].has_landed
    }
  }
}

// The world in the middle of a tick, when it has moved and hasn't yet been worn. It's for claims.
fn World.advanced(self, must_wait: Bool) -> World {
  var moved = copy self
  moved.advance(must_wait)
  moved
}

fn World.advance(edit self, must_wait: Bool) {
  claim @haul.grips == old @haul.grips and @haul.groceries == old @haul.groceries
  claim @carrier.x >= old @carrier.x
  claim @haul.has_left_car == (old @haul.has_left_car or not @carrier.is_by_car())
  claim @haul.has_reached_door == (old @haul.has_reached_door or @carrier.is_at_door())
  claim if must_wait and old @carrier.is_by_car() { @carrier.is_by_car() }
  claim if old @grasp.lifted is some(:grocery(held)) { @grasp.lifted == :grocery(held) }

  @ticks += 1
  @carrier.tick(@haul.carried_grams(), must_wait)
  if not @carrier.is_by_car() { @haul.leave_car() }
  if @carrier.is_at_door() { @haul.reach_door() }
  @grasp.tick(edit @motion, @haul, @carrier, @ticks)
  if copy @grabbed is some(grabbed) {
    @grabbed = grabbed.steer(edit @motion, @haul, @carrier.speed, @ticks)
  }

  for edit glide in @glides { glide.tick() }
  @motion.tick(@haul, @pins())
}

fn World.held_groceries(self) -> List<Int> {
  claim every grocery: Int {
    result.has(grocery) == (@grasp.held_grocery() == grocery or @grabbed?.held_grocery() == grocery)
  }

  [@grasp.held_grocery(), @grabbed?.held_grocery()].filter_map(held => held)
}

fn World.locate_groceries(edit self) {
  claim @haul.bags == old @haul.bags and @haul.grips == old @haul.grips
  claim @has_placed_all(old @haul)

  for bag, edit net in @motion.nets { net.note_landing(@haul.grips[bag] == :loose) }
  places = whereabouts.places(@haul, @motion, @held_groceries())
  for grocery, place in places {
    invariant every later in grocery..places.size { @haul.can_move(later, places[later]) }

    @haul.move(grocery, place)
  }
}

// The plastic is pulled to the lengths that its springs have reached, and they take on the result.
fn World.wear(edit self) {
  claim @haul.bags.size == old @haul.bags.size
  claim every bag, was in old @haul.bags {
    @haul.bags[bag].wore_by(was, old @motion.nets[bag].lengths())
  }

  claim @springs_match_plastic()
  claim @has_dropped_only_lost_bags(old @haul)

  for bag in 0..@haul.bags.size {
    // The bags that are still to come are as they were.
    invariant every later in bag..@haul.bags.size {
      @haul.bags[later] == (old @haul.bags)[later]
        and identical(@motion.nets[later], (old @motion.nets)[later])
    }

    @haul.pull(bag, @motion.nets[bag].lengths())
    @motion.nets[bag].match_bag(@haul.bags[bag])
  }
}

pub fn World.point_at(edit self, place: Vec) { @grasp.point_at(place) }

// Picks up whatever is under the pointer, and returns false if there's nothing.
pub fn World.pick_up(edit self) -> Bool {
  proved require @grasp.is_free()

  picked = @grasp.pick_up(@haul, @motion, @carrier) else return false
  if picked is :grocery(grocery) and @grabbed?.grocery == grocery { @grabbed = none }
  if picked is :bag(held) { _ = @grip(held.bag, :lifted) }
  true
}

// Puts a new grocery in the player's grasp.
pub fn World.pick_up_new(edit self, kind: Kind) {
  proved require @grasp.is_free() and @is_at_car() and not @haul.is_sold_out()

  @add_grocery(kind, @grasp.place(@carrier) - vec(0.0, kind.height / 2.0))
  @grasp.hold(@haul.groceries.size - 1)
}

pub fn World.put_down(edit self) {
  if copy @grasp.lifted is some(:bag(held)) {
    _ = @grip(held.bag, @grasp.landing(@haul, @carrier) else :loose, velocity: held.tips.velocity)
  }

  @grasp.let_go(@haul, @motion, @carrier, @ticks)
}

// Starts a grocery on its way to a bag's mouth.
pub fn World.fetch(edit self, grocery: Int, bag: Int) {
  proved require grocery < @haul.groceries.size and @grasp.held_grocery() != grocery

  @grabbed = flight.fetch(grocery, bag, @motion.bodies[grocery].position, @ticks)
}
