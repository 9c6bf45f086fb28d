// Works the rack by the car. It drops groceries into the open bag, hangs that on a finger, and
// opens another. Orders wait their turn, so the player can press buttons as fast as they like. It
// also grabs what fell, which is only an order while there's an open bag to come, and hooks the
// last bag unasked when the hand is told to go. waiting.stet says what each of these waits for.
import ./flight { Flight }
import ./geometry { Vec, vec }
import ./goods { Kind }
import ./grab
import ./haul { Finger }
import ./last_bag
import ./net
import ./rack
import ./waiting { Waits }
import ./world { World }

// A grocery is let go within this many centimeters of the open bag's middle, edge and all. That's a
// little under half the bag's width, so that it doesn't land on the rim.
const drop_half_width = 13.2

// A hanging bag is clear of the rack once its handle is this far to one side. That's about a bag's
// width, so a new one won't open on top of it.
const rack_clearance = 26.0

pub type Order = pack(Kind) | hook(Finger) | grab

// What the player is told of the work.
pub type Report =
  | out_of_bags
  | sold_out
  | bag_is_empty
  | finger_is_full(Finger)
  | nothing_in_reach
  | no_sound_bag
  | took_last_bag(Finger)
  | left_last_bag

pub type Packer { pub readonly orders: Deque<Order> = Deque(), pub waits: Waits = Waits() }

pub fn Packer.new() -> Packer { Packer {} }

// The hand is never away from the car while an order is waiting.
pub spec fn Packer.is_in_reach(self, world: World) -> Bool {
  @orders.is_empty() or world.is_at_car()
}

// An order is only taken at the car.
pub fn Packer.order(edit self, world: World, order: Order) {
  claim if old @is_in_reach(world) { @is_in_reach(world) }
  claim @orders.size == old @orders.size + (if world.is_at_car() { 1 } else { 0 })

  if world.is_at_car() { @orders.push_back(order) }
}

// A press of G.
pub fn Packer.grab(edit self, edit world: World) -> Report? {
  spec was = old world
  spec has_open_bag =
    was.haul.bags.size < 14 or was.haul.grips.has(:rack) or was.haul.grips.has(:lifted)
  spec is_order = was.is_at_car() and has_open_bag
  claim @orders.items() == (old @orders).items() + (if is_order { [Order.grab] } else { [] })
  claim if is_order or was.grabbed is not none {
    result is none and identical(world, was)
  } else {
    has_fetched(was, world, result)
  }

  if world.is_at_car() and not world.haul.is_out_of_bags() {
    @order(world, :grab)
    return none
  }

  if world.grabbed is none { fetch(edit world) } else { none }
}

// Works for a tick and then runs the world for it, so that the carrier always knows whether to
// wait.
pub fn Packer.tick(edit self, edit world: World) -> Report? {
  proved require @is_in_reach(world)
  claim @is_in_reach(world)

  // It keeps the rules of a World, which an Outing passes on.
  claim world.haul.follows(old world.haul) and world.carrier.x >= old world.carrier.x
  claim if old world.haul.has_left_car { world.haul.has_left_rack_alone(old world.haul) }
  claim world.haul.has_left_car == (old world.haul.has_left_car or not world.carrier.is_by_car())
  claim world.has_filled_bags_from_air(old world.haul)
  claim world.haul.has_kept_bags_on_fingers(old world.haul)
  claim world.haul.tired_by(old world.haul)
  claim world.haul.has_reached_door
    == (old world.haul.has_reached_door or world.carrier.is_at_door())

  // Orders are taken in turn, and none is thrown away unless the bags have run out.
  spec queued = (old @orders).items()
  claim result == :out_of_bags
    or @orders.items() == queued
    or (not queued.is_empty() and @orders.items() == queued[1..])

  // It never makes the pointer let go of a grocery.
  claim if old world.grasp.lifted is some(:grocery(held)) { world.grasp.lifted == :grocery(held) }

  // It doesn't run out early.
  claim if result == :sold_out { world.haul.groceries.size == 64 }
  claim if result == :out_of_bags { world.haul.bags.size == 14 }

  // The last bag is only hooked when it's due, and the hand is then still at the car.
  spec was = old world
  claim if taker_in(result) is some(finger) {
    is_last_bag_due(old self, was, finger) and world.is_at_car()
  }

  // Nor is it hooked, or the car left, while the pointer holds a grocery.
  claim if was.is_at_car() and was.grasp.lifted is some(:grocery(_)) {
    taker_in(result) is none and world.is_at_car()
  }

  // The hand waits for whatever the pointer is packing, and for a bag on its way to a finger.
  claim if was.is_at_car() and (was.grasp.has_grocery_or_open_bag() or was.is_bag_rising()) {
    world.is_at_car()
  }

  // With no order, no other bag moves, unless its last handle snaps or its finger gives out.
  claim if queued.is_empty() {
    every bag in 0..was.haul.bags.size {
      grip = last_bag.grip_after(was.haul, taker_in(result), bag)
      is_kept = world.haul.bags[bag].can_hang() and not world.haul.has_let_go(grip)
      world.haul.grips[bag] == if is_kept { grip } else { :loose }
    }
  }

  // Nobody walks off without the bag that they've packed, unless every finger is full.
  claim if was.is_at_car() and not world.is_at_car() and last_bag.is_waiting(was.haul) {
    last_bag.is_hand_full(was.haul)
  }

  @waits.watch(world)
  report = @work(edit world)
  has_last_bag = world.is_at_car() and last_bag.find(world.haul) is not none
  world.tick(must_wait: not @orders.is_empty() or @waits.delays_hand(world))
  if report is none and has_last_bag and not world.is_at_car() { return :left_last_bag }
  report
}

spec fn taker_in(report: Report?) -> Finger? {
  if report is some(:took_last_bag(finger)) { finger } else { none }
}

// The last bag comes after the orders, for a hand that's been told to go, and to the right finger.
spec fn is_last_bag_due(packer: Packer, world: World, finger: Finger) -> Bool {
  packer.orders.is_empty()
    and world.carrier.pace != :stand
    and last_bag.is_waiting(world.haul)
    and last_bag.is_taker(world.haul, finger)
}

// All that's done at the rack in one tick.
fn Packer.work(edit self, edit world: World) -> Report? {
  proved require @is_in_reach(world)
  claim identical(world.grasp, old world.grasp)
  claim world.haul.staminas == old world.haul.staminas
  claim world.haul.has_reached_door == old world.haul.has_reached_door

  // A load only changes here as a bag is hooked, and the carrier then waits for that bag.
  claim (world.is_at_car() and world.is_bag_rising()) or world.haul.has_same_loads(old world.haul)

  // Nothing here ends the wait for a bag that was on its way already.
  claim if old world.is_bag_rising() { world.is_bag_rising() }

  // A bag that's hooked unasked keeps its groceries and its wear.
  claim if taker_in(result) is not none {
    world.haul.groceries == old world.haul.groceries and world.haul.bags == old world.haul.bags
  }

  // A tick's claims on the last bag rest on these.
  spec was = old world
  claim world.is_at_car() == was.is_at_car()
  claim every bag, grip in was.haul.grips { grip == :rack or world.haul.grips[bag] == grip }
  claim if taker_in(result) is some(finger) {
    is_last_bag_due(old self, was, finger) and world.is_at_car() and world.is_bag_rising()
  }

  claim if (old @orders).is_empty() {
    every bag in 0..was.haul.bags.size {
      world.haul.grips[bag] == last_bag.grip_after(was.haul, taker_in(result), bag)
    }
  }

  claim if last_bag.is_waiting(was.haul) and not world.is_bag_rising() {
    last_bag.is_waiting(world.haul) and world.haul.grips == was.haul.grips
  }

  restock(edit world)
  if @orders.is_empty() { @hook_last_bag(edit world) } else { @take_next_order(edit world) }
}

// Carries out the next order, unless it has to wait. One that can never be carried out is dropped,
// and this says why.
fn Packer.take_next_order(edit self, edit world: World) -> Report? {
  proved require world.is_at_car()
  claim world.is_bag_rising() or world.haul.has_same_loads(old world.haul)

  order = copy try @orders.first()
  must_wait = if order is :hook(_) {
    @waits.delays_finger(world)
  } else {
    @waits.delays_drop(world)
  }

  if must_wait { return none }
  @orders.pop_front()
  match (order, world.haul.find_bag(:rack)) {
    (:grab, _) => @grab_in_turn(edit world)
    (:pack(kind), some(bag)) => @drop(edit world, bag, kind)
    (:hook(finger), some(bag)) => hook(edit world, bag, finger)
    (_, none) => {
      // A grab can still go to a bag on the hand.
      @orders.retain(later => later == :grab)
      :out_of_bags
    }
  }
}

fn hook(edit world: World, bag: Int, finger: Finger) -> Report? {
  if world.haul.grams_in(bag) == 0 { return :bag_is_empty }
  if world.grip(bag, :finger(finger)) { none } else { :finger_is_full(finger) }
}

// This is no order. It's decided afresh in each tick, so it comes after whatever is ordered in the
// meantime, and Stop has nothing to take back.
fn Packer.hook_last_bag(self, edit world: World) -> Report? {
  claim if result is none {
    identical(world, old world)
  } else {
    world.is_at_car() and world.is_bag_rising()
  }

  if world.carrier.pace == :stand or not world.is_at_car() { return none }
  if @waits.delays_last_bag(world) { return none }
  bag = try last_bag.find(world.haul)
  finger = try last_bag.taker(world.haul)
  if not world.grip(bag, :finger(finger)) { panic("the finger can take a bag") }
  :took_last_bag(finger)
}

fn Packer.drop(edit self, edit world: World, bag: Int, kind: Kind) -> Report? {
  proved require world.is_at_car()

  if world.haul.is_sold_out() { return :sold_out }
  world.add_grocery(kind, drop_point(world, bag, kind))
  @waits.note_drop(world.ticks)
  none
}

// The grocery isn't dropped until it has been brought to the bag.
fn Packer.grab_in_turn(edit self, edit world: World) -> Report? {
  refusal = fetch(edit world)
  if refusal is none { @waits.note_drop(world.ticks + flight.ticks_until_let_fall) }
  refusal
}

// Starts the nearest fallen grocery on its way to the open bag, or else to one on the hand.
fn fetch(edit world: World) -> Report? {
  claim has_fetched(old world, world, result)

  grocery = grab.nearest_now(world) else return :nothing_in_reach
  open_bag = if world.is_at_car() { world.haul.find_bag(:rack) } else { none }
  bag = open_bag else (grab.lightest_bag(world.haul) else return :no_sound_bag)
  world.fetch(grocery, bag)
  none
}

// Whether G has started the right grocery toward the right bag, or else has said why not and
// changed nothing.
spec fn has_fetched(was: World, now: World, refusal: Report?) -> Bool {
  (haul, x, held) = (was.haul, was.carrier.x, was.grasp.held_grocery())
  has_open_bag = was.is_at_car() and haul.grips.has(:rack)
  match refusal {
    none => now.grabbed is some(Flight { grocery, bag, leg: :fetch(_), .. })
      and grab.is_nearest(haul, was.motion, x, held, grocery)
      and if has_open_bag { haul.grips.get(bag) == :rack } else { grab.is_lightest(haul, bag) }
    some(:nothing_in_reach) =>
      identical(now, was) and grab.is_nearest(haul, was.motion, x, held, none)
    some(:no_sound_bag) => identical(now, was)
      and not grab.is_nearest(haul, was.motion, x, held, none)
      and not has_open_bag
      and grab.is_lightest(haul, none)
    else => false
  }
}

// A grocery is let go just above the mouth, over whichever part of the bag is emptiest.
fn drop_point(world: World, bag: Int, kind: Kind) -> Vec {
  room = drop_half_width - kind.width / 2.0
  columns = [-room, room, 0.0].map(across => {
    x = rack.base.x + across
    vec(x, heap_top(world, bag, x, kind.width))
  })

  lowest = columns.max_by(column => column.y) else panic("there are three columns")
  vec(lowest.x, min(lowest.y - kind.height / 2.0 - 1.0, rack.base.y - net.height))
}

fn heap_top(world: World, bag: Int, x: F64, width: F64) -> F64 {
  var top = rack.base.y
  for i, body in world.motion.bodies {
    is_under = (body.position.x - x).abs() < (width + body.kind.width) / 2.0 - 0.5
    if is_under and world.haul.groceries[i].place == :bag(bag) {
      top = min(top, body.position.y - body.radius)
    }
  }

  top
}

// A new bag opens once the last one has been taken clear of the rack.
fn restock(edit world: World) {
  claim world.haul.has_same_loads(old world.haul)

  if world.haul.bags_left() <= 0 { return }
  for bag, grip in world.haul.grips {
    tip = net.tip_of(world.haul.bags[bag].whole_handle())
    is_near = (world.motion.nets[bag].at(tip).x - rack.base.x).abs() < rack_clearance
    if grip is :rack | :lifted or (grip != :loose and is_near) { return }
  }

  _ = world.add_bag()
}
