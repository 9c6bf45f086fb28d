// What a press of G does to a whole trip.
import ./receipt { Receipt }
import ./geometry { vec }
import ./haul { Finger, Place, Tally }
import ./world { carrying, empty_handed, stand, swing_held }

// Returns the reports.
pub fn play_ticks(edit outing: Outing, ticks: Int) -> List<Report> {
  var reports = List<Report>()
  for _ in 0..ticks {
    if outing.tick() is some(report) { reports.push(report) }
  }

  reports
}

pub fn play(edit outing: Outing, seconds: F64) -> List<Report> {
  play_ticks(edit outing, (seconds * 120.0).to_int_clamped())
}

// The pointer lets go of its grocery, just as that has this position and velocity.
pub fn fling(edit outing: Outing, position: Vec, velocity: Vec) {
  swing_held(edit outing.world, position, velocity)
  outing.put_down()
}

pub fn outing_in(world: World) -> Outing { Outing { world, packer: Packer() } }

// Groceries stand this far uphill of the hand.
pub fn among(world: World, litter: [(Kind, F64)]) -> Outing {
  var strewn = copy world
  for (kind, offset) in litter { stand(edit strewn, kind, world.carrier.x + offset) }
  var outing = outing_in(strewn)
  expect play(edit outing, 0.5) == []
  outing
}

// The hand has these bags, and the open one has a can that has landed.
pub fn with_last_can(bags: [(Finger, List<Kind>)]) -> Outing {
  var outing = among(carrying(bags), [])
  outing.order(:pack(:can))
  expect play(edit outing, 1.0) == []
  outing
}

// Returns the reports, in the tick in which the car is left.
pub fn leave(edit outing: Outing) -> List<Report> {
  var reports = List<Report>()
  for _ in 0..20 * 120 {
    reports += play_ticks(edit outing, 1)
    if not outing.world.is_at_car() { return reports }
  }

  panic("the hand never left the car")
}

// Plays on to the door, with nothing more to report.
pub fn finish(edit outing: Outing) -> Receipt {
  while not outing.world.carrier.is_at_door() { expect outing.tick() is none }
  Receipt(outing.world.haul, outing.world.carrier.seconds_out)
}

pub fn order_all(edit outing: Outing, orders: [Order]) {
  for order in orders { outing.order(order) }
}

pub fn has_orders(outing: Outing) -> Bool { not outing.packer.orders.is_empty() }

// Unlike a press of Walk or Run, this doesn't stop a hand that's at this pace already.
pub fn set_pace(edit outing: Outing, pace: Pace) {
  if outing.world.carrier.pace != pace { outing.toggle_pace(pace) }
}

pub fn move_pointer(edit outing: Outing, spot: Vec) { world.move_pointer(edit outing.world, spot) }

fn places(outing: Outing) -> List<Place> { outing.world.haul.groceries.map(it => it.place) }

test "at the car, G takes the nearest grocery each time, and none that's over a meter away" {
  var outing = among(empty_handed(), [(:box, 120.0), (:milk, 60.0), (:can, 20.0)])
  for grams in [1000, 3100] {
    expect outing.grab() is none and play(edit outing, 3.0) == []
    expect outing.world.haul.grams_in(0) == grams
  }

  expect outing.grab() is none and play(edit outing, 3.0) == [:nothing_in_reach]
  expect outing.world.haul.tally() == Tally { bagged: 2, in_air: 0, on_ground: 1 }
}

test "reach is measured from where the hand rests, and not from where it's swung to" {
  var outing = among(empty_handed(), [(:box, 95.0), (:can, -20.0)])
  outing.aim_hand(vec(95.0, 0.0))
  expect play(edit outing, 1.0) == [] and outing.grab() is none and play(edit outing, 2.0) == []
  expect places(outing) == [:ground, :bag(0)]
}

test "G waits its turn, and chooses its grocery when that comes" {
  var world = empty_handed()
  world.add_hanging_bag(:ring, [:milk])
  var outing = among(world, [(:box, 90.0)])
  order_all(edit outing, [:pack(:can), :hook(:index)])
  expect outing.grab() is none
  outing.drop_bag(1)
  expect play(edit outing, 5.0) == []
  expect places(outing) == [:bag(2), :ground, :bag(0)] and outing.world.haul.grips[2] == :rack
}

test "G stops a hand that's setting off, until its grocery is in the open bag" {
  var outing = among(empty_handed(), [(:can, 60.0)])
  outing.toggle_pace(:run)
  expect play(edit outing, each(0.0, 0.3, 0.6)) == [] and outing.grab() is none
  var reports = List<Report>()
  for _ in 0..5 * 120 {
    reports += play_ticks(edit outing, 1)
    expect outing.world.is_at_car() or places(outing) == [:bag(0)]
  }

  expect not outing.world.is_at_car() and reports == [:took_last_bag(:middle)]
}

test "G works when all 64 groceries are out" {
  litter = List.filled_by(64, i => (Kind.can, 20.0 + 10.0 * F64(i)))
  var outing = among(empty_handed(), litter)
  expect outing.grab() is none and play(edit outing, 2.0) == []
  expect outing.world.haul.tally() == Tally { bagged: 1, in_air: 0, on_ground: 63 }
}

// An orange hangs from the ring finger, and so many bags are left, counting the open one.
fn with_bags_left(count: Int) -> World {
  var world = World(1)
  world.add_hanging_bag(:ring, [:orange])
  for _ in 0..13 - count {
    expect world.grip(world.add_bag(base: vec(-200.0, 0.0)), :loose)
  }

  world
}

test "once the bags have run out, G isn't an order, and takes one grocery at a time" {
  var outing = among(with_bags_left(0), [(:can, 30.0), (:box, 60.0)])
  outing.toggle_pace(:walk)
  expect outing.grab() is none and play(edit outing, 0.3) == []
  expect not outing.world.carrier.is_waiting() and outing.world.is_at_car()
  on_its_way = copy outing.world.grabbed
  expect outing.grab() is none and outing.world.grabbed == on_its_way
  expect play(edit outing, 3.0) == [] and places(outing) == [:bag(0), :bag(0), :ground]
}

test "a G that's waiting when the bags run out keeps its turn, and goes to a bag on the hand" {
  var outing = among(with_bags_left(1), [(:can, 30.0)])
  order_all(edit outing, [:pack(:milk), :hook(:index), :pack(:box)])
  expect outing.grab() is none and play(edit outing, 5.0) == [:out_of_bags]
  expect outing.world.haul.carried_grams() == 3400
}

// The hand has stopped a little way past the car, with cans 60 and 80 cm from where it started.
fn past_the_car(world: World) -> Outing {
  var outing = among(world, [(:can, 60.0), (:can, 80.0)])
  for _ in 0..2 {
    outing.toggle_pace(:walk)
    expect play(edit outing, 0.8) == []
  }

  expect not outing.world.is_at_car()
  outing
}

test "past the car, the bag on the rack is no use to G, and nothing moves" {
  var outing = past_the_car(empty_handed())
  before = outing.world.motion.bodies.map(body => body.position)
  expect outing.grab() == :no_sound_bag and play(edit outing, 2.0) == []
  expect outing.world.motion.bodies.map(body => body.position) == before
}

test "G leaves the pointer what it's holding, even if that was only just picked up" {
  var world = empty_handed()
  world.add_hanging_bag(:ring, [])
  var outing = past_the_car(world)
  move_pointer(edit outing, outing.world.motion.bodies[0].position)
  expect outing.pick_up() and outing.grab() is none and play(edit outing, 2.0) == []
  expect outing.world.grasp.lifted == :grocery(0) and places(outing) == [:air, :bag(1)]
  expect outing.grab() == :nothing_in_reach
}
