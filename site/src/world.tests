import ./bag { only, skin_end, skin_start }
import ./carrier { Pace }
import ./path
import ./physics { ticks_per_second }
import ./plastic
import ./silhouette

pub fn run(edit world: World, seconds: F64) {
  for _ in 0..(seconds * F64(ticks_per_second)).to_int_clamped() { world.tick() }
}

// Drops groceries into a new bag one by one, and returns the bag's number.
pub fn pack(edit world: World, kinds: [Kind]) -> Int {
  bag = world.add_bag()
  for i, kind in kinds {
    world.add_grocery(
      kind,
      vec(if kind == :melon { 0.0 } else { F64((i + 1) % 3 - 1) * -7.0 }, -45.0),
    )
    run(edit world, 0.4)
  }

  bag
}

pub fn hanging(kinds: [Kind], seed: Int = 1) -> World {
  var world = World(seed)
  expect world.grip(pack(edit world, kinds), :finger(:middle))
  run(edit world, 2.0)
  world
}

// The bags are hung ready-made. There's no bag on the rack unless one is asked for.
pub fn carrying(bags: [(Finger, List<Kind>)], has_open_bag: Bool = false) -> World {
  var world = World(1)
  for (finger, kinds) in bags { world.add_hanging_bag(finger, kinds) }
  if has_open_bag { _ = world.add_bag() }
  world
}

pub fn empty_handed() -> World { carrying([], has_open_bag: true) }

// Stands a grocery on the path at `x`.
pub fn stand(edit world: World, kind: Kind, x: F64) {
  world.add_grocery(kind, vec(x, path.ground_y(x) - kind.height / 2.0 - 0.6))
}

// Returns in the tick in which the car is left.
pub fn set_off(edit world: World, pace: Pace = :walk) {
  world.carrier.pace = pace
  while world.is_at_car() { world.tick() }
}

// The pointer is measured from the camera, and this takes a spot in the world.
pub fn move_pointer(edit world: World, spot: Vec) { world.point_at(spot - world.carrier.outlook()) }

// Shakes the hand up and down by `height`, three times a second.
pub fn shake(edit world: World, height: F64, seconds: F64) {
  for i in 0..(seconds * 6.0).to_int_clamped() {
    world.carrier.aim_at(vec(0.0, if i % 2 == 0 { -height } else { 0.0 }))
    run(edit world, 1.0 / 6.0)
  }
}

// Gives the grocery that the pointer holds this position and velocity.
pub fn swing_held(edit world: World, position: Vec, velocity: Vec) {
  some(:grocery(held)) = copy world.grasp.lifted else panic("a grocery is held")
  world.motion.bodies[held].position = position
  world.motion.bodies[held].velocity = velocity
}

pub fn tear(edit world: World, bag: Int, strand: Int) {
  world.haul.pull(bag, only(strand, 9_000_000))
}

// Tears the strand in the middle of a handle.
pub fn snap(edit world: World, bag: Int, side: Side) {
  tear(edit world, bag, Int(side.first_strand) + 2)
}

pub fn skin_of(world: World, bag: Int) -> List<Vec> {
  world.motion.nets[bag].knots[skin_start..=skin_end].map(knot => knot.position)
}

// Whether a grocery's middle is in the shape that's painted for a bag.
pub fn is_within_plastic(world: World, bag: Int, grocery: Int) -> Bool {
  geometry.is_inside(world.motion.bodies[grocery].position, silhouette.back(world.motion.nets[bag]))
}

test "a light bag springs back from a gentle jiggle" {
  var world = hanging([:can, :orange, :orange])
  shake(edit world, 4.0, 5.0)
  expect world.haul.bags[0] == bag.Bag() and world.haul.carried_grams() == 1600
}

fn bag_bottom(world: World) -> F64 {
  world.motion.nets[0].knots.map(knot => knot.position.y).max() else panic("a net has knots")
}

test "a hard shake leaves a bag hanging lower, by thinner handles" {
  var world = hanging([:milk, :can])
  before = bag_bottom(world)
  shake(edit world, 20.0, 1.0)
  run(edit world, 4.0)
  expect bag_bottom(world) > before + 1.0
  for side in Side.all {
    expect world.haul.bags[0].handle_percent(side) is some(30..=95)
  }
}

test "an overloaded bag lets go one handle at a time, and falls" {
  var world = hanging([:melon, :milk])
  while world.haul.bags[0].snapped_handles() == 0 and world.ticks < 5000 {
    shake(edit world, 5.0, 0.34)
  }

  expect world.haul.bags[0].snapped_handles() == 1 and world.haul.grips[0] == :finger(:middle)
  shake(edit world, 25.0, 15.0)
  expect world.haul.carried_grams() == 0
}

test "a grocery is in the air until it lands in a bag or on the ground" {
  var world = World(1)
  bag = world.add_bag()
  for x in [0.0, 60.0] { world.add_grocery(:can, vec(x, -90.0)) }
  run(edit world, 0.2)
  expect world.haul.count_at(:air) == 2
  run(edit world, 2.0)
  expect world.haul.groceries.map(grocery => grocery.place) == [:bag(bag), :ground]
}

test "a stack of boxes is on the ground, all the way up" {
  var world = World(1)
  for y in [-9.4, -27.5, -45.6] { world.add_grocery(:box, vec(0.0, y)) }
  run(edit world, 3.0)
  expect world.haul.count_at(:ground) == 3 and world.motion.bodies[2].position.y < -40.0
}

test "a box's corner pokes a hole where the same weight of oranges doesn't" {
  var pointy = hanging([:box, :box]), round = hanging(List.filled(8, Kind.orange))
  shake(edit pointy, 15.0, 6.0)
  shake(edit round, 15.0, 6.0)
  expect pointy.haul.bags[0].holes() > 0 and pointy.haul.bags[0].snapped_handles() == 0
  expect round.haul.bags[0].holes() == 0
}

test "a handle draws out to twice its length before it lets go" {
  var world = hanging([:can, :can, :can, :can, :can])
  while world.haul.bags[0].snapped_handles() == 0 and world.ticks < 5000 {
    shake(edit world, 8.0, 0.34)
  }

  bag = world.haul.bags[0]
  side = Side.all.first_where(side => not bag.has_handle(side)) else panic("no handle snapped")
  expect bag.handle(side).sum(strand => Int(strand.rest)) > 2 * 5 * plastic.whole
}

test "an orange rolls past a bag of cans, and away down the path" {
  var world = World(1)
  _ = pack(edit world, [:can, :can, :can])
  world.add_grocery(:orange, vec(40.0, -10.0))
  run(edit world, 5.0)
  expect world.motion.bodies[3].position.x < -50.0 and world.haul.groceries[3].place == :ground
}

// Twelve bags are on the rack's spot, and the last two are on fingers with too much in them.
test "the last bags on the roll stretch and snap as the first would" {
  var world = World(1)
  for _ in 0..12 { _ = world.add_bag() }
  for finger in [Finger.index, :little] { world.add_hanging_bag(finger, [:melon, :milk, :milk]) }
  shake(edit world, 25.0, 4.0)
  for bag in world.haul.bags[12..] {
    expect bag.strands.any(strand => strand.rest > plastic.whole) and not bag.can_hang()
  }

  expect world.haul.bags[..12].all(unused => unused == bag.Bag())
}

test "a snapped handle slips off its finger, and the other stays on" {
  side = each(Side.all)
  var world = hanging([:can])
  snap(edit world, 0, side)
  run(edit world, 2.0)
  for handle in Side.all {
    gap = (world.motion.nets[0].at(tip_of(handle)) - world.carrier.hand().crook(:middle)).length()
    expect if handle == side { gap > 50.0 } else { gap < 2.0 }
  }
}
