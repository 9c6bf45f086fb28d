import ./carrier { Pace }
import ./goods { Kind }
import ./outing { among }
import ./world { World, hanging, move_pointer, pack, run, snap }

fn drag(edit world: World, from: Vec, to: Vec, seconds: F64) {
  move_pointer(edit world, from)
  expect world.pick_up()
  move_pointer(edit world, to)
  run(edit world, seconds)
  world.put_down()
  run(edit world, 2.5)
}

test "a bag of 4 kg is hardly worn by being dragged to the hand, however soon it's let go" {
  var world = World(1)
  bag = pack(edit world, [:can, :can, :can, :can])
  drag(edit world, vec(0.0, -42.0), world.carrier.hand().crook(:index), each(0.0, 0.3, 0.6, 2.0))
  expect world.haul.grams_on(:index) == 4000
  for side in bag.Side.all {
    expect world.haul.bags[bag].handle_percent(side) is some(85..=100)
  }
}

test "a dropped bag can be picked up again by its plastic" {
  var world = hanging([:can, :can])
  expect world.grip(0, :loose)
  run(edit world, 3.0)
  drag(edit world, world.motion.nets[0].at(0), world.carrier.hand().crook(:ring), 1.0)
  expect world.haul.grips[0] == :finger(:ring)
}

test "a bag with one handle is lifted by that one, and not by the scrap of the other" {
  (snapped, whole_tip) = each((bag.Side.left, outline_end), (bag.Side.right, 0))
  var world = hanging([:can])
  snap(edit world, 0, snapped)
  run(edit world, 2.0)
  expect world.grip(0, :loose)
  tip = world.motion.nets[0].at(whole_tip)
  expect pick(world.haul, world.motion, tip) is some(:bag(held))
    and held.bag == 0
    and held.tips.position.y == tip.y
}

test "a grocery that's let go in front of a hanging bag goes in by its mouth" {
  var world = hanging([:can])
  world.add_grocery(:orange, vec(120.0, -40.0))
  drag(edit world, vec(120.0, -40.0), lining.middle(world.motion.nets[0]), 0.5)
  expect world.haul.grams_on(:middle) == 1300
}

test "a rolling orange can be caught, even as it passes in front of a box" {
  var world = World(1)
  world.add_grocery(:box, vec(60.0, -12.0))
  world.add_grocery(:orange, vec(100.0, -9.0))
  while world.motion.bodies[1].position.x > 60.0 and world.ticks < 600 { world.tick() }
  expect world.motion.bodies[1].velocity.x < -20.0
  move_pointer(edit world, world.motion.bodies[1].position - vec(0.0, 2.0))
  expect world.pick_up() and world.grasp.lifted == :grocery(1)
}

test "a press on a hanging bag picks nothing up" {
  world = hanging([:melon])
  expect pick(world.haul, world.motion, world.motion.bodies[0].position) is none
}

test "a bag whose handles snap while it's being dragged is no longer held" {
  var world = World(1)
  bag = pack(edit world, [:melon, :milk, :milk])
  move_pointer(edit world, vec(0.0, -42.0))
  expect world.pick_up()
  for i in 0..40 {
    world.point_at(vec(-44.0, if i % 2 == 0 { -200.0 } else { -150.0 }))
    run(edit world, 0.5)
  }

  expect not world.haul.bags[bag].can_hang()
    and world.grasp.lifted is none
    and world.grasp.landing(world.haul, world.carrier) is none
}

// The hand has stopped just past the car, with a can left in the rack's bag and one on the ground.
fn just_left() -> World {
  var world = World(1)
  _ = pack(edit world, [:can])
  world.add_grocery(:can, vec(60.0, -9.0))
  world.carrier.pace = :walk
  run(edit world, 1.0)
  world.carrier.pace = :stand
  run(edit world, 1.0)
  expect not world.is_at_car()
  world
}

test "the bag on the rack can't be taken once the car has been left" {
  var world = just_left()
  move_pointer(edit world, vec(0.0, -42.0))
  expect not world.pick_up() and world.haul.grips == [:rack]
}

test "nor does it take a grocery, whether that's let go over it or in front of it" {
  var world = just_left()
  drag(edit world, vec(60.0, -9.0), vec(each(-7.0, 7.0), each(-50.0, -20.0)), 1.0)
  expect world.haul.groceries.map(grocery => grocery.place) == [:bag(0), :ground]
}

test "no grocery can be taken from the dock once the car has been left" {
  var outing = among(just_left(), [])
  expect not outing.pick_up_new(:can)
  expect outing.world.haul.groceries.size == 2 and outing.world.grasp.lifted is none
}

// The last grocery is picked up as soon as the car has been left, or at once if the hand stands.
fn set_off_and_pick_up(edit world: World, pace: Pace) {
  world.carrier.pace = pace
  while pace != :stand and world.is_at_car() { world.tick() }
  grocery = world.motion.bodies.size - 1
  move_pointer(edit world, world.motion.bodies[grocery].position)
  expect world.pick_up() and world.grasp.lifted == :grocery(grocery)
}

// A grocery is picked off the path, held for so many ticks of the way, and let go in front of the
// hand's one bag.
fn rescuing(kind: Kind, pace: Pace, ticks: Int) -> World {
  var world = hanging([:can])
  world.add_grocery(kind, vec(120.0, -20.0))
  set_off_and_pick_up(edit world, pace)
  for _ in 0..ticks {
    world.tick()
    move_pointer(edit world, lining.middle(world.motion.nets[0]))
  }

  world.put_down()
  world
}

test "a box that's dragged into a bag at a run goes in" {
  var world = rescuing(:box, :run, each(76, 126, 176, 226))
  run(edit world, 0.8)
  expect world.haul.grams_on(:middle) == 2200
}

test "an orange gets in though the mouth whips forward just as it's let fall" {
  var world = rescuing(:orange, :run, 399)
  run(edit world, 0.8)
  expect world.haul.grams_on(:middle) == 1300
}

type Delay = Int where 60 <= it <= 600

// A bag flaps at a run, so a grocery that has got in can still bounce out.
test "at any pace, a grocery that's let go in front of a bag gets into it" (
  kind: Kind,
  pace: Pace,
  ticks: Delay,
) {
  set_time_limit(240s)
  var world = rescuing(kind, pace, ticks)
  deadline = world.ticks + 120
  while world.haul.groceries[1].place == :air and world.ticks < deadline { world.tick() }
  expect world.haul.groceries[1].place == :bag(0)
}

test "at any pace, a grocery that's held on the path stays under the pointer, and stops nobody" {
  var world = World(1)
  world.add_grocery(each(Kind.all), vec(120.0, -20.0))
  pace = each(Pace.all)
  set_off_and_pick_up(edit world, pace)
  world.point_at(vec(30.0, -60.0))
  run(edit world, 4.0)
  expect world.carrier.speed == pace.speed
  expect (world.motion.bodies[0].position - world.carrier.outlook()).x.is_near(30.0, 1.5)
}
