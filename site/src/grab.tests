import ./bag { Side, skin_start }
import ./body { Body }
import ./carrier { Pace }
import ./geometry { vec }
import ./goods { Kind }
import ./world { World, carrying, empty_handed, hanging, move_pointer, run, stand, tear }

// Which is taken, of cans that lie this far up the path from the hand.
fn nearest_of(offsets: [F64], held: Int? = none) -> Int? {
  var haul = Haul(), motion = Motion {}
  for i, offset in offsets {
    haul.add_grocery(:can)
    haul.move(i, :ground)
    motion.bodies.push(Body(:can, vec(500.0 + offset, -30.0)))
  }

  nearest(haul, motion, 500.0, held)
}

expect nearest_of([]) is none and nearest_of([100.5, -100.5]) is none
expect nearest_of([100.0]) == 0 and nearest_of([101.0, -100.0]) == 1
expect nearest_of([60.0, -20.0, 21.0]) == 1 and nearest_of([-60.0, 30.0, -30.0]) == 1
expect nearest_of([10.0, 20.0], held: 0) == 1 and nearest_of([10.0], held: 0) is none

test "a grocery isn't taken from a bag until that has fallen and landed" {
  var world = hanging([:can, :can, :can, :can])
  expect not has_fallen(world.haul, world.motion, 0)
  expect world.grip(0, :loose)
  run(edit world, 0.1)
  expect not has_fallen(world.haul, world.motion, 0)
  run(edit world, 3.0)
  expect world.haul.groceries[0].place == :bag(0) and has_fallen(world.haul, world.motion, 0)
  expect world.grip(0, :lifted) and not has_fallen(world.haul, world.motion, 0)
}

expect lightest_bag(empty_handed().haul) is none

expect lightest_bag(
  carrying([(:index, [:box]), (:little, [:can]), (:ring, [:milk])], has_open_bag: true).haul
) == 1

expect lightest_bag(
  carrying([(:little, [:can]), (:middle, [:can]), (:middle, [:can])], has_open_bag: true).haul
) == 1

test "a bag with a snapped handle or a hole is passed over" {
  var world = carrying([(:index, [:orange]), (:ring, [:melon])], has_open_bag: true)
  strand = each(Int(Side.left.first_strand), Int(Side.right.first_strand), skin_start + 13)
  tear(edit world, 0, strand)
  expect lightest_bag(world.haul) == 1
  tear(edit world, 1, strand)
  expect lightest_bag(world.haul) is none
}

type Spot = Int where 170 <= it <= 820
type Offset = Int where -99 <= it <= 99

// A bag flaps at a run, so a grocery that has got in can still bounce out.
test "at any pace, a fetched grocery travels through the air and gets into its bag" (
  kind: Kind,
  pace: Pace,
  spot: Spot,
  offset: Offset,
) {
  set_time_limit(240s)
  var world = carrying([(:middle, [:can])], has_open_bag: true)
  stand(edit world, kind, F64(spot))
  world.carrier.pace = if pace == :stand { :run } else { pace }
  while world.motion.bodies[1].position.x - world.carrier.x > F64(offset) { world.tick() }
  world.carrier.pace = pace
  world.fetch(1, 0)
  start = copy world.ticks
  loop {
    was = copy world.motion.bodies[1].position
    world.tick()
    expect (world.motion.bodies[1].position - was).length() < 8.0
    if world.haul.groceries[1].place != :air or world.ticks > start + 240 { break }
  }

  expect world.haul.groceries[1].place == :bag(0) and world.ticks > start + 60
}

test "a fetched grocery goes over what's standing in its way" {
  var world = empty_handed()
  for (kind, x) in [(Kind.box, 84.0), (:milk, 70.0), (:box, 40.0)] { stand(edit world, kind, x) }
  run(edit world, 1.0)
  before = copy world.motion.bodies
  world.fetch(0, 0)
  run(edit world, 2.0)
  expect world.haul.groceries.map(grocery => grocery.place) == [:bag(0), :ground, :ground]
  expect every i in 1..3 {
    (world.motion.bodies[i].position - before[i].position).length() < 0.5
  }
}

test "the pointer can catch a fetched grocery, and it's then the pointer's alone" {
  var world = empty_handed()
  stand(edit world, :can, 120.0)
  world.fetch(0, 0)
  run(edit world, each(0.0, 0.3, 0.7, 0.9))
  move_pointer(edit world, world.motion.bodies[0].position)
  expect world.pick_up() and world.grasp.lifted == :grocery(0) and world.grabbed is none
  world.point_at(vec(60.0, -20.0))
  run(edit world, 1.0)
  world.put_down()
  run(edit world, 1.0)
  expect world.haul.groceries[0].place == :ground
}

test "the pointer can pick up and put down something else while a grocery is fetched" {
  var world = empty_handed()
  for x in [60.0, 120.0] { stand(edit world, :can, x) }
  world.fetch(0, 0)
  move_pointer(edit world, world.motion.bodies[1].position)
  expect world.pick_up()
  run(edit world, 0.2)
  expect world.haul.count_at(:air) == 2
  world.put_down()
  run(edit world, 2.0)
  expect world.haul.groceries.map(grocery => grocery.place) == [:bag(0), :ground]
}
