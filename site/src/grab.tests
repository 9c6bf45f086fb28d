import ./bag { Side, skin_start }
import ./body { Body }
import ./geometry { vec }
import ./goods { Kind }
import ./haul { Finger }
import ./world { World, hanging, run, tear }

// Which is taken, of cans that lie this far up the path from the hand.
fn nearest_of(offsets: [F64], held: Int? = none) -> Int? {
  var haul = Haul(), motion = Motion {}
  for i, offset in offsets {
    haul.add_grocery(:can)
    haul.move(i, :ground)
    motion.bodies.push(Body(:can, vec(500.0 + offset, -30.0)))
  }

  nearest(haul, motion, 500.0, held)
}

expect nearest_of([]) is none and nearest_of([100.5, -100.5]) is none
expect nearest_of([100.0]) == 0 and nearest_of([101.0, -100.0]) == 1
expect nearest_of([60.0, -20.0, 21.0]) == 1 and nearest_of([-60.0, 30.0, -30.0]) == 1
expect nearest_of([10.0, 20.0], held: 0) == 1 and nearest_of([10.0], held: 0) is none

test "a grocery isn't taken from a bag until that has fallen and landed" {
  var world = hanging([:can, :can, :can, :can])
  expect not has_fallen(world.haul, world.motion, 0)
  expect world.grip(0, :loose)
  run(edit world, 0.1)
  expect not has_fallen(world.haul, world.motion, 0)
  run(edit world, 3.0)
  expect world.haul.groceries[0].place == :bag(0) and has_fallen(world.haul, world.motion, 0)
  expect world.grip(0, :lifted) and not has_fallen(world.haul, world.motion, 0)
}

// There's an empty bag on the rack too.
fn carrying(bags: [(Finger, Kind)]) -> World {
  var world = World(1)
  for (finger, kind) in bags { world.add_hanging_bag(finger, [kind]) }
  _ = world.add_bag()
  world
}

expect lightest_bag(carrying([]).haul) is none
expect lightest_bag(carrying([(:index, :box), (:little, :can), (:ring, :milk)]).haul) == 1
expect lightest_bag(carrying([(:little, :can), (:middle, :can), (:middle, :can)]).haul) == 1

test "a bag with a snapped handle or a hole is passed over" {
  var world = carrying([(:index, :orange), (:ring, :melon)])
  strand = each(Int(Side.left.first_strand), Int(Side.right.first_strand), skin_start + 13)
  tear(edit world, 0, strand)
  expect lightest_bag(world.haul) == 1
  tear(edit world, 1, strand)
  expect lightest_bag(world.haul) is none
}
