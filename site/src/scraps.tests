// A piece of plastic that has been torn right off a bag is no longer part of it.
import ./geometry { vec }
import ./goods { Kind }
import ./haul { Tally }
import ./lift
import ./silhouette
import ./world { World, hanging, run, tear }

// The strands are torn at the car, and the bag is then carried about three meters.
fn carried_off(kind: Kind, strands: [Int]) -> World {
  var world = hanging([kind])
  for strand in strands { tear(edit world, 0, strand) }
  run(edit world, 1.0)
  world.carrier.pace = :walk
  run(edit world, 5.0)
  world
}

// A box's corner often tears these three, which cuts the plastic between them loose.
test "a bag isn't painted all the way back to a scrap of its skin" {
  world = carried_off(:orange, [17, 19, 20])
  for point in silhouette.back(world.motion.nets[0]) {
    expect (point - world.carrier.hand().position).length() < 80.0
  }
}

test "a bag that's dropped hasn't landed just because a scrap of it has" {
  var world = carried_off(:orange, [8, 10])
  expect world.grip(0, :loose)
  run(edit world, 0.1)
  expect not world.motion.nets[0].has_landed
}

test "a can that has fallen with the bottom of its bag is on the ground, and isn't carried" {
  var world = hanging([:can])
  for strand in [11, 39, 25, 43] { tear(edit world, 0, strand) }
  run(edit world, 2.0)
  expect world.haul.tally() == Tally { bagged: 0, in_air: 0, on_ground: 1 }
}

test "a press on a scrap of handle doesn't pick up its bag from further along the path" {
  var world = carried_off(:orange, [2])
  expect world.grip(0, :loose)
  run(edit world, 1.0)
  scrap = world.motion.nets[0].at(0)
  expect world.carrier.x - scrap.x > 200.0
  expect lift.pick(world.haul, world.motion, scrap - vec(0.0, 2.0)) is not some(:bag(_, _, _))
}
