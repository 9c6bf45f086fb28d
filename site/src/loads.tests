import ./carrier
import ./world { run }

test "every load hangs for half a minute without losing anything" {
  set_time_limit(120s)
  var world = packed(each(Load.all), each(1, 2))
  run(edit world, 30.0)
  expect world.haul.carried().size == world.haul.groceries.size
  expect world.haul.bags.all(bag => bag.snapped_handles() == 0 and bag.holes() == 0)
}

// The layout's tests keep this many centimeters clear on each side of the hand.
pub const bags_reach = 45.0

test "once a load has settled, its bags hang within the room that the layout leaves them" {
  var world = packed(each(Load.all), 1)
  run(edit world, 4.0)
  for bag, net in world.motion.nets {
    if world.haul.grips[bag] == :rack { continue }
    for knot in net.knots {
      expect (knot.position.x - world.carrier.x).abs() < bags_reach
      expect -104.0 < knot.position.y < -35.0
    }
  }
}

fn carried_home(load: Load, pace: carrier.Pace) -> Int {
  var world = packed(load, 1)
  run(edit world, 2.0)
  world.carrier.pace = pace
  while not world.carrier.is_at_door() { world.tick() }
  world.haul.carried_grams()
}

test "left to itself, the big shop loses the ring's bags at a walk, and tears at a run" {
  set_time_limit(120s)
  expect carried_home(:big_shop, :walk) == 16_500 and carried_home(:big_shop, :run) < 20_000
}

test "every other load gets home whole at a walk" {
  set_time_limit(120s)
  var world = packed(each(Load.all.filter(load => load != :big_shop)), each(1, 2))
  world.carrier.pace = :walk
  while not world.carrier.is_at_door() { world.tick() }
  expect world.haul.carried().size == world.haul.groceries.size
  expect world.haul.bags.all(bag => bag.snapped_handles() == 0 and bag.holes() == 0)
}

// A fresh start, eight jiggles that are 1.4 seconds apart, and ten seconds for things to settle.
pub fn spilled(load: Load, seed: Int) -> World {
  var world = packed(load, seed)
  run(edit world, 1.0)
  for jiggle in 0..8 {
    if jiggle > 0 { run(edit world, 1.4) }
    world.carrier.jiggle()
  }

  run(edit world, 10.0)
  world
}
