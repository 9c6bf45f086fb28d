// What becomes of groceries once their bag has come down.
import ./bag { skin_end, skin_start }
import ./geometry { Vec, vec }
import ./haul { Tally }
import ./loads { Load, spilled }
import ./path
import ./whereabouts { is_within_plastic }
import ./world { World, hanging, run }
import ./lining

fn skin_of(world: World, bag: Int) -> List<Vec> {
  world.motion.nets[bag].knots[skin_start..=skin_end].map(knot => knot.position)
}

test "after a spill, what's counted in a fallen bag has plastic round its middle" {
  set_time_limit(240s)
  (load, groceries) = each((Load.usual, 16), (Load.big_shop, 23))
  world = spilled(load, each(1..=5))
  for i, grocery in world.haul.groceries {
    if grocery.place is :bag(bag) and world.haul.grips[bag] == :loose {
      expect is_within_plastic(world, bag, i)
    }
  }

  tally = world.haul.tally()
  expect tally.in_air == 0 and tally.on_ground > 0 and tally.bagged + tally.on_ground == groceries
}

// A bag that was dropped with an orange in it, and lies flat now that the orange has been taken
// out.
fn with_flat_bag() -> World {
  var world = hanging([:orange])
  expect world.grip(0, :loose)
  run(edit world, 3.0)
  world.pointer = world.motion.bodies[0].position - world.carrier.outlook()
  expect world.pick_up()
  world.pointer.y -= 50.0
  run(edit world, 0.5)
  world.pointer = vec(-100.0, -10.0)
  run(edit world, 1.0)
  world.put_down()
  run(edit world, 5.0)
  expect skin_of(world, 0).all(knot => knot.y > path.ground_y(knot.x) - 4.0)
  world
}

test "a can that falls on a flat bag is on the ground" {
  var world = with_flat_bag()
  x = lining.middle(world.motion.nets[0]).x + each(-10.0, 0.0, 10.0)
  world.add_grocery(:can, vec(x, path.ground_y(x) - 30.0))
  run(edit world, 3.0)
  expect world.haul.tally() == Tally { bagged: 0, in_air: 0, on_ground: 2 }
}
