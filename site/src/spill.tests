// What becomes of groceries once their bag has come down.
import ./body { Body }
import ./geometry { Vec, vec }
import ./haul { Tally }
import ./loads { Load, spilled }
import ./path
import ./rack
import ./world { World, empty_handed, hanging, is_within_plastic, move_pointer, run, skin_of }
import ./lining
import ./goods { Kind }

test "after a spill, what's counted in a fallen bag has plastic round its middle" {
  set_time_limit(240s)
  (load, groceries) = each((Load.usual, 16), (Load.big_shop, 23))
  world = spilled(load, each(1..=5))
  for i, grocery in world.haul.groceries {
    if grocery.place is :bag(bag) and world.haul.grips[bag] == :loose {
      expect is_within_plastic(world, bag, i)
    }
  }

  tally = world.haul.tally()
  expect tally.in_air == 0 and tally.on_ground > 0 and tally.bagged + tally.on_ground == groceries
}

// A bag that was dropped with an orange in it, and lies flat now that the orange has been taken
// out.
fn with_flat_bag() -> World {
  var world = hanging([:orange])
  expect world.grip(0, :loose)
  run(edit world, 3.0)
  move_pointer(edit world, world.motion.bodies[0].position)
  expect world.pick_up()
  move_pointer(edit world, world.motion.bodies[0].position - vec(0.0, 50.0))
  run(edit world, 0.5)
  world.point_at(vec(-100.0, -10.0))
  run(edit world, 1.0)
  world.put_down()
  run(edit world, 5.0)
  expect skin_of(world, 0).all(knot => knot.y > path.ground_y(knot.x) - 4.0)
  world
}

test "a can that falls on a flat bag is on the ground" {
  var world = with_flat_bag()
  x = lining.middle(world.motion.nets[0]).x + each(-10.0, 0.0, 10.0)
  world.add_grocery(:can, vec(x, path.ground_y(x) - 30.0))
  run(edit world, 3.0)
  expect world.haul.tally() == Tally { bagged: 0, in_air: 0, on_ground: 2 }
}

fn lift_to_hand(edit world: World, bag: Int) {
  // A press on a grocery would take that, so this looks for a bare piece of plastic.
  bare = world.motion.nets[bag].knots.first_where(knot => {
    world.motion.bodies.all(body => body.gap(knot.position).distance > 4.0)
  }) else panic("the bag is covered")

  move_pointer(edit world, bare.position)
  expect world.pick_up() and world.haul.grips[bag] == :lifted
  move_pointer(edit world, world.carrier.hand().crook(:ring))
  run(edit world, 1.0)
  world.put_down()
  run(edit world, 2.5)
  expect world.haul.grips[bag] == :finger(:ring)
}

test "a flat bag that's picked up leaves behind the can that lay on it" {
  var world = with_flat_bag()
  x = lining.middle(world.motion.nets[0]).x + each(-10.0, 0.0, 10.0)
  world.add_grocery(:can, vec(x, path.ground_y(x) - 30.0))
  run(edit world, 3.0)
  lift_to_hand(edit world, 0)
  expect world.haul.tally() == Tally { bagged: 0, in_air: 0, on_ground: 2 }
}

test "a fallen bag is picked up with what's inside it" {
  kinds: List<Kind> = each([:box, :orange, :orange, :orange, :orange], [:milk, :orange, :orange])
  var world = hanging(kinds, seed: each(3..=5))
  expect world.grip(0, :loose)
  run(edit world, 4.0)
  inside = copy world.haul.groceries.filter(grocery => grocery.place == :bag(0))
  lift_to_hand(edit world, 0)
  expect not inside.is_empty() and world.haul.carried() == inside
}

test "a bag keeps its heap while it's falling" {
  var world = hanging(List.filled(11, Kind.orange))
  expect world.grip(0, :loose)
  run(edit world, 0.15)
  expect world.haul.count_at(:bag(0)) == 11
  expect any orange in 0..11 { not is_within_plastic(world, 0, orange) }
}

fn is_past_the_rack(body: Body) -> Bool { body.position.x < rack.base.x - rack.half_width }

test "an orange bounces, and gets past a can that's standing in its way" {
  var world = empty_handed()
  hand = world.carrier.hand().position
  world.add_grocery(:can, vec(hand.x, path.ground_y(hand.x) - 6.2))
  run(edit world, 1.0)
  stood = copy world.motion.bodies[0].position
  world.add_grocery(:orange, hand + vec(each(30.0, 25.0, 35.0, 40.0), 0.0))
  run(edit world, 0.75)
  expect world.motion.bodies[1].height_above_ground() > 35.0
  run(edit world, 9.25)
  expect is_past_the_rack(world.motion.bodies[1])
  expect (world.motion.bodies[0].position - stood).length() < 5.0
}

test "three in four of the oranges that are spilled get downhill of the rack" {
  set_time_limit(240s)
  var oranges = List<Body>()
  for seed in 1..=10 {
    world = spilled(:usual, seed)
    for i, grocery in world.haul.groceries {
      if grocery.kind == :orange and grocery.place is not :bag(_) {
        oranges.push(world.motion.bodies[i])
      }
    }
  }

  expect oranges.size >= 10 and 4 * oranges.count(is_past_the_rack) >= 3 * oranges.size
}

type Litter = can | box | milk | bag_of_cans | bag_with_box | empty_bag
type Spot = Int where 0 <= it <= 100

fn strew(edit world: World, litter: Litter, x: F64) {
  at = vec(x, path.ground_y(x) - 12.0)
  match litter {
    :can => world.add_grocery(:can, at)
    :box => world.add_grocery(:box, at)
    :milk => world.add_grocery(:milk, at)
    :bag_of_cans => drop_bag(edit world, [:can, :can, :can, :can], at)
    :bag_with_box => drop_bag(edit world, [:box, :can], at)
    :empty_bag => drop_bag(edit world, [], at)
  }
}

fn drop_bag(edit world: World, kinds: [Kind], base: Vec) {
  bag = world.add_bag(base: base - vec(0.0, 40.0))
  for i, offset in goods.in_rows(kinds, 26.0) {
    world.add_grocery(kinds[i], base + offset - vec(0.0, 66.0))
  }

  run(edit world, 0.6)
  expect world.grip(bag, :loose)
}

test "whatever lies on the path, oranges get past it and leave it where it was" (
  litter: [Litter; 3],
  drops: [(Spot, Spot); 3],
) {
  set_time_limit(240s)
  var world = World(1)
  for i, each in litter { strew(edit world, each, 20.0 + 35.0 * F64(i)) }
  run(edit world, 4.0)
  before = copy world.motion.bodies
  for (across, up) in drops {
    world.add_grocery(:orange, vec(20.0 + F64(across), -40.0 - F64(up)))
    run(edit world, 0.3)
  }

  run(edit world, 12.0)
  expect world.motion.bodies[before.size..].all(is_past_the_rack)
  for i, was in before {
    expect (world.motion.bodies[i].position - was.position).length() < 5.0
  }
}
