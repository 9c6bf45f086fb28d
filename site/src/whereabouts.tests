// These play whole trips at random, and check the record against where things really are.
import ./bag { skin_end, skin_start }
import ./carrier { Pace }
import ./geometry { Vec, vec }
import ./loads { Load }
import ./packer { Order, Packer }
import ./path
import ./world { World, is_within_plastic, run, skin_of }

type Reach = Int where -100 <= it <= 100
type Nth = Int where 0 <= it < 20

type Move =
  | swing(across: Reach, down: Reach)
  | jiggle
  | order(Order)
  | go(Pace)
  | grab(grocery: Nth)
  | grab_bag(bag: Nth)
  | drag(across: Reach, down: Reach)
  | put_down
  | drop(bag: Nth)

fn grab_at(edit world: World, point: Vec) {
  world.pointer = point - world.carrier.outlook()
  _ = world.pick_up()
}

fn play(edit world: World, edit packer: Packer, move: Move) {
  match move {
    :swing(across, down) => world.carrier.aim_at(vec(F64(across), F64(down)))
    :jiggle => world.carrier.jiggle()
    :order(order) => packer.order(world, order)
    :go(pace) => world.carrier.pace = pace
    :grab(nth) => if world.motion.bodies.get(nth) is some(body) {
      grab_at(edit world, copy body.position)
    }
    :grab_bag(nth) => grab_at(edit world, world.motion.nets[nth % world.haul.bags.size].at(0))
    :drag(across, down) => world.pointer = vec(F64(across), F64(down) - 70.0)
    :put_down => world.put_down()
    :drop(nth) => _ = world.grip(nth % world.haul.bags.size, :loose)
  }
}

fn is_where_recorded(world: World, grocery: Int) -> Bool {
  at = world.motion.bodies[grocery].position
  height = path.ground_y(at.x) - at.y
  if not (path.curb_x < at.x < path.end_x and height > 0.0) { return false }
  match world.haul.groceries[grocery].place {
    :bag(bag) => {
      skin = skin_of(world, bag)
      skin.any(knot => knot.x > at.x - 9.0)
        and skin.any(knot => knot.x < at.x + 9.0)
        and skin.any(knot => knot.y > at.y)
        and skin.any(knot => knot.y < at.y + 9.0)
    }
    :ground => height < 70.0
    :air => true
  }
}

// Whether a grocery is by a hole or the mouth. It may be heaped 9 cm above that.
fn is_at_an_opening(world: World, bag: Int, grocery: Int) -> Bool {
  point = world.motion.bodies[grocery].position
  skin = skin_of(world, bag)
  for i, start in skin {
    is_open = i == skin.size - 1 or world.haul.bags[bag].strands[skin_start + i].is_torn
    along = skin[(i + 1) % skin.size] - start
    share = ((point - start).dot(along) / along.length_squared()).clamp(0.0, 1.0)
    if is_open and (start + along * share - point).length() < 9.01 { return true }
  }

  false
}

fn check_tick(edit world: World, edit packer: Packer) {
  before = copy world
  _ = packer.tick(edit world)
  for i, was in before.haul.groceries {
    expect is_where_recorded(world, i)
    if was.place is :bag(bag) and world.haul.groceries[i].place != was.place {
      is_held = world.lifted?.held_grocery() == i
      expect is_held or is_at_an_opening(before, bag, i) or is_at_an_opening(world, bag, i)
    }
  }
}

// `landed` has the bags that have touched the ground since they were last held.
fn check_fallen_bags(world: World, edit landed: Set<Int>) {
  for bag, grip in world.haul.grips {
    if grip != :loose {
      landed.swap_remove(bag)
    } else if skin_of(world, bag).any(knot => knot.y > path.ground_y(knot.x) - 0.1) {
      landed.add(bag)
    }
  }

  for i, grocery in world.haul.groceries {
    if grocery.place is :bag(bag) and landed.has(bag) { expect is_within_plastic(world, bag, i) }
  }
}

fn play_trip(load: Load, seed: Int, moves: [Move]) {
  var world = loads.packed(load, seed), packer = Packer(), landed = Set<Int>()
  for move in moves {
    play(edit world, edit packer, move)
    for _ in 0..40 {
      check_tick(edit world, edit packer)
      check_fallen_bags(world, edit landed)
    }
  }
}

test "groceries are where they're said to be, and leave a bag only by its mouth or a hole" (
  load: Load,
  moves: [Move; 12],
) {
  set_time_limit(240s)
  play_trip(load, 1, moves)
}

test "the same holds when the hand is thrown about until the bags are in shreds" {
  set_time_limit(120s)
  swings =
    List.filled_by(30, i => Move.swing(i * 67 % 201 - 100, if i % 2 == 0 { -100 } else { i * 3 }))
  play_trip(each(Load.usual, :oranges, :corners, :big_shop), 1, swings)
}

test "the same holds when bags are dropped in mid-swing, and things are let go over them" (
  swing: (Reach, Reach),
  drops: [(Nth, Reach); 3],
) {
  set_time_limit(240s)
  var moves: List<Move> = [:swing(swing.0, swing.1), :drop(0), :drop(1), :drop(2), :swing(0, 0)]
  for (grocery, across) in drops { moves += [Move.grab(grocery), :drag(across, 30), :put_down] }
  play_trip(:usual, 1, moves)
}

test "nothing is left in the air once a spill has settled" {
  set_time_limit(120s)
  var world = loads.packed(each(Load.usual, :oranges, :corners, :big_shop), 1)
  world.carrier.aim_at(vec(0.0, -24.0))
  for _ in 0..8 {
    world.carrier.jiggle()
    run(edit world, 1.0)
  }

  for bag in 0..world.haul.bags.size { _ = world.grip(bag, :loose) }
  run(edit world, 25.0)
  expect world.haul.tally().in_air == 0 and world.haul.tally().on_ground > 0
}

test "an orange that hits the end of the path in midair isn't on the ground" {
  var world = World(1)
  world.add_grocery(:orange, vec(path.curb_x + 4.3, -150.0))
  world.tick()
  expect world.haul.groceries[0].place == :air
}
