// These play whole trips at random, and check the record against where things really are.
import ./carrier { Pace }
import ./geometry { Vec, vec }
import ./goods { Kind }
import ./haul { Finger }
import ./loads { Load }
import ./outing { Outing, move_pointer, set_pace }
import ./packer { Order }
import ./path
import ./survey
import ./world { World, run }

type Reach = Int where -100 <= it <= 100
type Height = Int where 0 <= it <= 50
type Nth = Int where 0 <= it < 20

type Move =
  | swing(across: Reach, down: Reach)
  | jiggle
  | order(Order)
  | press_g
  | pass(from: Finger, to: Finger)
  | go(Pace)
  | grab(grocery: Nth)
  | grab_bag(bag: Nth)
  | take_out(Kind)
  | drag(across: Reach, down: Reach)
  | drag_to_bag(bag: Nth, up: Height)
  | put_down
  | drop(bag: Nth)

fn grab_at(edit outing: Outing, point: Vec) {
  move_pointer(edit outing, point)
  _ = outing.pick_up()
}

fn make_move(edit outing: Outing, move: Move) {
  (bodies, nets) = (copy outing.world.motion.bodies, copy outing.world.motion.nets)
  match move {
    :swing(across, down) => outing.aim_hand(vec(F64(across), F64(down)))
    :jiggle => outing.jiggle()
    :order(order) => outing.order(order)
    :press_g => _ = outing.grab()
    :pass(from, to) => for finger in [from, to] { _ = outing.press_finger(finger) }
    :go(pace) => set_pace(edit outing, pace)
    :grab(nth) => if bodies.get(nth) is some(body) { grab_at(edit outing, body.position) }
    :grab_bag(nth) => grab_at(edit outing, nets[nth % nets.size].at(0))
    :take_out(kind) => _ = outing.pick_up_new(kind)
    :drag(across, down) => outing.point_at(vec(F64(across), F64(down) - 70.0))
    :drag_to_bag(nth, up) =>
      move_pointer(edit outing, lining.middle(nets[nth % nets.size]) - vec(0.0, F64(up)))
    :put_down => outing.put_down()
    :drop(nth) => outing.drop_bag(nth % nets.size)
  }
}

fn play_trip(load: Load, seed: Int, moves: [Move]) -> World {
  var outing = Outing(load, seed), settled = Set<Int>()
  for move in moves {
    make_move(edit outing, move)
    for _ in 0..40 {
      before = copy outing.world
      _ = outing.tick()
      survey.check_tick(before, outing.world, edit settled)
    }
  }

  outing.world
}

test "groceries are where they're said to be, and leave a bag only by its mouth or a hole" (
  load: Load,
  moves: [Move; 12],
) {
  set_time_limit(240s)
  _ = play_trip(load, 1, moves)
}

test "the same holds when the hand is thrown about until the bags are in shreds" {
  set_time_limit(120s)
  swings =
    List.filled_by(30, i => Move.swing(i * 67 % 201 - 100, if i % 2 == 0 { -100 } else { i * 3 }))
  _ = play_trip(each(Load.usual, :oranges, :corners, :big_shop), 1, swings)
}

test "the same holds when bags are dropped in mid-swing, and things are let go over them" (
  swing: (Reach, Reach),
  drops: [(Nth, Reach); 3],
) {
  set_time_limit(240s)
  var moves: List<Move> = [:swing(swing.0, swing.1), :drop(0), :drop(1), :drop(2), :swing(0, 0)]
  for (grocery, across) in drops { moves += [Move.grab(grocery), :drag(across, 30), :put_down] }
  _ = play_trip(:usual, 1, moves)
}

test "the same holds when things are let go in and over the bags, while those are shaken" (
  load: Load,
  drops: [(Kind, Nth, Height); 4],
) {
  set_time_limit(240s)
  var moves = List<Move>()
  for (kind, bag, up) in drops {
    moves += [Move.take_out(kind), :drag_to_bag(bag, up), :put_down, :jiggle]
  }

  _ = play_trip(load, 1, moves)
}

test "the same holds when a spill is grabbed, at the car or on the move, whatever else is done" (
  pace: Pace,
  moves: [Move; 3],
) {
  set_time_limit(240s)
  var spill: List<Move> = [:go(pace), :jiggle, :drop(1), :drop(2), :put_down, :put_down]
  for move in moves { spill += [Move.press_g, move, :press_g] }
  _ = play_trip(:usual, 1, spill)
}

test "the same holds when bags are passed about on the path" (passes: [(Finger, Finger); 4]) {
  set_time_limit(240s)
  var moves = List.filled(3, Move.go(:walk))
  for (from, to) in passes { moves += [Move.pass(from, to)] }
  _ = play_trip(:usual, 1, moves)
}

test "the same holds when a finger gives out, with its bags in the air or on the ground" {
  set_time_limit(120s)
  start: List<Move> = [:go(:walk), :put_down, :put_down, :go(:stand), :pass(:ring, :little)]
  lowered: List<Move> = [:pass(:index, :little), :swing(0, each(0, 60))]
  world = play_trip(:usual, 1, start + lowered + List.filled(36, Move.put_down))
  expect world.haul.is_numb(:little)
}

// Each of the big shop's bags is dropped, and a bag of six oranges takes its place.
test "the same holds on the largest trip, whose last bag and grocery get home" {
  set_time_limit(240s)
  var moves = List<Move>()
  for bag in 0..7 {
    moves += [Move.drop(bag)] + List.filled(6, Move.order(:pack(:orange)))
    moves += [Move.order(:hook(Finger.all[bag % 4]))] + List.filled(2, Move.put_down)
  }

  world = play_trip(:big_shop, 1, moves + List.filled(60, Move.go(:walk)))
  expect world.haul.bags.size == 14 and world.haul.groceries.size == 64
  expect world.carrier.is_at_door() and world.haul.carried().size == 41
  for i in 23..64 {
    expect (world.motion.bodies[i].position - world.carrier.hand().position).length() < 70.0
  }
}

test "nothing is left in the air once a spill has settled" {
  set_time_limit(120s)
  var world = loads.packed(each(Load.usual, :oranges, :corners, :big_shop), 1)
  world.carrier.aim_at(vec(0.0, -24.0))
  for _ in 0..8 {
    world.carrier.jiggle()
    run(edit world, 1.0)
  }

  for bag in 0..world.haul.bags.size { _ = world.grip(bag, :loose) }
  run(edit world, 25.0)
  expect world.haul.tally().in_air == 0 and world.haul.tally().on_ground > 0
}

test "an orange that hits the end of the path in midair isn't on the ground" {
  var world = World(1)
  world.add_grocery(:orange, vec(path.curb_x + 4.3, -150.0))
  world.tick()
  expect world.haul.groceries[0].place == :air
}
