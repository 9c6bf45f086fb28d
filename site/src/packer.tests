import ./outing {
  Outing, has_orders, move_pointer, order_all, outing_in, play, play_ticks, set_pace,
}
import ./bag { Side }
import ./carrier { Pace }
import ./haul { bags_on_roll, most_groceries }
import ./receipt { Receipt }
import ./world { hanging, run, snap }

test "orders that are given all at once fill two bags in turn" {
  var outing = outing_in(World(1))
  order_all(edit outing, [:pack(:can), :pack(:milk), :hook(:ring), :pack(:melon), :hook(:index)])
  expect play(edit outing, 6.0) == []
  expect outing.world.haul.grams_on(:ring) == 3100 and outing.world.haul.grams_on(:index) == 4000
  expect outing.world.haul.grips == [:finger(:ring), :finger(:index), :rack]
}

test "an empty bag isn't hooked, and nor is a third bag on one finger" {
  var outing = outing_in(World(1))
  pair: List<Order> = [:pack(:orange), :hook(:ring)]
  order_all(edit outing, pair + [Order.hook(:ring)] + pair + pair)
  expect play(edit outing, 8.0) == [:bag_is_empty, :finger_is_full(:ring)]
  expect outing.world.haul.grips == [:finger(:ring), :finger(:ring), :rack]
}

test "the roll of bags runs out" {
  var world = World(1)
  for _ in 0..bags_on_roll { expect world.grip(world.add_bag(), :loose) }
  var outing = outing_in(world)
  order_all(edit outing, [:pack(:can), :pack(:can)])
  expect play(edit outing, 1.0) == [:out_of_bags]
  expect outing.world.haul.bags.size == 14 and outing.world.haul.groceries.is_empty()
}

test "the shop sells out" {
  var world = World(1)
  for i in 1..most_groceries { world.add_grocery(:can, vec(100.0 + 10.0 * F64(i), -90.0)) }
  var outing = outing_in(world)
  order_all(edit outing, [:pack(:can), :pack(:can)])
  expect play(edit outing, 1.0) == [:sold_out]
  expect outing.world.haul.groceries.size == 64
}

test "what's dropped into a bag that has room stays in it" {
  kinds: List<Kind> = [each(Kind.all), each(Kind.orange, :can, :box, :milk), :orange]
  var outing = outing_in(World(1))
  order_all(edit outing, kinds.map(kind => Order.pack(kind)))
  expect play(edit outing, 3.0) == [] and outing.world.haul.count_at(:bag(0)) == 3
  expect outing.world.haul.bags[0].strands.all(strand => not strand.is_torn)
}

type Pause = Int where 0 <= it <= 80
type Light = orange | can
type Request = pack(Light) | hook(Finger) | go(Pace)

fn ask(edit outing: Outing, request: Request) {
  match request {
    :go(pace) => set_pace(edit outing, pace)
    :pack(:orange) => outing.order(:pack(:orange))
    :pack(:can) => outing.order(:pack(:can))
    :hook(finger) => outing.order(:hook(finger))
  }
}

// Whether the handles of every bag that's said to be on a finger have got there.
fn are_bags_on_fingers(world: World) -> Bool {
  every bag, grip in world.haul.grips {
    if grip is :finger(finger) {
      (world.motion.nets[bag].at(0) - world.carrier.hand().crook(finger)).length() < 2.0
    }
  }
}

fn run_checking(edit outing: Outing, ticks: Int) {
  for _ in 0..ticks {
    _ = outing.tick()
    if outing.world.carrier.is_at_car() { continue }
    expect not has_orders(outing) and are_bags_on_fingers(outing.world)
    expect outing.world.haul.count_at(:air) == 0
    expect outing.world.haul.carried().size == outing.world.haul.groceries.size
  }
}

test "however orders and paces are mixed, the hand leaves, and only once it has everything" (
  first_pace: Pace,
  requests: [(Pause, Request); 5],
) {
  set_time_limit(240s)
  var outing = Outing(:nothing, 1)
  set_pace(edit outing, first_pace)
  for (pause, request) in requests {
    run_checking(edit outing, pause)
    ask(edit outing, request)
  }

  set_pace(edit outing, :walk)
  run_checking(edit outing, 6 * 120)
  expect not outing.world.carrier.is_at_car()
}

// Gives the orders once the hand has been running for `head_start` ticks.
fn run_home(orders: [Order], head_start: Int, seed: Int) -> Receipt {
  var outing = Outing(:nothing, seed)
  set_pace(edit outing, :run)
  run_checking(edit outing, head_start)
  order_all(edit outing, orders)
  while not outing.world.carrier.is_at_door() { run_checking(edit outing, 1) }
  Receipt(outing.world.haul, outing.world.carrier.seconds_out)
}

test "eight oranges that were asked for in a hurry get home, and the wait isn't timed" {
  orders = List.filled(8, Order.pack(:orange)) + [Order.hook(:index)]
  receipt = run_home(orders, 0, each(1..=5))
  expect receipt.delivered == 8 and receipt.grams == 2400 and receipt.left_behind == 0
  expect receipt.seconds == run_home([], 0, 1).seconds
}

test "an order that's given at the last moment stops a hand that's already running" {
  receipt = run_home([:pack(:can), :hook(:ring)], each(30, 60, 73), 1)
  expect receipt.delivered == 1 and receipt.left_behind == 0 and receipt.seconds < 8.0
}

test "a ready-made load sets off at once" {
  var outing = Outing(:big_shop, 1)
  set_pace(edit outing, :walk)
  _ = outing.tick()
  expect not outing.world.carrier.is_waiting() and outing.world.carrier.x > carrier.start_x
}

test "a scrap of handle that lies by the rack doesn't keep the hand waiting for a new bag" {
  var world = hanging([:can])
  world.carrier.aim_at(vec(-60.0, 0.0))
  run(edit world, 2.0)
  snap(edit world, 0, each(Side.all))
  run(edit world, 2.0)
  world.carrier.aim_at(vec(0.0, 0.0))
  run(edit world, 1.5)
  var outing = outing_in(world)
  outing.order(:pack(:orange))
  set_pace(edit outing, :walk)
  _ = play(edit outing, 4.0)
  expect outing.world.haul.grips == [:finger(:middle), :finger(:index), :rack]
  expect outing.world.haul.grams_in(1) == 300 and not outing.world.is_at_car()
}

type Swing = Int where -95 <= it <= 95
type Mishap = swing(Swing) | snap(Side) | drop

test "whatever has become of the last bag, orders get done once the hand is at rest" (
  mishaps: [Mishap; 3],
) {
  set_time_limit(240s)
  var world = hanging([:can])
  for mishap in mishaps {
    match mishap {
      :swing(across) => world.carrier.aim_at(vec(F64(across), 0.0))
      :snap(side) => snap(edit world, 0, side)
      :drop => _ = world.grip(0, :loose)
    }

    run(edit world, 1.0)
  }

  world.carrier.aim_at(vec(0.0, 0.0))
  var outing = outing_in(world)
  outing.order(:pack(:orange))
  _ = play(edit outing, 2.0)
  expect not has_orders(outing) and outing.world.haul.groceries.size == 2
}

// How many groceries end up in the open bag, if each is ordered after a pause of so many ticks.
fn packed_after_pauses(orders: [(Int, Kind)]) -> Int {
  var outing = Outing(:nothing, 1)
  for (pause, kind) in orders {
    _ = play_ticks(edit outing, pause)
    outing.order(:pack(kind))
  }

  _ = play_ticks(edit outing, 300)
  outing.world.haul.count_at(:bag(0))
}

test "an orange doesn't miss the open bag because the one before has shaken it" {
  expect packed_after_pauses([(27, :orange), (55, :orange), (58, :orange)]) == 3
}

test "whatever the pauses between them, five small groceries all land in the open bag" (
  orders: [(Pause, Light); 5],
) {
  set_time_limit(240s)
  timed =
    orders.map(((pause, light)) => (Int(pause), if light == :can { Kind.can } else { :orange }))
  expect packed_after_pauses(timed) == 5
}

// The open bag is dragged by its handles to `spot`, and is still held there.
fn with_bag_lifted(spot: Vec) -> Outing {
  var outing = Outing(:nothing, 1)
  outing.order(:pack(:can))
  expect play(edit outing, 1.0) == []
  move_pointer(edit outing, vec(0.0, -42.0))
  expect outing.pick_up()
  move_pointer(edit outing, spot)
  expect play(edit outing, 1.0) == []
  outing
}

test "groceries don't miss a bag that's still on its way back to the rack" {
  var outing = with_bag_lifted(vec(0.0, -100.0))
  outing.put_down()
  order_all(edit outing, [:pack(:orange), :pack(:can)])
  expect play(edit outing, 4.0) == []
  expect outing.world.haul.grips == [:rack] and outing.world.haul.count_at(:bag(0)) == 3
}

type Across = Int where -10 <= it <= 10
type Height = Int where 20 <= it <= 130

// A quick flick leaves the bag well behind the pointer.
test "wherever the open bag is taken and put back, what's ordered before or after lands in it" (
  away: (Swing, Height),
  back: (Across, Height),
  pauses: (Pause, Pause),
) {
  set_time_limit(240s)
  var outing = with_bag_lifted(vec(F64(away.0), -F64(away.1)))
  outing.order(:pack(:orange))
  move_pointer(edit outing, vec(F64(back.0), -F64(back.1)))
  _ = play_ticks(edit outing, pauses.0)
  outing.put_down()
  _ = play_ticks(edit outing, pauses.1)
  outing.order(:pack(:can))
  _ = play(edit outing, 4.0)
  expect outing.world.haul.grips == [:rack]
  expect outing.world.haul.groceries[1..].map(grocery => grocery.place) == [:bag(0), :bag(0)]
}
