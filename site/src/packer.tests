import ./bag { Side }
import ./carrier { Pace }
import ./haul { bags_on_roll, most_groceries }
import ./loads
import ./receipt { Receipt }
import ./world { hanging, run, snap }

// Gives all the orders at once, and returns the reports of the next `seconds`.
fn carry_out(edit world: World, orders: [Order], seconds: Int) -> List<Report> {
  var packer = Packer(), reports = List<Report>()
  for order in orders { packer.order(world, order) }
  for _ in 0..seconds * 120 {
    if packer.tick(edit world) is some(report) { reports.push(report) }
  }

  reports
}

test "orders that are given all at once fill two bags in turn" {
  var world = World(1)
  orders: List<Order> = [:pack(:can), :pack(:milk), :hook(:ring), :pack(:melon), :hook(:index)]
  expect carry_out(edit world, orders, 6) == []
  expect world.haul.grams_on(:ring) == 3100 and world.haul.grams_on(:index) == 4000
  expect world.haul.grips == [:finger(:ring), :finger(:index), :rack]
}

test "an empty bag isn't hooked, and nor is a third bag on one finger" {
  var world = World(1)
  pair: List<Order> = [:pack(:orange), :hook(:ring)]
  orders = pair + [Order.hook(:ring)] + pair + pair
  expect carry_out(edit world, orders, 8) == [:bag_is_empty, :finger_is_full(:ring)]
  expect world.haul.grips == [:finger(:ring), :finger(:ring), :rack]
}

test "the roll of bags runs out" {
  var world = World(1)
  for _ in 0..bags_on_roll { expect world.grip(world.add_bag(), :loose) }
  expect carry_out(edit world, [:pack(:can), :pack(:can)], 1) == [:out_of_bags]
  expect world.haul.bags.size == 14 and world.haul.groceries.is_empty()
}

test "the shop sells out" {
  var world = World(1)
  for i in 1..most_groceries { world.add_grocery(:can, vec(100.0 + 10.0 * F64(i), -90.0)) }
  expect carry_out(edit world, [:pack(:can), :pack(:can)], 1) == [:sold_out]
  expect world.haul.groceries.size == 64
}

test "what's dropped into a bag that has room stays in it" {
  kinds: List<Kind> = [each(Kind.all), each(Kind.orange, :can, :box, :milk)]
  var world = World(1)
  expect carry_out(edit world, (kinds + [Kind.orange]).map(kind => Order.pack(kind)), 3) == []
  expect world.haul.count_at(:bag(0)) == 3
  expect world.haul.bags[0].strands.all(strand => not strand.is_torn)
}

type Pause = Int where 0 <= it <= 80
type Light = orange | can
type Request = pack(Light) | hook(Finger) | go(Pace)

fn ask(edit packer: Packer, edit world: World, request: Request) {
  match request {
    :go(pace) => world.carrier.pace = pace
    :pack(:orange) => packer.order(world, :pack(:orange))
    :pack(:can) => packer.order(world, :pack(:can))
    :hook(finger) => packer.order(world, :hook(finger))
  }
}

// Whether the handles of every bag that's said to be on a finger have got there.
fn are_bags_on_fingers(world: World) -> Bool {
  every bag, grip in world.haul.grips {
    if grip is :finger(finger) {
      (world.motion.nets[bag].at(0) - world.carrier.hand().crook(finger)).length() < 2.0
    }
  }
}

fn run_checking(edit packer: Packer, edit world: World, ticks: Int) {
  for _ in 0..ticks {
    _ = packer.tick(edit world)
    if world.carrier.is_at_car() { continue }
    expect packer.orders.is_empty() and are_bags_on_fingers(world)
    expect world.haul.count_at(:air) == 0
    expect world.haul.carried().size == world.haul.groceries.size
  }
}

test "however orders and paces are mixed, the hand leaves, and only once it has everything" (
  first_pace: Pace,
  requests: [(Pause, Request); 5],
) {
  set_time_limit(240s)
  var world = loads.packed(:nothing, 1), packer = Packer()
  world.carrier.pace = first_pace
  for (pause, request) in requests {
    run_checking(edit packer, edit world, pause)
    ask(edit packer, edit world, request)
  }

  world.carrier.pace = :walk
  run_checking(edit packer, edit world, 6 * 120)
  expect not world.carrier.is_at_car()
}

// Gives the orders once the hand has been running for `head_start` ticks.
fn run_home(orders: [Order], head_start: Int, seed: Int) -> Receipt {
  var world = loads.packed(:nothing, seed), packer = Packer()
  world.carrier.pace = :run
  run_checking(edit packer, edit world, head_start)
  for order in orders { packer.order(world, order) }
  while not world.carrier.is_at_door() { run_checking(edit packer, edit world, 1) }
  Receipt(world.haul, world.carrier.seconds_out)
}

test "eight oranges that were asked for in a hurry get home, and the wait isn't timed" {
  orders = List.filled(8, Order.pack(:orange)) + [Order.hook(:index)]
  receipt = run_home(orders, 0, each(1..=5))
  expect receipt.delivered == 8 and receipt.grams == 2400 and receipt.left_behind == 0
  expect receipt.seconds == run_home([], 0, 1).seconds
}

test "an order that's given at the last moment stops a hand that's already running" {
  receipt = run_home([:pack(:can), :hook(:ring)], each(30, 60, 73), 1)
  expect receipt.delivered == 1 and receipt.left_behind == 0 and receipt.seconds < 8.0
}

test "a ready-made load sets off at once" {
  var world = loads.packed(:big_shop, 1)
  world.carrier.pace = :walk
  _ = Packer().tick(edit world)
  expect not world.carrier.is_waiting() and world.carrier.x > carrier.start_x
}

test "a scrap of handle that lies by the rack doesn't keep the hand waiting for a new bag" {
  var world = hanging([:can]), packer = Packer()
  world.carrier.aim_at(vec(-60.0, 0.0))
  run(edit world, 2.0)
  snap(edit world, 0, each(Side.all))
  run(edit world, 2.0)
  world.carrier.aim_at(vec(0.0, 0.0))
  run(edit world, 1.5)
  packer.order(world, :pack(:orange))
  world.carrier.pace = :walk
  for _ in 0..4 * 120 { _ = packer.tick(edit world) }
  expect world.haul.grips == [:finger(:middle), :finger(:index), :rack]
  expect world.haul.grams_in(1) == 300 and not world.is_at_car()
}

type Swing = Int where -95 <= it <= 95
type Mishap = swing(Swing) | snap(Side) | drop

test "whatever has become of the last bag, orders get done once the hand is at rest" (
  mishaps: [Mishap; 3],
) {
  set_time_limit(240s)
  var world = hanging([:can]), packer = Packer()
  for mishap in mishaps {
    match mishap {
      :swing(across) => world.carrier.aim_at(vec(F64(across), 0.0))
      :snap(side) => snap(edit world, 0, side)
      :drop => _ = world.grip(0, :loose)
    }

    run(edit world, 1.0)
  }

  world.carrier.aim_at(vec(0.0, 0.0))
  packer.order(world, :pack(:orange))
  for _ in 0..2 * 120 { _ = packer.tick(edit world) }
  expect packer.orders.is_empty() and world.haul.groceries.size == 2
}

// How many groceries end up in the open bag, if each is ordered after a pause of so many ticks.
fn packed_after_pauses(orders: [(Int, Kind)]) -> Int {
  var world = loads.packed(:nothing, 1), packer = Packer()
  for (pause, kind) in orders {
    for _ in 0..pause { _ = packer.tick(edit world) }
    packer.order(world, :pack(kind))
  }

  for _ in 0..300 { _ = packer.tick(edit world) }
  world.haul.count_at(:bag(0))
}

test "an orange doesn't miss the open bag because the one before has shaken it" {
  expect packed_after_pauses([(27, :orange), (55, :orange), (58, :orange)]) == 3
}

test "whatever the pauses between them, five small groceries all land in the open bag" (
  orders: [(Pause, Light); 5],
) {
  set_time_limit(240s)
  timed =
    orders.map(((pause, light)) => (Int(pause), if light == :can { Kind.can } else { :orange }))
  expect packed_after_pauses(timed) == 5
}

// The open bag is dragged by its handles to `spot`, and is still held there.
fn with_bag_lifted(spot: Vec) -> World {
  var world = loads.packed(:nothing, 1)
  expect carry_out(edit world, [:pack(:can)], 1) == []
  world.point_at(vec(0.0, -42.0) - world.carrier.outlook())
  expect world.pick_up()
  world.point_at(spot - world.carrier.outlook())
  run(edit world, 1.0)
  world
}

test "groceries don't miss a bag that's still on its way back to the rack" {
  var world = with_bag_lifted(vec(0.0, -100.0))
  world.put_down()
  expect carry_out(edit world, [:pack(:orange), :pack(:can)], 4) == []
  expect world.haul.grips == [:rack] and world.haul.count_at(:bag(0)) == 3
}

type Across = Int where -10 <= it <= 10
type Height = Int where 20 <= it <= 130

// A quick flick leaves the bag well behind the pointer.
test "wherever the open bag is taken and put back, what's ordered before or after lands in it" (
  away: (Swing, Height),
  back: (Across, Height),
  pauses: (Pause, Pause),
) {
  set_time_limit(240s)
  var world = with_bag_lifted(vec(F64(away.0), -F64(away.1))), packer = Packer()
  packer.order(world, :pack(:orange))
  world.point_at(vec(F64(back.0), -F64(back.1)) - world.carrier.outlook())
  for _ in 0..pauses.0 { _ = packer.tick(edit world) }
  world.put_down()
  for _ in 0..pauses.1 { _ = packer.tick(edit world) }
  packer.order(world, :pack(:can))
  for _ in 0..4 * 120 { _ = packer.tick(edit world) }
  expect world.haul.grips == [:rack]
  expect world.haul.groceries[1..].map(grocery => grocery.place) == [:bag(0), :bag(0)]
}
