// What a drop, a finger and Walk wait for at the car.
import test_tabs { BrowserTab, becomes_true, css, role, wait }
import ./carrier { Pace }
import ./geometry { Vec, vec }
import ./goods { Kind }
import ./haul { Finger }
import ./last_bag { expect_one_trip, expect_taken_by }
import ./outing {
  Outing, among, finish, fling, has_orders, leave, move_pointer, order_all, play, play_ticks,
  set_pace, with_last_can,
}
import ./packer { Light, Order, Pause, Report, Swing }
import ./physics { gravity }
import ./receipt { Receipt }
import ./screen {
  after_typing, bag_count, drag_from_dock, finger_loads, grocery_count, point_at, press_all, status,
  tally, time_on_receipt,
}
import ./world { World, empty_handed }

// The hand waits for its orders, and for the pointer.

type Request = pack(Light) | hook(Finger) | go(Pace)

fn ask(edit outing: Outing, request: Request) {
  match request {
    :go(pace) => set_pace(edit outing, pace)
    :pack(:orange) => outing.order(:pack(:orange))
    :pack(:can) => outing.order(:pack(:can))
    :hook(finger) => outing.order(:hook(finger))
  }
}

// Whether the handles of every bag that's said to be on a finger have got there.
fn are_bags_on_fingers(world: World) -> Bool {
  every bag, grip in world.haul.grips {
    if grip is :finger(finger) {
      (world.motion.nets[bag].at(0) - world.carrier.hand().crook(finger)).length() < 2.0
    }
  }
}

fn run_checking(edit outing: Outing, ticks: Int) {
  for _ in 0..ticks {
    _ = outing.tick()
    if outing.world.is_at_car() { continue }
    expect not has_orders(outing) and are_bags_on_fingers(outing.world)
    expect outing.world.haul.count_at(:air) == 0
    expect outing.world.haul.carried().size == outing.world.haul.groceries.size
  }
}

test "however orders and paces are mixed, the hand leaves, and only once it has everything" (
  first_pace: Pace,
  requests: [(Pause, Request); 5],
) {
  set_time_limit(240s)
  var outing = Outing(:nothing, 1)
  set_pace(edit outing, first_pace)
  for (pause, request) in requests {
    run_checking(edit outing, pause)
    ask(edit outing, request)
  }

  set_pace(edit outing, :walk)
  run_checking(edit outing, 6 * 120)
  expect not outing.world.is_at_car()
}

// Gives the orders once the hand has been running for `head_start` ticks.
fn run_home(orders: [Order], head_start: Int, seed: Int) -> Receipt {
  var outing = Outing(:nothing, seed)
  set_pace(edit outing, :run)
  run_checking(edit outing, head_start)
  order_all(edit outing, orders)
  while not outing.world.carrier.is_at_door() { run_checking(edit outing, 1) }
  Receipt(outing.world.haul, outing.world.carrier.seconds_out)
}

test "eight oranges that were asked for in a hurry get home, and the wait isn't timed" {
  orders = List.filled(8, Order.pack(:orange)) + [Order.hook(:index)]
  receipt = run_home(orders, 0, each(1..=5))
  expect receipt.delivered == 8 and receipt.grams == 2400 and receipt.left_behind == 0
  expect receipt.seconds == run_home([], 0, 1).seconds
}

test "an order that's given at the last moment stops a hand that's already running" {
  receipt = run_home([:pack(:can), :hook(:ring)], each(30, 60, 73), 1)
  expect receipt.delivered == 1 and receipt.left_behind == 0 and receipt.seconds < 8.0
}

test "a ready-made load sets off at once" {
  var outing = Outing(:big_shop, 1)
  set_pace(edit outing, :walk)
  _ = outing.tick()
  expect not outing.world.carrier.is_waiting() and outing.world.carrier.x > carrier.start_x
}

test "a hand that's stopped at the last moment doesn't coast away from the bag" {
  var outing = Outing(:nothing, 1)
  outing.toggle_pace(:run)
  expect play(edit outing, 0.6) == []
  outing.order(:pack(:can))
  outing.toggle_pace(:run)
  expect play(edit outing, 3.0) == [] and outing.world.haul.grips == [:rack]
  outing.toggle_pace(:run)
  expect leave(edit outing) == [:took_last_bag(:middle)]
}

test "the hand waits for a bag that's being dragged from the rack, until it's on a finger" {
  var outing = with_last_can([])
  move_pointer(edit outing, vec(0.0, -42.0))
  expect outing.pick_up()
  outing.toggle_pace(:run)
  expect play(edit outing, 2.0) == []
  move_pointer(edit outing, outing.world.carrier.hand().crook(:index))
  outing.put_down()
  expect play(edit outing, 1.0) == []
  expect outing.world.carrier.is_waiting() and outing.world.carrier.x == carrier.start_x
  expect play(edit outing, 2.0) == []
  expect not outing.world.is_at_car() and outing.world.haul.grams_on(:index) == 1000
}

test "the hand waits for a grocery that's being dragged from the dock, and for a fallen one" {
  var outing = among(empty_handed(), [(:box, -6.0)])
  move_pointer(edit outing, vec(0.0, -12.0))
  expect outing.pick_up_new(:can)
  outing.toggle_pace(:run)
  expect play(edit outing, 2.0) == [] and outing.world.carrier.is_waiting()
  outing.put_down()
  expect play(edit outing, 0.7) == []
  move_pointer(edit outing, vec(60.0, -12.0))
  expect outing.pick_up() and play(edit outing, 1.0) == [] and outing.world.carrier.is_waiting()
  outing.put_down()
  expect outing.tick() == :took_last_bag(:middle)
  while outing.world.is_bag_rising() { expect outing.tick() is none }
  expect play(edit outing, 1.0) == []
  expect not outing.world.is_at_car() and outing.world.haul.grams_in(0) == 1000
}

// The pointer takes a grocery from wherever it is, and holds it over the open bag.
fn lift_over_bag(edit outing: Outing, grocery: Int) {
  move_pointer(edit outing, outing.world.motion.bodies[grocery].position)
  expect outing.pick_up() and outing.world.grasp.lifted == :grocery(grocery)
  move_pointer(edit outing, vec(0.0, -60.0))
}

test "the hand waits for a can that's lifted out of the open bag, or off the ground" {
  var outing = each(with_last_can([]), among(empty_handed(), [(:can, 60.0)]))
  lift_over_bag(edit outing, 0)
  outing.toggle_pace(:walk)
  expect play(edit outing, 3.0) == [] and outing.world.carrier.is_waiting()
  outing.put_down()
  expect leave(edit outing) == [:took_last_bag(:middle)]
  receipt = finish(edit outing)
  expect receipt.grams == 1000 and receipt.left_behind == 0 and receipt.seconds.is_near(16.7, 0.1)
}

test "the last bag stays on the rack while one of its cans is held, and then goes without it" {
  var outing = with_last_can([])
  outing.order(:pack(:can))
  expect play(edit outing, 1.0) == []
  lift_over_bag(edit outing, 1)
  outing.toggle_pace(:walk)
  expect play(edit outing, 3.0) == [] and outing.world.haul.grips == [:rack]
  move_pointer(edit outing, vec(110.0, -12.0))
  expect play(edit outing, 1.0) == []
  outing.put_down()
  expect leave(edit outing) == [:took_last_bag(:middle)]
  receipt = finish(edit outing)
  expect receipt.grams == 1000 and receipt.left_behind == 1
}

test "a grocery that's let fall beside an empty bag doesn't keep the hand waiting" {
  var outing = Outing(:nothing, 1)
  move_pointer(edit outing, vec(40.0, -120.0))
  expect outing.pick_up_new(:orange) and play(edit outing, 0.5) == []
  outing.put_down()
  outing.toggle_pace(:walk)
  while outing.world.is_at_car() {
    expect outing.tick() is none and not outing.world.carrier.is_waiting()
  }
}

test "groceries that are perched on an overfilled bag don't keep the hand waiting for ever" {
  set_time_limit(120s)
  var outing = Outing(:nothing, each(1, 2))
  order_all(edit outing, List.filled(14, Order.pack(each(Kind.all))))
  outing.toggle_pace(:walk)
  expect leave(edit outing).first() == :took_last_bag(:middle)
}

// A finger and Walk wait for what was dropped or thrown.

type Across = Int where -70 <= it <= 70
type Height = Int where 12 <= it <= 150
type Rise = Int where 0 <= it <= 80
type Aim = Int where -8 <= it <= 8
type Reaction = Int where 0 <= it <= 50

// A grocery is taken from the dock to `spot`, and the open bag may have a can in it already.
fn holding(kind: Kind, spot: Vec, has_can: Bool) -> Outing {
  var outing = Outing(:nothing, 1)
  if has_can { outing.order(:pack(:can)) }
  expect play_ticks(edit outing, 70) == []
  move_pointer(edit outing, spot)
  expect outing.pick_up_new(kind)
  outing
}

// The velocity that takes a grocery from `spot` up to `rise` above that or the mouth, whichever is
// higher, and brings it down over `aim`.
fn lob(spot: Vec, rise: F64, aim: F64) -> Vec {
  top = min(spot.y, -45.0) - rise
  (up, down) = ((2.0 * (spot.y - top) / gravity).sqrt(), (2.0 * (-35.0 - top) / gravity).sqrt())
  vec((aim - spot.x) / (up + down), -gravity * up)
}

// A finger or Walk is pressed `pause` ticks after the grocery is let go.
fn check_throw(kind: Kind, spot: Vec, velocity: Vec, has_can: Bool, pause: Int, is_walk: Bool) {
  var outing = holding(kind, spot, has_can)
  fling(edit outing, spot, velocity)
  expect play_ticks(edit outing, pause) == []

  // A grocery can miss or bounce out, so a bag that's left alone shows what this one should get.
  var alone = copy outing
  expect play_ticks(edit alone, 480) == []
  grams = alone.world.haul.grams_in(0)

  if is_walk { outing.toggle_pace(:walk) } else { outing.order(:hook(:middle)) }
  var reports = List<Report>()
  for _ in 0..480 {
    if outing.world.haul.grips[0] == :rack { reports += play_ticks(edit outing, 1) }
  }

  expect outing.world.haul.grams_on(:middle) == grams
  expect reports.has(:bag_is_empty) == (grams == 0 and not is_walk)
}

test "a finger or Walk takes the bag with whatever was dropped or thrown into it" (
  kind: Kind,
  from: (Across, Height),
  rise: Rise,
  aim: Aim,
  has_can: Bool,
  pause: Reaction,
  is_walk: Bool,
) {
  set_time_limit(240s)
  spot = vec(F64(from.0), -F64(from.1))
  check_throw(kind, spot, lob(spot, F64(rise), F64(aim)), has_can, pause, is_walk)
}

test "a finger or Walk waits for a can that's let go at rest, or lobbed from below the rim" {
  spot = each(vec(0.0, -45.0), vec(0.0, -130.0), vec(50.0, -15.0))
  velocity = if spot.x == 0.0 { vec(0.0, 0.0) } else { lob(spot, 40.0, 0.0) }
  check_throw(:can, spot, velocity, each(false, true), 0, each(false, true))
}

test "a finger doesn't wait for a grocery that's still held, wherever that is" (
  kind: Kind,
  at: (Across, Height),
  has_can: Bool,
  pause: Reaction,
) {
  var outing = holding(kind, vec(F64(at.0), -F64(at.1)), has_can)
  expect play_ticks(edit outing, pause) == []
  is_empty = outing.world.haul.grams_in(0) == 0
  outing.order(:hook(:index))
  expect play_ticks(edit outing, 1) == if is_empty { [Report.bag_is_empty] } else { [] }
  expect (outing.world.haul.grips[0] == :rack) == is_empty
}

type DropHeight = Int where 10 <= it <= 200
type HeadStart = Int where 0 <= it <= 70

// Run is pressed, and `head_start` ticks later an orange is dragged from the dock to `spot`.
fn check_drop(spot: Vec, head_start: Int, has_can: Bool) {
  var outing = Outing(:nothing, 1)
  if has_can { outing.order(:pack(:can)) }
  outing.toggle_pace(:run)
  _ = play_ticks(edit outing, head_start)
  move_pointer(edit outing, spot)
  expect outing.pick_up_new(:orange)
  for _ in 0..120 {
    move_pointer(edit outing, spot)
    expect outing.tick() is none
  }

  outing.put_down()

  // An orange can bounce right out again, so a hand that stays put shows what the bag would get.
  var staying = copy outing
  staying.toggle_pace(:run)
  expect play(edit staying, 4.0) == []
  grams = staying.world.haul.grams_in(0)
  expect leave(edit outing) == if grams > 0 { [Report.took_last_bag(:middle)] } else { [] }
  expect outing.world.haul.carried_grams() == grams
}

test "the bag waits for a grocery that's dragged from the dock, from however high it falls" (
  spot: (Aim, DropHeight),
  head_start: HeadStart,
  has_can: Bool,
) {
  set_time_limit(240s)
  check_drop(vec(F64(spot.0), -F64(spot.1)), head_start, has_can)
}

test "the bag waits for an orange that bounces up to its rim, and back in" {
  check_drop(vec(0.0, -107.0), 0, true)
}

test "the bag waits for a can that's lobbed at it from the side" {
  var outing = with_last_can([])
  outing.toggle_pace(:walk)
  move_pointer(edit outing, vec(110.0, -40.0))
  expect outing.pick_up_new(:can)
  for tick in 0..30 {
    move_pointer(edit outing, vec(110.0 - 0.9 * F64(tick), -40.0 - 2.5 * F64(tick)))
    expect outing.tick() is none
  }

  outing.put_down()
  expect outing.world.motion.bodies[1].position.x > 60.0
  expect leave(edit outing) == [:took_last_bag(:middle)]
  expect outing.world.haul.carried_grams() == 2000
}

test "the bag waits for a fallen can that has just been put in it, or let go over it" {
  var outing = among(empty_handed(), [(:can, 60.0)])
  move_pointer(edit outing, outing.world.motion.bodies[0].position)
  expect outing.pick_up()
  for height in [90.0, each(12.0, 90.0)] {
    move_pointer(edit outing, vec(0.0, -height))
    expect play(edit outing, 1.0) == []
  }

  outing.put_down()
  outing.toggle_pace(:run)
  expect leave(edit outing) == [:took_last_bag(:middle)]
  expect outing.world.haul.carried_grams() == 1000
}

// Everything waits for an open bag that has been off the rack.

test "a bag that's put back on the rack after Walk is hooked once it's there" {
  var outing = with_last_can([])
  move_pointer(edit outing, vec(0.0, -42.0))
  expect outing.pick_up()
  move_pointer(edit outing, vec(0.0, -100.0))
  outing.toggle_pace(:walk)
  expect play(edit outing, 1.0) == []
  outing.put_down()
  expect play(edit outing, 0.5) == [] and outing.world.haul.grips == [:rack]
  expect leave(edit outing) == [:took_last_bag(:middle)]
  expect outing.world.haul.carried_grams() == 1000
}

// The open bag is dragged by its handles to `spot`, and is still held there.
fn with_bag_lifted(spot: Vec) -> Outing {
  var outing = Outing(:nothing, 1)
  outing.order(:pack(:can))
  expect play(edit outing, 1.0) == []
  move_pointer(edit outing, vec(0.0, -42.0))
  expect outing.pick_up()
  move_pointer(edit outing, spot)
  expect play(edit outing, 1.0) == []
  outing
}

test "groceries don't miss a bag that's still on its way back to the rack" {
  var outing = with_bag_lifted(vec(0.0, -100.0))
  outing.put_down()
  order_all(edit outing, [:pack(:orange), :pack(:can)])
  expect play(edit outing, 4.0) == []
  expect outing.world.haul.grips == [:rack] and outing.world.haul.count_at(:bag(0)) == 3
}

type OverRack = Int where -10 <= it <= 10
type BagHeight = Int where 20 <= it <= 130

// A quick flick leaves the bag well behind the pointer.
test "wherever the open bag is taken and put back, what's ordered before or after lands in it" (
  away: (Swing, BagHeight),
  back: (OverRack, BagHeight),
  pauses: (Pause, Pause),
) {
  set_time_limit(240s)
  var outing = with_bag_lifted(vec(F64(away.0), -F64(away.1)))
  outing.order(:pack(:orange))
  move_pointer(edit outing, vec(F64(back.0), -F64(back.1)))
  _ = play_ticks(edit outing, pauses.0)
  outing.put_down()
  _ = play_ticks(edit outing, pauses.1)
  outing.order(:pack(:can))
  _ = play(edit outing, 4.0)
  expect outing.world.haul.grips == [:rack]
  expect outing.world.haul.groceries[1..].map(grocery => grocery.place) == [:bag(0), :bag(0)]
}

// The rest are played on the page.

test "the hand waits for eight oranges and their bag, and then runs by itself" with test_tabs {
  set_time_limit(180s)
  tab = after_typing("o o o o o o o o 1 r")
  wait(1.5s)
  expect tab.is_visible("10 m to the door")
    and tab.is_visible("Stop")
    and tab.is_enabled("Pack can")
  expect status(tab) == "Waiting at the car to finish packing."
  expect becomes_true(5s, () => tab.is_disabled("Pack can"))
  expect tally(tab) == ["2.4 kg", "8", "0", "0"] and finger_loads(tab)[0] == "2.4 kg"
  expect not status(tab).contains("Waiting")
  expect becomes_true(10s, () => tab.is_visible(role(:dialog)))
  expect tab.texts(css(".goods div")) == ["8 Oranges 2.4 kg", "Brought in 2.4 kg"]
  expect tab.texts(css(".damage dd")) == ["0", "0", "0", "0", "7.4 s"]
}

test "Stop calls off the departure, and leaves the orders" with test_tabs {
  set_time_limit(120s)
  tab = after_typing("o o o o o o o o 1 r")
  wait(1.5s)
  tab.press("r")
  wait(10s)
  expect tally(tab) == ["2.4 kg", "8", "0", "0"] and finger_loads(tab)[0] == "2.4 kg"
  expect tab.is_visible("10 m to the door") and tab.is_visible("Run") and tab.is_enabled("Pack can")
  expect not status(tab).contains("Waiting")
}

test "an order that's refused doesn't hold up the hand" with test_tabs {
  set_time_limit(180s)
  tab = after_typing("1 w")
  wait(100ms)
  expect status(tab) == "Put something in the open bag first."
  expect becomes_true(17s, () => tab.is_visible(role(:dialog)))
  expect tab.texts(css(".receipt h2")) == ["You forgot to shop."]
}

test "a refusal doesn't hide why the hand is waiting" with test_tabs {
  tab = after_typing("1 o o 1 w")
  wait(200ms)
  expect status(tab) == "Put something in the open bag first. Waiting at the car to finish packing."
}

test "no new bag opens while a hanging one is held by the rack, and Walk waits for that"
    with test_tabs {
  set_time_limit(240s)
  tab = after_typing("")
  tab.key_down("left")
  wait(1s)
  press_all(tab, "c 1 c w")
  wait(10s)
  expect grocery_count(tab) == 1 and not tab.has_text(css(".hook h2"), "in the open bag")
  expect status(tab) == "Waiting at the car to finish packing."
  tab.key_up("left")
  expect_taken_by(tab, "middle")
  expect_one_trip(tab, "2.0 kg")
  expect time_on_receipt(tab) == "16.7 s"
}

test "the hand waits for a can that's been lifted out of the open bag, and then brings it"
    with test_tabs {
  set_time_limit(180s)
  tab = after_typing("c")
  wait(1s)
  point_at(tab, -9.0, -7.0)
  tab.pointer_down()
  point_at(tab, 0.0, -60.0)
  tab.press("w")
  wait(3s)
  expect tab.is_enabled("Pack can") and status(tab) == "Waiting at the car to finish packing."
  expect tab.is_visible("0.0 kg in the open bag")
  tab.pointer_up()
  expect_taken_by(tab, "middle")
  expect_one_trip(tab, "1.0 kg")
  expect time_on_receipt(tab) == "16.7 s"
}

fn drop_can_at(tab: BrowserTab, x: F64, y: F64) {
  drag_from_dock(tab, "can", x, y)
  wait(500ms)
  tab.pointer_up()
}

test "a finger waits for a can that has just been dropped in the bag, and not for one beside it"
    with test_tabs {
  set_time_limit(120s)
  refusal = "Put something in the open bag first."
  tab = after_typing("")
  drop_can_at(tab, 0.0, -28.0)
  wait(100ms)
  tab.press("1")
  for _ in 0..40 {
    wait(50ms)
    expect status(tab) != refusal
  }

  expect finger_loads(tab) == ["1.0 kg", "0.0 kg", "0.0 kg", "0.0 kg"]
  tab.click("Start over")
  drop_can_at(tab, 110.0, -40.0)
  tab.press("1")
  wait(50ms)
  expect status(tab) == refusal and bag_count(tab) == 0
}

test "a finger waits for a can that's falling from high up, though an orange was ordered since"
    with test_tabs {
  set_time_limit(120s)
  tab = after_typing("")
  drop_can_at(tab, 0.0, -100.0)
  press_all(tab, "o 1")
  wait(4s)
  expect finger_loads(tab)[0] == "1.3 kg" and tab.is_visible("0.0 kg in the open bag")
}
