// What setting off does with the open bag, over a whole trip.
import ./carrier { Pace }
import ./geometry { Vec, vec }
import ./goods { Kind }
import ./loads
import ./outing { Outing, among, move_pointer, order_all, play, play_ticks }
import ./packer { Order, Report }
import ./receipt { Receipt }
import ./world { World, carrying, empty_handed, snap }

// The hand has these bags, and the open one has a can that has landed.
fn with_last_can(bags: [(Finger, List<Kind>)]) -> Outing {
  var outing = among(carrying(bags), [])
  outing.order(:pack(:can))
  expect play(edit outing, 1.0) == []
  outing
}

// Returns the reports, in the tick in which the car is left.
fn leave(edit outing: Outing) -> List<Report> {
  var reports = List<Report>()
  for _ in 0..20 * 120 {
    reports += play_ticks(edit outing, 1)
    if not outing.world.is_at_car() { return reports }
  }

  panic("the hand never left the car")
}

fn receipt_at_door(edit outing: Outing) -> Receipt {
  while not outing.world.carrier.is_at_door() { expect outing.tick() is none }
  Receipt(outing.world.haul, outing.world.carrier.seconds_out)
}

expect taker(carrying([]).haul) == :middle
expect taker(carrying([(:middle, [:can])]).haul) == :index
expect taker(carrying([(:index, [:can]), (:middle, [:can, :can])]).haul) == :index

expect taker(carrying([(:index, [:melon]), (:middle, [:melon]), (:ring, [:can, :can])]).haul)
  == :middle

test "if every finger is overloaded, the one that's least so takes the bag" {
  heavy: List<Kind> = [:melon, :melon]
  bags = [
    (Finger.index, heavy),
    (Finger.middle, heavy + [Kind.can]),
    (Finger.ring, heavy),
    (:little, [:melon]),
  ]
  expect taker(carrying(bags).haul) == :little
}

test "a finger that has two bags is passed over, however light they are" {
  var outing = with_last_can([(:middle, [:orange]), (:middle, [:orange]), (:index, [:milk])])
  outing.toggle_pace(:walk)
  expect leave(edit outing) == [:took_last_bag(:ring)]
  expect outing.world.haul.grams_on(:ring) == 1000
}

test "with two bags on every finger, the hand sets off without the last one, and says so once" {
  var outing =
    with_last_can(List.filled_by(8, i => (Finger.all[i % 4], List.filled(1, Kind.orange))))
  outing.toggle_pace(:walk)
  expect outing.tick() is none and not outing.world.carrier.is_waiting()
  expect leave(edit outing) == [:left_last_bag]

  // Room that's made once the car has been left comes too late.
  outing.drop_bag(0)
  expect play(edit outing, 1.0) == [] and outing.world.haul.grips[8] == :rack
}

test "the last bag comes along at either pace, and the wait isn't timed" {
  pace = each(Pace.walk, :run)
  var outing = Outing(:nothing, each(1..=3)), unladen = Outing(:nothing, 1)
  order_all(edit outing, [:pack(:can), :pack(:can)])
  outing.toggle_pace(pace)
  unladen.toggle_pace(pace)
  expect leave(edit outing) == [:took_last_bag(:middle)] and outing.world.has_arrived(0)
  receipt = receipt_at_door(edit outing)
  expect receipt.grams == 2000 and receipt.verdict() == "One trip!"
  expect receipt.seconds == receipt_at_door(edit unladen).seconds
}

test "the finger is chosen after the orders that came later than Walk" {
  var outing = Outing(:nothing, 1)
  outing.order(:pack(:melon))
  outing.toggle_pace(:walk)
  order_all(edit outing, [:hook(:middle), :pack(:can)])
  expect leave(edit outing) == [:took_last_bag(:index)]
  expect Finger.all.map(finger => outing.world.haul.grams_on(finger)) == [1000, 4000, 0, 0]
}

test "what's packed while the last bag is on its way comes too, in a bag of its own" {
  var outing = with_last_can([])
  outing.toggle_pace(:walk)
  expect outing.tick() == :took_last_bag(:middle)
  outing.order(:pack(:orange))
  expect leave(edit outing) == [:took_last_bag(:index)]
  expect outing.world.haul.carried_grams() == 1300
}

test "an empty bag stays on the rack with no delay, and what's on the ground stays there" {
  var outing = among(loads.packed(:usual, 1), [(:can, 60.0)])
  grips = copy outing.world.haul.grips
  outing.toggle_pace(:walk)
  while outing.world.is_at_car() {
    expect outing.tick() is none and not outing.world.carrier.is_waiting()
  }

  expect outing.world.haul.grips == grips and outing.world.haul.count_at(:ground) == 1
}

test "a worn bag comes along as worn as it was" {
  var world = copy with_last_can([]).world
  snap(edit world, 0, :left)
  var outing = among(world, [])
  worn = copy outing.world.haul.bags[0]
  outing.toggle_pace(:walk)
  expect leave(edit outing) == [:took_last_bag(:middle)]
  expect outing.world.haul.bags[0] == worn and outing.world.haul.carried_grams() == 1000
}

test "Stop leaves a bag that's on its way on its finger" {
  var outing = with_last_can([])
  outing.toggle_pace(:run)
  expect outing.tick() == :took_last_bag(:middle)
  outing.toggle_pace(:run)
  expect play(edit outing, 3.0) == [] and outing.world.is_at_car()
  expect outing.world.haul.grams_on(:middle) == 1000 and outing.world.has_arrived(0)
}

test "a hand that's stopped at the last moment doesn't coast away from the bag" {
  var outing = Outing(:nothing, 1)
  outing.toggle_pace(:run)
  expect play(edit outing, 0.6) == []
  outing.order(:pack(:can))
  outing.toggle_pace(:run)
  expect play(edit outing, 3.0) == [] and outing.world.haul.grips == [:rack]
  outing.toggle_pace(:run)
  expect leave(edit outing) == [:took_last_bag(:middle)]
}

type Across = Int where -8 <= it <= 8
type Height = Int where 10 <= it <= 200
type HeadStart = Int where 0 <= it <= 70

// Run is pressed, and `head_start` ticks later an orange is dragged from the dock to `spot`.
fn check_drop(spot: Vec, head_start: Int, has_can: Bool) {
  var outing = Outing(:nothing, 1)
  if has_can { outing.order(:pack(:can)) }
  outing.toggle_pace(:run)
  _ = play_ticks(edit outing, head_start)
  move_pointer(edit outing, spot)
  expect outing.pick_up_new(:orange)
  for _ in 0..120 {
    move_pointer(edit outing, spot)
    expect outing.tick() is none
  }

  outing.put_down()

  // An orange can bounce right out again, so a hand that stays put shows what the bag would get.
  var staying = copy outing
  staying.toggle_pace(:run)
  expect play(edit staying, 4.0) == []
  grams = staying.world.haul.grams_in(0)
  expect leave(edit outing) == if grams > 0 { [Report.took_last_bag(:middle)] } else { [] }
  expect outing.world.haul.carried_grams() == grams
}

test "the bag waits for a grocery that's dragged from the dock, from however high it falls" (
  spot: (Across, Height),
  head_start: HeadStart,
  has_can: Bool,
) {
  set_time_limit(240s)
  check_drop(vec(F64(spot.0), -F64(spot.1)), head_start, has_can)
}

test "the bag waits for an orange that bounces up to its rim, and back in" {
  check_drop(vec(0.0, -107.0), 0, true)
}

test "the bag waits for a can that's lobbed at it from the side" {
  var outing = with_last_can([])
  outing.toggle_pace(:walk)
  move_pointer(edit outing, vec(110.0, -40.0))
  expect outing.pick_up_new(:can)
  for tick in 0..30 {
    move_pointer(edit outing, vec(110.0 - 0.9 * F64(tick), -40.0 - 2.5 * F64(tick)))
    expect outing.tick() is none
  }

  outing.put_down()
  expect outing.world.motion.bodies[1].position.x > 60.0
  expect leave(edit outing) == [:took_last_bag(:middle)]
  expect outing.world.haul.carried_grams() == 2000
}

test "the bag waits for a fallen can that has just been put in it, or let go over it" {
  var outing = among(empty_handed(), [(:can, 60.0)])
  move_pointer(edit outing, outing.world.motion.bodies[0].position)
  expect outing.pick_up()
  for height in [90.0, each(12.0, 90.0)] {
    move_pointer(edit outing, vec(0.0, -height))
    expect play(edit outing, 1.0) == []
  }

  outing.put_down()
  outing.toggle_pace(:run)
  expect leave(edit outing) == [:took_last_bag(:middle)]
  expect outing.world.haul.carried_grams() == 1000
}

test "a grocery that's let fall beside an empty bag doesn't keep the hand waiting" {
  var outing = Outing(:nothing, 1)
  move_pointer(edit outing, vec(40.0, -120.0))
  expect outing.pick_up_new(:orange) and play(edit outing, 0.5) == []
  outing.put_down()
  outing.toggle_pace(:walk)
  while outing.world.is_at_car() {
    expect outing.tick() is none and not outing.world.carrier.is_waiting()
  }
}

test "a bag that's put back on the rack after Walk is hooked once it's there" {
  var outing = with_last_can([])
  move_pointer(edit outing, vec(0.0, -42.0))
  expect outing.pick_up()
  move_pointer(edit outing, vec(0.0, -100.0))
  outing.toggle_pace(:walk)
  expect play(edit outing, 1.0) == []
  outing.put_down()
  expect play(edit outing, 0.5) == [] and outing.world.haul.grips == [:rack]
  expect leave(edit outing) == [:took_last_bag(:middle)]
  expect outing.world.haul.carried_grams() == 1000
}

test "groceries that are perched on an overfilled bag don't keep the hand waiting for ever" {
  set_time_limit(120s)
  var outing = Outing(:nothing, each(1, 2))
  order_all(edit outing, List.filled(14, Order.pack(each(Kind.all))))
  outing.toggle_pace(:walk)
  expect leave(edit outing).first() == :took_last_bag(:middle)
}

// The pointer takes a grocery from wherever it is, and holds it over the open bag.
fn lift_over_bag(edit outing: Outing, grocery: Int) {
  move_pointer(edit outing, outing.world.motion.bodies[grocery].position)
  expect outing.pick_up() and outing.world.grasp.lifted == :grocery(grocery)
  move_pointer(edit outing, vec(0.0, -60.0))
}

test "the hand waits for a can that's lifted out of the open bag, or off the ground" {
  var outing = each(with_last_can([]), among(empty_handed(), [(:can, 60.0)]))
  lift_over_bag(edit outing, 0)
  outing.toggle_pace(:walk)
  expect play(edit outing, 3.0) == [] and outing.world.carrier.is_waiting()
  outing.put_down()
  expect leave(edit outing) == [:took_last_bag(:middle)]
  receipt = receipt_at_door(edit outing)
  expect receipt.grams == 1000 and receipt.left_behind == 0 and receipt.seconds.is_near(16.7, 0.1)
}

test "the last bag stays on the rack while one of its cans is held, and then goes without it" {
  var outing = with_last_can([])
  outing.order(:pack(:can))
  expect play(edit outing, 1.0) == []
  lift_over_bag(edit outing, 1)
  outing.toggle_pace(:walk)
  expect play(edit outing, 3.0) == [] and outing.world.haul.grips == [:rack]
  move_pointer(edit outing, vec(110.0, -12.0))
  expect play(edit outing, 1.0) == []
  outing.put_down()
  expect leave(edit outing) == [:took_last_bag(:middle)]
  receipt = receipt_at_door(edit outing)
  expect receipt.grams == 1000 and receipt.left_behind == 1
}

test "packing after Stop isn't timed" {
  var outing = Outing(:nothing, 1)
  outing.toggle_pace(:walk)
  expect play(edit outing, 0.2) == []
  outing.toggle_pace(:walk)
  outing.order(:pack(:can))
  expect play(edit outing, 30.0) == []
  outing.toggle_pace(:walk)
  expect leave(edit outing) == [:took_last_bag(:middle)]
  receipt = receipt_at_door(edit outing)
  expect receipt.grams == 1000 and 16.5 <= receipt.seconds <= 17.2
}

test "a stop on the path is timed" {
  var outing = with_last_can([])
  outing.toggle_pace(:walk)
  expect leave(edit outing) == [:took_last_bag(:middle)]
  for seconds in [2.0, 5.0] {
    expect play(edit outing, seconds) == []
    outing.toggle_pace(:walk)
  }

  expect receipt_at_door(edit outing).seconds.is_near(21.7, 0.1)
}

test "the hand waits for a bag that's being dragged from the rack, until it's on a finger" {
  var outing = with_last_can([])
  move_pointer(edit outing, vec(0.0, -42.0))
  expect outing.pick_up()
  outing.toggle_pace(:run)
  expect play(edit outing, 2.0) == []
  move_pointer(edit outing, outing.world.carrier.hand().crook(:index))
  outing.put_down()
  expect play(edit outing, 1.0) == []
  expect outing.world.carrier.is_waiting() and outing.world.carrier.x == carrier.start_x
  expect play(edit outing, 2.0) == []
  expect not outing.world.is_at_car() and outing.world.haul.grams_on(:index) == 1000
}

test "the hand waits for a grocery that's being dragged from the dock, and for a fallen one" {
  var outing = among(empty_handed(), [(:box, -6.0)])
  move_pointer(edit outing, vec(0.0, -12.0))
  expect outing.pick_up_new(:can)
  outing.toggle_pace(:run)
  expect play(edit outing, 2.0) == [] and outing.world.carrier.is_waiting()
  outing.put_down()
  expect play(edit outing, 0.7) == []
  move_pointer(edit outing, vec(60.0, -12.0))
  expect outing.pick_up() and play(edit outing, 1.0) == [] and outing.world.carrier.is_waiting()
  outing.put_down()
  expect outing.tick() == :took_last_bag(:middle)
  while outing.world.is_bag_rising() { expect outing.tick() is none }
  expect play(edit outing, 1.0) == []
  expect not outing.world.is_at_car() and outing.world.haul.grams_in(0) == 1000
}
