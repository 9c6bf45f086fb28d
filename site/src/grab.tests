// What G does.
import test_tabs { BrowserTab, becomes_true, css, role, wait }
import ./bag { Side, skin_start }
import ./body { Body }
import ./carrier { Pace }
import ./geometry { vec }
import ./goods { Kind }
import ./haul { Place, Tally }
import ./outing { Outing, among, move_pointer, order_all, outing_in, play, play_ticks }
import ./packer { Report }
import ./screen { after_typing, drag_from_dock, finger_loads, press_all, status, tally }
import ./world { carrying, empty_handed, hanging, run, stand, tear }

// Which grocery is chosen, and which bag.

// Which is taken, of cans that lie this far up the path from the hand.
fn nearest_of(offsets: [F64], held: Int? = none) -> Int? {
  var haul = Haul(), motion = Motion {}
  for i, offset in offsets {
    haul.add_grocery(:can)
    haul.move(i, :ground)
    motion.bodies.push(Body(:can, vec(500.0 + offset, -30.0)))
  }

  nearest(haul, motion, 500.0, held)
}

expect nearest_of([]) is none and nearest_of([100.5, -100.5]) is none
expect nearest_of([100.0]) == 0 and nearest_of([101.0, -100.0]) == 1
expect nearest_of([60.0, -20.0, 21.0]) == 1 and nearest_of([-60.0, 30.0, -30.0]) == 1
expect nearest_of([10.0, 20.0], held: 0) == 1 and nearest_of([10.0], held: 0) is none

test "a grocery isn't taken from a bag until that has fallen and landed" {
  var world = hanging([:can, :can, :can, :can])
  expect not has_fallen(world.haul, world.motion, 0)
  expect world.grip(0, :loose)
  run(edit world, 0.1)
  expect not has_fallen(world.haul, world.motion, 0)
  run(edit world, 3.0)
  expect world.haul.groceries[0].place == :bag(0) and has_fallen(world.haul, world.motion, 0)
  expect world.grip(0, :lifted) and not has_fallen(world.haul, world.motion, 0)
}

expect lightest_bag(empty_handed().haul) is none

expect lightest_bag(
  carrying([(:index, [:box]), (:little, [:can]), (:ring, [:milk])], has_open_bag: true).haul
) == 1

expect lightest_bag(
  carrying([(:little, [:can]), (:middle, [:can]), (:middle, [:can])], has_open_bag: true).haul
) == 1

test "a bag with a snapped handle or a hole is passed over" {
  var world = carrying([(:index, [:orange]), (:ring, [:melon])], has_open_bag: true)
  strand = each(Int(Side.left.first_strand), Int(Side.right.first_strand), skin_start + 13)
  tear(edit world, 0, strand)
  expect lightest_bag(world.haul) == 1
  tear(edit world, 1, strand)
  expect lightest_bag(world.haul) is none
}

// The grocery's flight to its bag.

type Spot = Int where 170 <= it <= 820
type Offset = Int where -99 <= it <= 99

// A bag flaps at a run, so a grocery that has got in can still bounce out.
test "at any pace, a fetched grocery travels through the air and gets into its bag" (
  kind: Kind,
  pace: Pace,
  spot: Spot,
  offset: Offset,
) {
  set_time_limit(240s)
  var world = carrying([(:middle, [:can])], has_open_bag: true)
  stand(edit world, kind, F64(spot))
  world.carrier.pace = if pace == :stand { :run } else { pace }
  while world.motion.bodies[1].position.x - world.carrier.x > F64(offset) { world.tick() }
  world.carrier.pace = pace
  world.fetch(1, 0)
  start = copy world.ticks
  loop {
    was = copy world.motion.bodies[1].position
    world.tick()
    expect (world.motion.bodies[1].position - was).length() < 8.0
    if world.haul.groceries[1].place != :air or world.ticks > start + 240 { break }
  }

  expect world.haul.groceries[1].place == :bag(0) and world.ticks > start + 60
}

test "a fetched grocery goes over what's standing in its way" {
  var world = empty_handed()
  for (kind, x) in [(Kind.box, 84.0), (:milk, 70.0), (:box, 40.0)] { stand(edit world, kind, x) }
  run(edit world, 1.0)
  before = copy world.motion.bodies
  world.fetch(0, 0)
  run(edit world, 2.0)
  expect world.haul.groceries.map(grocery => grocery.place) == [:bag(0), :ground, :ground]
  expect every i in 1..3 {
    (world.motion.bodies[i].position - before[i].position).length() < 0.5
  }
}

test "the pointer can catch a fetched grocery, and it's then the pointer's alone" {
  var world = empty_handed()
  stand(edit world, :can, 120.0)
  world.fetch(0, 0)
  run(edit world, each(0.0, 0.3, 0.7, 0.9))
  var outing = outing_in(world)
  move_pointer(edit outing, outing.world.motion.bodies[0].position)
  expect outing.pick_up()
  expect outing.world.grasp.lifted == :grocery(0) and outing.world.grabbed is none
  outing.point_at(vec(60.0, -20.0))
  expect play(edit outing, 1.0) == []
  outing.put_down()
  expect play(edit outing, 1.0) == []
  expect outing.world.haul.groceries[0].place == :ground
}

test "the pointer can pick up and put down something else while a grocery is fetched" {
  var world = empty_handed()
  for x in [60.0, 120.0] { stand(edit world, :can, x) }
  world.fetch(0, 0)
  var outing = outing_in(world)
  move_pointer(edit outing, outing.world.motion.bodies[1].position)
  expect outing.pick_up() and play(edit outing, 0.2) == []
  expect outing.world.haul.count_at(:air) == 2
  outing.put_down()
  expect play(edit outing, 2.0) == [] and places(outing) == [:bag(0), :ground]
}

// A press of G, among the orders or past the car.

fn places(outing: Outing) -> List<Place> { outing.world.haul.groceries.map(it => it.place) }

test "at the car, G takes the nearest grocery each time, and none that's over a meter away" {
  var outing = among(empty_handed(), [(:box, 120.0), (:milk, 60.0), (:can, 20.0)])
  for grams in [1000, 3100] {
    expect outing.grab() is none and play(edit outing, 3.0) == []
    expect outing.world.haul.grams_in(0) == grams
  }

  expect outing.grab() is none and play(edit outing, 3.0) == [:nothing_in_reach]
  expect outing.world.haul.tally() == Tally { bagged: 2, in_air: 0, on_ground: 1 }
}

test "reach is measured from where the hand rests, and not from where it's swung to" {
  var outing = among(empty_handed(), [(:box, 95.0), (:can, -20.0)])
  outing.aim_hand(vec(95.0, 0.0))
  expect play(edit outing, 1.0) == [] and outing.grab() is none and play(edit outing, 2.0) == []
  expect places(outing) == [:ground, :bag(0)]
}

test "G waits its turn, and chooses its grocery when that comes" {
  var world = empty_handed()
  world.add_hanging_bag(:ring, [:milk])
  var outing = among(world, [(:box, 90.0)])
  order_all(edit outing, [:pack(:can), :hook(:index)])
  expect outing.grab() is none
  outing.drop_bag(1)
  expect play(edit outing, 5.0) == []
  expect places(outing) == [:bag(2), :ground, :bag(0)] and outing.world.haul.grips[2] == :rack
}

test "G stops a hand that's setting off, until its grocery is in the open bag" {
  var outing = among(empty_handed(), [(:can, 60.0)])
  outing.toggle_pace(:run)
  expect play(edit outing, each(0.0, 0.3, 0.6)) == [] and outing.grab() is none
  var reports = List<Report>()
  for _ in 0..5 * 120 {
    reports += play_ticks(edit outing, 1)
    expect outing.world.is_at_car() or places(outing) == [:bag(0)]
  }

  expect not outing.world.is_at_car() and reports == [:took_last_bag(:middle)]
}

test "G works when all 64 groceries are out" {
  litter = List.filled_by(64, i => (Kind.can, 20.0 + 10.0 * F64(i)))
  var outing = among(empty_handed(), litter)
  expect outing.grab() is none and play(edit outing, 2.0) == []
  expect outing.world.haul.tally() == Tally { bagged: 1, in_air: 0, on_ground: 63 }
}

// An orange hangs from the ring finger, and so many bags are left, counting the open one.
fn with_bags_left(count: Int) -> World {
  var world = World(1)
  world.add_hanging_bag(:ring, [:orange])
  for _ in 0..13 - count {
    expect world.grip(world.add_bag(base: vec(-200.0, 0.0)), :loose)
  }

  world
}

test "once the bags have run out, G isn't an order, and takes one grocery at a time" {
  var outing = among(with_bags_left(0), [(:can, 30.0), (:box, 60.0)])
  outing.toggle_pace(:walk)
  expect outing.grab() is none and play(edit outing, 0.3) == []
  expect not outing.world.carrier.is_waiting() and outing.world.is_at_car()
  on_its_way = copy outing.world.grabbed
  expect outing.grab() is none and outing.world.grabbed == on_its_way
  expect play(edit outing, 3.0) == [] and places(outing) == [:bag(0), :bag(0), :ground]
}

test "a G that's waiting when the bags run out keeps its turn, and goes to a bag on the hand" {
  var outing = among(with_bags_left(1), [(:can, 30.0)])
  order_all(edit outing, [:pack(:milk), :hook(:index), :pack(:box)])
  expect outing.grab() is none and play(edit outing, 5.0) == [:out_of_bags]
  expect outing.world.haul.carried_grams() == 3400
}

// The hand has stopped a little way past the car, with cans 60 and 80 cm from where it started.
fn past_the_car(world: World) -> Outing {
  var outing = among(world, [(:can, 60.0), (:can, 80.0)])
  for _ in 0..2 {
    outing.toggle_pace(:walk)
    expect play(edit outing, 0.8) == []
  }

  expect not outing.world.is_at_car()
  outing
}

test "past the car, the bag on the rack is no use to G, and nothing moves" {
  var outing = past_the_car(empty_handed())
  before = outing.world.motion.bodies.map(body => body.position)
  expect outing.grab() == :no_sound_bag and play(edit outing, 2.0) == []
  expect outing.world.motion.bodies.map(body => body.position) == before
}

test "G leaves the pointer what it's holding, even if that was only just picked up" {
  var world = empty_handed()
  world.add_hanging_bag(:ring, [])
  var outing = past_the_car(world)
  move_pointer(edit outing, outing.world.motion.bodies[0].position)
  expect outing.pick_up() and outing.grab() is none and play(edit outing, 2.0) == []
  expect outing.world.grasp.lifted == :grocery(0) and places(outing) == [:air, :bag(1)]
  expect outing.grab() == :nothing_in_reach
}

// The rest are played on the page.

// Presses Enter on the bars of the bag of this weight, and lets it land.
fn drop(tab: BrowserTab, weight: Str) {
  tab.press_in(css("[aria-label^='Drop the {weight} bag']"), "enter")
  wait(4s)
}

// A can and a milk have been hung, and dropped.
fn after_a_spill() -> BrowserTab {
  tab = after_typing("c m 1")
  wait(3s)
  drop(tab, "3.1 kg")
  tab
}

test "a spill at the car is rescued with keys alone, and the hand waits for it" with test_tabs {
  set_time_limit(180s)
  tab = after_a_spill()
  expect status(tab) == "Press G or drag what fell into the open bag, or start over."
  press_all(tab, "g g 2 w")
  wait(500ms)
  expect tally(tab)[2] == "1"
  expect status(tab) == "Waiting at the car to finish packing."
  expect becomes_true(8s, () => tab.is_disabled("Pack can"))
  expect tally(tab) == ["3.1 kg", "2", "0", "0"] and finger_loads(tab)[1] == "3.1 kg"
  expect becomes_true(20s, () => tab.is_visible(role(:dialog)))
  expect tab.texts(css(".goods div")) == ["1 Can 1.0 kg", "1 Milk 2.1 kg", "Brought in 3.1 kg"]
  expect tab.texts(css(".damage div"))[0] == "Left behind 0"
}

test "G that's held down is one press" with test_tabs {
  set_time_limit(120s)
  tab = after_a_spill()
  tab.key_down("g")
  for _ in 0..6 {
    wait(500ms)
    tab.key_repeat("g")
  }

  expect tab.is_visible("1.0 kg in the open bag") or tab.is_visible("2.1 kg in the open bag")
}

test "G takes the can and then the milk, and can't reach the box" with test_tabs {
  set_time_limit(180s)
  tab = after_typing("")
  for (name, x, y) in [("can", 86.0, -11.0), ("milk", 126.0, -17.0), ("box", 186.0, -18.0)] {
    drag_from_dock(tab, name, x, y)
    wait(700ms)
    tab.pointer_up()
    wait(300ms)
  }

  for weight in ["1.0 kg", "3.1 kg"] {
    tab.press("g")
    wait(3s)
    expect tab.is_visible("{weight} in the open bag")
  }

  tab.press("g")
  wait(100ms)
  expect status(tab) == "Nothing within reach."
  expect tally(tab)[1..] == ["2", "0", "1"]
}

fn walk_until(tab: BrowserTab, meters: Int) {
  tab.press("w")
  expect becomes_true(15s, () => tab.is_visible("{meters} m to the door"))
  tab.press("w")
}

// Packs by these keys, stops 8 m from the door, and drops the bag with the can.
fn with_can_dropped(keys: Str) -> BrowserTab {
  tab = after_typing(keys)
  walk_until(tab, 8)
  drop(tab, "1.0 kg")
  tab
}

test "on the path, G puts a dropped can in the bag on the hand, standing or walking"
    with test_tabs {
  set_time_limit(180s)
  tab = with_can_dropped("o 1 c 4")
  expect status(tab).contains("Press G")
  if each(false, true) { tab.press("w") }
  tab.press("g")
  wait(3s)
  expect tally(tab) == ["1.3 kg", "2", "0", "0"] and finger_loads(tab)[0] == "1.3 kg"
}

// Presses G, and sees that it's refused and that nothing moves.
fn expect_refusal(tab: BrowserTab, sentence: Str) {
  before = tally(tab)
  tab.press("g")
  for _ in 0..10 {
    wait(200ms)
    expect status(tab) == sentence and tally(tab) == before
  }
}

test "two meters on, the can is out of reach" with test_tabs {
  set_time_limit(180s)
  tab = with_can_dropped("o 1 c 4")
  walk_until(tab, 6)
  expect_refusal(tab, "Nothing within reach.")
  expect tally(tab)[0] == "0.3 kg"
}

test "with no bag on the hand, the can stays where it is" with test_tabs {
  set_time_limit(180s)
  expect_refusal(with_can_dropped("c 1"), "No bag can take that.")
}
