import test_tabs { BrowserTab, becomes_true, css, wait }
import ./bag { Side }
import ./carrier { Pace }
import ./geometry { Vec }
import ./goods { Kind }
import ./loads
import ./net { tip_of }
import ./screen {
  after_typing, finger_loads, opened, press_all, receipt_at_door, status, wait_to_leave,
}
import ./tiring { with_numb_pinky }
import ./world { World, carrying, run, set_off, snap }

// Each bag has one grocery, and the hand has just left the car.
fn on_path(bags: [(Finger, Kind)]) -> World {
  var world = carrying(bags.map(((finger, kind)) => (finger, List.filled(1, kind))))
  run(edit world, 2.0)
  set_off(edit world)
  world
}

fn pass_bag(edit world: World, from: Finger, to: Finger) {
  expect world.press_finger(from) is none and world.haul.chosen == from
  expect world.press_finger(to) is none and world.haul.chosen is none
}

fn bags_by_finger(world: World) -> List<List<Int>> {
  Finger.all.map(finger => world.haul.bags_on(finger))
}

test "the heavier bag is passed, and the lighter comes back only from a finger that has two" {
  var world = on_path([(:index, :can), (:index, :melon), (:middle, :milk), (:middle, :orange)])
  pass_bag(edit world, :index, :middle)
  expect bags_by_finger(world) == [[0, 3], [1, 2], [], []]
  pass_bag(edit world, :middle, :ring)
  pass_bag(edit world, :index, :ring)
  expect bags_by_finger(world) == [[3], [2], [0, 1], []]
}

test "a tie goes to the older bag, both ways, whichever came to the finger first" {
  var world = on_path([(:ring, :can), (:index, :can), (:little, :box), (:little, :box)])
  pass_bag(edit world, :ring, :index)
  pass_bag(edit world, :index, :little)
  expect bags_by_finger(world) == [[1, 2], [], [], [0, 3]]
}

test "an empty finger isn't chosen, and a second press on the chosen one moves nothing" {
  var world = on_path([(:index, :can)])
  before = copy world.haul
  expect world.press_finger(:ring) == :no_bag and world.haul == before
  pass_bag(edit world, :index, :index)
  expect world.haul == before
}

test "a numb finger is passed nothing, and that ends the choice" {
  var world = with_numb_pinky([:index])
  before = copy world.haul
  expect world.press_finger(:little) == :no_bag and world.press_finger(:index) is none
  expect world.press_finger(:little) == :numb(:little) and world.haul == before
}

test "the choice outlasts one bag, and ends however the last one is lost" {
  var world = on_path([(:little, :melon), (:little, :melon)])
  world.carrier.pace = :stand
  expect world.press_finger(:little) is none
  run(edit world, 9.5)
  expect world.grip(0, :loose) and world.haul.chosen == :little
  match each("dropped", "snapped", "gave out") {
    "dropped" => expect world.grip(1, :loose)
    "snapped" => for side in Side.all { snap(edit world, 1, side) }
    else => run(edit world, 3.0)
  }

  expect world.haul.chosen is none and world.haul.carried_grams() == 0
}

test "the choice ends at the door, where nothing more is chosen or passed" {
  var world = on_path([(:index, :can)])
  expect world.press_finger(:index) is none
  while not world.carrier.is_at_door() { world.tick() }
  at_door = copy world.haul
  for finger in [Finger.ring, :index, :ring] {
    expect world.press_finger(finger) is none and world.haul == at_door
  }

  expect at_door.chosen is none
}

type Pause = Int where 0 <= it <= 100

// From the finger that has the bag to a whole handle's tip.
fn tip_from(world: World, finger: Finger, side: Side) -> Vec {
  world.motion.nets[0].at(tip_of(side)) - world.carrier.hand().crook(finger)
}

test "a bag slides across without a jerk, even if it's passed on before it gets there" (
  pace: Pace,
  pause: Pause,
  snapped: Side?,
) {
  set_time_limit(240s)
  var world = on_path([(:index, :milk)])
  world.carrier.pace = pace
  if snapped is some(side) { snap(edit world, 0, side) }
  side = if snapped == :left { Side.right } else { Side.left }
  var tips = List<Vec>()
  for tick in 0..250 {
    if tick == 3 { pass_bag(edit world, :index, :little) }
    if tick == 3 + pause { pass_bag(edit world, :little, :middle) }
    world.tick()
    tips.push(tip_from(world, :middle, side))
  }

  // Nothing speeds the handle up by as much as half of gravity.
  for i in 2..tips.size {
    expect (tips[i] - tips[i - 1] * 2.0 + tips[i - 2]).length() * 120.0 * 120.0 < 490.0
  }

  expect tips[0].length() > 4.0 and tips[249].length() < 1.5
  expect world.haul.grams_on(:middle) == 2100
}

test "the big shop gets home whole if the ring passes to the pinky half way" {
  set_time_limit(120s)
  var world = loads.packed(:big_shop, each(1..=4))
  world.carrier.pace = :walk
  while world.carrier.meters_to_go() > 5 { world.tick() }
  pass_bag(edit world, :ring, :little)
  expect world.haul.grams_on(:ring) == 4200 and world.haul.grams_on(:little) == 7800
  while not world.carrier.is_at_door() { world.tick() }
  expect world.haul.carried_grams() == 25_700
  expect world.haul.bags.all(bag => bag.snapped_handles() == 0 and bag.holes() == 0)
}

// The rest are played on the page.

test "a pass half way gets the big shop home" with test_tabs {
  set_time_limit(240s)
  tab = after_typing("w", load: "The big shop")
  wait_to_leave(tab)
  expect becomes_true(10s, () => tab.is_visible("5 m to the door"))
  press_all(tab, "3 4")
  expect finger_loads(tab)[2..] == ["4.2 kg", "7.8 kg"]
  receipt = receipt_at_door(tab)
  expect receipt[1..3] == ["25.7 kg", "Left behind 0"] and receipt[5] == "Fingers gave out 0"
}

fn marked(tab: BrowserTab) -> List<Text> {
  if tab.count(css(".finger .on")) == 0 { return [] }
  [tab.name_of(css(".finger .on[aria-pressed=true]"))]
}

test "bags are passed and exchanged on the move, by the keys or the buttons" with test_tabs {
  set_time_limit(240s)
  tab = after_typing("e 1 c 1 m 2 o 2 w")
  by_key = each(true, false)
  wait_to_leave(tab)
  steps = [
    ("1", "Pass from index", "Pass to which finger?", "5.0 2.4 0.0 0.0"),
    ("2", "Pass to middle", "Amber", "1.3 6.1 0.0 0.0"),
    ("2", "Pass from middle", "Pass to which finger?", "1.3 6.1 0.0 0.0"),
    ("3", "Pass to ring", "Amber", "1.3 2.1 4.0 0.0"),
    ("4", "Pass from pinky", "Nothing on that finger.", "1.3 2.1 4.0 0.0"),
    ("1", "Pass from index", "Pass to which finger?", "1.3 2.1 4.0 0.0"),
    ("1", "Pass from index", "Amber", "1.3 2.1 4.0 0.0"),
  ]

  for i, (key, button, sentence, loads) in steps {
    if by_key { tab.press(key) } else { tab.click(button) }
    expect status(tab).starts_with(sentence)
    expect finger_loads(tab) == loads.words().list().map(load => "{load} kg")
    expect marked(tab) == if sentence == "Pass to which finger?" { ["{button}"] } else { [] }
    if i == 1 {
      expect tab.count(css(".finger:nth-of-type(-n+2) button.slot")) == 4
    }

    wait(300ms)
  }

  expect receipt_at_door(tab)[1..3] == ["7.4 kg", "Left behind 0"]
}

test "the question stays for as long as the choice, which a dropped bag or a new trip ends"
    with test_tabs {
  set_time_limit(120s)
  tab = opened()
  tab.press("w")
  wait_to_leave(tab)
  press_all(tab, "w 4 2")
  wait(5s)
  expect status(tab) == "Pass to which finger?" and marked(tab) == ["Pass from middle"]
  tab.click(each(css("[aria-label^='Drop the 2.4 kg bag']"), "Start over"))
  expect marked(tab) == [] and status(tab) != "Pass to which finger?"
}

test "nothing is chosen or passed at the door" with test_tabs {
  set_time_limit(120s)
  tab = after_typing("o 1 r")
  wait_to_leave(tab)
  tab.press("1")
  expect receipt_at_door(tab)[1] == "0.3 kg"
  tab.click("Look around")
  press_all(tab, "2 1")
  expect marked(tab) == []
    and finger_loads(tab)[0] == "0.3 kg"
    and tab.is_disabled("Pass from index")
  expect status(tab) == "Home at last. Start over for another trip."
}

test "a numb pinky is passed nothing, until it has recovered" with test_tabs {
  set_time_limit(240s)
  tab = after_typing("c 1 e 4 e 4 w")
  wait_to_leave(tab)
  tab.press("w")
  expect becomes_true(11s, () => status(tab) == "Your pinky finger gave out.")
  press_all(tab, "1 4")
  expect status(tab) == "Your pinky finger is numb." and marked(tab) == []
  expect finger_loads(tab) == ["1.0 kg", "0.0 kg", "0.0 kg", "0.0 kg"]
  wait(6s)
  press_all(tab, "1 4")
  expect finger_loads(tab) == ["0.0 kg", "0.0 kg", "0.0 kg", "1.0 kg"]
}
