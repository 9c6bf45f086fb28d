// How the fingers tire over a whole trip.
import test_tabs { BrowserTab, css, role, wait }
import ./carrier { Pace }
import ./geometry { vec }
import ./goods { Kind }
import ./haul { Finger }
import ./loads
import ./screen {
  after_typing, finger_loads, grips, press_all, receipt_at_door, status, wait_to_leave,
}
import ./stamina
import ./world { World, carrying, move_pointer, run, set_off }

pub fn points(world: World) -> List<Int> { world.haul.staminas.map(stamina => stamina.points()) }

fn melons_on_pinky() -> List<(Finger, List<Kind>)> { [(:little, [:melon]), (:little, [:melon])] }

test "each finger tires by its own strength, once the car has been left" {
  var world =
    carrying(Finger.all.flat_map(finger => List.filled(2, (finger, List.filled(1, Kind.melon)))))
  run(edit world, 5.0)
  expect points(world) == [100, 100, 100, 100]
  set_off(edit world)
  run(edit world, 5.0)
  expect points(world) == [80, 90, 70, 50]
}

test "a finger drops both its bags after ten seconds at 5 kg over, moving or not, and no other" {
  var world = carrying(melons_on_pinky() + [(Finger.ring, List.filled(1, Kind.can))])
  set_off(edit world)
  world.carrier.pace = each(Pace.stand, :walk)
  for _ in 0..1198 { world.tick() }
  expect world.haul.grams_on(:little) == 8000
  world.tick()
  expect world.haul.grips == [:loose, :loose, :finger(:ring)] and world.haul.is_numb(:little)
  run(edit world, 1.0)
  expect world.motion.nets.map(net => net.has_landed) == [true, true, false]
}

test "resting the bags on the ground doesn't rest the finger" {
  var world = carrying(melons_on_pinky())
  set_off(edit world)
  world.carrier.pace = :stand
  world.carrier.aim_at(vec(0.0, 55.0))
  run(edit world, 4.0)
  expect world.motion.bodies.all(body => body.height_above_ground() < 1.0)
  expect points(world)[3] == 60
}

test "a grip stays as it was at the door, whether or not its bags are put down" {
  (pace, grip) = each((Pace.walk, 4), (Pace.run, 59))
  var world = carrying(List.filled(2, (Finger.little, List.filled(3, Kind.can))))
  set_off(edit world, pace: pace)
  while not world.carrier.is_at_door() { world.tick() }
  at_door = copy world.haul.staminas
  expect (points(world)[3] - grip).abs() <= 1
  run(edit world, 10.0)
  expect world.haul.carried_grams() == 6000 and world.grip(0, :loose) and world.grip(1, :loose)
  run(edit world, 1.0)
  expect world.haul.staminas == at_door
}

test "the usual load never tires a finger" {
  var world = loads.packed(:usual, 1)
  world.carrier.pace = :walk
  while not world.carrier.is_at_door() {
    world.tick()
    expect world.haul.staminas.all(each => each.left == stamina.full)
  }
}

// The hand has stopped just past the car, and the pinky has just dropped bags 0 and 1.
pub fn with_numb_pinky(others: [Finger]) -> World {
  var world = carrying(melons_on_pinky() + others.map(finger => (finger, List.filled(1, Kind.can))))
  set_off(edit world)
  world.carrier.pace = :stand
  while not world.haul.is_numb(:little) { world.tick() }
  world
}

// Lets the first bag lie for a while, and then drags it by its handle to the pinky.
fn drag_to_pinky(edit world: World, seconds: F64) {
  run(edit world, seconds)
  move_pointer(edit world, world.motion.nets[0].at(0))
  expect world.pick_up()
  expect world.grasp.lifted is some(:bag(_))
  move_pointer(edit world, world.carrier.hand().crook(:little))
  run(edit world, 1.0)
  world.put_down()
}

test "a bag that's dragged to a numb finger goes to the nearest that can take it, or falls" {
  (full, taker) = each((0, some(Finger.ring)), (1, some(Finger.middle)), (3, none))
  var world = with_numb_pinky([Finger.ring, :middle, :index][..full].flat_map(it => [it, it]))
  drag_to_pinky(edit world, 3.5)
  expect world.haul.grips[..2]
      .filter_map(grip => if grip is :finger(it) { it } else { none })
      .first()
    == taker
  expect not world.grip(0, :finger(:little))
}

test "five seconds after it gave out, the pinky takes a bag again" {
  var world = with_numb_pinky([])
  drag_to_pinky(edit world, 4.1)
  expect world.haul.bags_on(:little).size == 1
}

// The rest are played on the page.

// Sees that the status line comes to say this after `time`, to within 0.2 seconds.
fn expect_after(tab: BrowserTab, time: Duration, sentence: Str) {
  wait(time - 200ms)
  expect status(tab) != sentence
  wait(300ms)
  expect status(tab) == sentence
}

test "two melons slip from the pinky at seven seconds, and fall at ten" with test_tabs {
  set_time_limit(240s)
  tab = after_typing("e 4 e 4")
  wait(30s)
  expect tab.texts(css(".finger .tile"))[3] == "Pinky 8.0 kg of 3 kg 100"
  expect tab.texts(css(".finger .sr-only"))[3] == "Pinky: 8.0 kg of 3 kg, overloaded, grip 100"
  expect tab.attribute("Hook on pinky", "aria-describedby") == "state-of-little"
  expect tab.count(css(".finger svg")) == 1 and tab.count(css(".overloaded svg")) == 1
  tab.press("w")
  wait_to_leave(tab)
  expect_after(tab, 7s, "Your pinky finger is slipping.")
  expect finger_loads(tab)[3] == "8.0 kg" and tab.has_text(css("#state-of-little"), ", slipping")
  expect_after(tab, 2.9s, "Your pinky finger gave out.")
  expect tab.texts(css(".finger .tile"))[3] == "Pinky 0.0 kg of 3 kg numb"
  expect tab.has_text(css("#state-of-little"), ", numb") and tab.count(css(".finger svg")) == 0
  wait(2s)
  expect status(tab) == "Your pinky finger gave out."
  expect receipt_at_door(tab) == [
    "Well, you made it home.",
    "0.0 kg",
    "Left behind 2",
    "Handles snapped 0",
    "Holes 0",
    "Fingers gave out 1",
  ]

  tab.click("Shop again")
  expect grips(tab) == [100, 100, 100, 100]
}

fn expect_grip(tab: BrowserTab, grip: Int) {
  expect (grips(tab)[3] - grip).abs() <= 1 and grips(tab)[..3] == [100, 100, 100]
  (fill, bar) = (tab.bounding_boxes(css(".grip .fill"))[3], tab.bounding_boxes(css(".grip"))[3])
  expect (100.0 * fill.width / bar.width).is_near(F64(grip), 1.5)
}

fn stopped_with_melons() -> BrowserTab {
  tab = after_typing("e 4 e 4 w")
  wait_to_leave(tab)
  tab.press("w")
  tab
}

test "a finger tires while the hand stands still, and four times more slowly in slow motion"
    with test_tabs {
  set_time_limit(120s)
  tab = stopped_with_melons()
  wait(2s)
  expect_grip(tab, 80)
  tab.press("s")
  wait(4s)
  expect_grip(tab, 70)
}

test "six cans get home on the pinky, whose grip then stays as it is" with test_tabs {
  set_time_limit(240s)
  (key, grip) = each(("w", 4), ("r", 59))
  tab = after_typing("c c c 4 c c c 4 {key}")
  wait_to_leave(tab)
  receipt = receipt_at_door(tab)
  expect receipt[1..3] == ["6.0 kg", "Left behind 0"] and receipt[5] == "Fingers gave out 0"
  expect_grip(tab, grip)
  wait(10s)
  expect_grip(tab, grip)
}

test "passing one melon slows the pinky's tiring, and passing the other rests it" with test_tabs {
  set_time_limit(240s)
  tab = stopped_with_melons()
  wait(5s)
  expect_grip(tab, 50)
  press_all(tab, "4 1")
  expect finger_loads(tab) == ["4.0 kg", "0.0 kg", "0.0 kg", "4.0 kg"]
  wait(5s)
  expect_grip(tab, 40)
  press_all(tab, "4 2")
  for grip in [70, 100, 100] {
    wait(5s)
    expect_grip(tab, grip)
  }
}

test "the big shop is too much for the ring finger" with test_tabs {
  set_time_limit(240s)
  tab = after_typing("w", load: "The big shop")
  wait_to_leave(tab)
  tab.resize(320, 560)
  expect finger_loads(tab)[2] == "9.2 kg"
  expect_after(tab, 11.9s, "Your ring finger gave out.")
  receipt = receipt_at_door(tab)
  expect receipt[..3] == ["That's a second trip.", "16.5 kg", "Left behind 4"]
  expect receipt[5] == "Fingers gave out 1"

  // This is as long as a receipt gets, and the phone is short.
  (paper, again) = (tab.bounding_box(role(:dialog)), tab.bounding_box("Shop again"))
  expect tab.bounding_box(css(".receipt h2")).y > paper.y + 7.0 and again.y + again.height < 560.0
}
