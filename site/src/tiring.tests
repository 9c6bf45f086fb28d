// How the fingers tire over a whole trip.
import ./geometry { vec }
import ./carrier { Pace }
import ./goods { Kind }
import ./haul { Finger }
import ./loads
import ./world { World, carrying, move_pointer, run, set_off }
import ./stamina

pub fn points(world: World) -> List<Int> { world.haul.staminas.map(stamina => stamina.points()) }

fn melons_on_pinky() -> List<(Finger, List<Kind>)> { [(:little, [:melon]), (:little, [:melon])] }

test "each finger tires by its own strength, once the car has been left" {
  var world =
    carrying(Finger.all.flat_map(finger => List.filled(2, (finger, List.filled(1, Kind.melon)))))
  run(edit world, 5.0)
  expect points(world) == [100, 100, 100, 100]
  set_off(edit world)
  run(edit world, 5.0)
  expect points(world) == [80, 90, 70, 50]
}

test "a finger drops both its bags after ten seconds at 5 kg over, moving or not, and no other" {
  var world = carrying(melons_on_pinky() + [(Finger.ring, List.filled(1, Kind.can))])
  set_off(edit world)
  world.carrier.pace = each(Pace.stand, :walk)
  for _ in 0..1198 { world.tick() }
  expect world.haul.grams_on(:little) == 8000
  world.tick()
  expect world.haul.grips == [:loose, :loose, :finger(:ring)] and world.haul.is_numb(:little)
  run(edit world, 1.0)
  expect world.motion.nets.map(net => net.has_landed) == [true, true, false]
}

test "resting the bags on the ground doesn't rest the finger" {
  var world = carrying(melons_on_pinky())
  set_off(edit world)
  world.carrier.pace = :stand
  world.carrier.aim_at(vec(0.0, 55.0))
  run(edit world, 4.0)
  expect world.motion.bodies.all(body => body.height_above_ground() < 1.0)
  expect points(world)[3] == 60
}

test "a grip stays as it was at the door, whether or not its bags are put down" {
  (pace, grip) = each((Pace.walk, 4), (Pace.run, 59))
  var world = carrying(List.filled(2, (Finger.little, List.filled(3, Kind.can))))
  set_off(edit world, pace: pace)
  while not world.carrier.is_at_door() { world.tick() }
  at_door = copy world.haul.staminas
  expect (points(world)[3] - grip).abs() <= 1
  run(edit world, 10.0)
  expect world.haul.carried_grams() == 6000 and world.grip(0, :loose) and world.grip(1, :loose)
  run(edit world, 1.0)
  expect world.haul.staminas == at_door
}

test "the usual load never tires a finger" {
  var world = loads.packed(:usual, 1)
  world.carrier.pace = :walk
  while not world.carrier.is_at_door() {
    world.tick()
    expect world.haul.staminas.all(each => each.left == stamina.full)
  }
}

// The hand has stopped just past the car, and the pinky has just dropped bags 0 and 1.
pub fn with_numb_pinky(others: [Finger]) -> World {
  var world = carrying(melons_on_pinky() + others.map(finger => (finger, List.filled(1, Kind.can))))
  set_off(edit world)
  world.carrier.pace = :stand
  while not world.haul.is_numb(:little) { world.tick() }
  world
}

// Lets the first bag lie for a while, and then drags it by its handle to the pinky.
fn drag_to_pinky(edit world: World, seconds: F64) {
  run(edit world, seconds)
  move_pointer(edit world, world.motion.nets[0].at(0))
  expect world.pick_up()
  expect world.grasp.lifted is some(:bag(_))
  move_pointer(edit world, world.carrier.hand().crook(:little))
  run(edit world, 1.0)
  world.put_down()
}

test "a bag that's dragged to a numb finger goes to the nearest that can take it, or falls" {
  (full, taker) = each((0, some(Finger.ring)), (1, some(Finger.middle)), (3, none))
  var world = with_numb_pinky([Finger.ring, :middle, :index][..full].flat_map(it => [it, it]))
  drag_to_pinky(edit world, 3.5)
  expect world.haul.grips[..2]
      .filter_map(grip => if grip is :finger(it) { it } else { none })
      .first()
    == taker
  expect not world.grip(0, :finger(:little))
}

test "five seconds after it gave out, the pinky takes a bag again" {
  var world = with_numb_pinky([])
  drag_to_pinky(edit world, 4.1)
  expect world.haul.bags_on(:little).size == 1
}
