import ./world { hanging, pack, run, set_off }
import ./carrier
import ./geometry { vec }
import ./loads

test "the advice doesn't ask for a finger or a bag that isn't there" {
  var world = World(1)
  for i in 0..8 {
    expect world.grip(world.add_bag(), :finger(Finger.all[i % 4]))
  }

  run(edit world, 2.0)
  bag = pack(edit world, [:can])
  expect advice(world, true).starts_with("You're out of fingers.")
  expect world.grip(bag, :loose)
  for _ in 0..5 { expect world.grip(world.add_bag(), :loose) }
  expect advice(world, true) == "No more bags. Start over?"
}

test "after a spill the advice mentions G, whatever is still carried and wherever the hand is" {
  var world = hanging([:can, :can, :can, :can])
  if each(true, false) { world.add_hanging_bag(:little, [:orange]) }
  world.carrier.pace = each(carrier.Pace.stand, :walk)
  run(edit world, 1.0)
  expect not advice(world, true).contains("Press G")
  expect world.grip(0, :loose)
  run(edit world, 3.0)
  expect advice(world, true).starts_with("Press G")
}

expect of_happenings([:rustle, :creak]) is none

expect of_happenings([:rip(vec(0.0, 0.0)), :slip(:ring), :give_out(:little)])
  == "Your ring finger is slipping. Your pinky finger gave out."

test "on the path, the advice names the finger that will give out first, even after a spill" {
  var world = loads.packed(:big_shop, 1)
  expect not advice(world, true).contains("tiring")
  set_off(edit world)
  world.carrier.pace = :stand
  expect advice(world, true)
    == "Your ring finger is overloaded and tiring. Press it, then another, to pass a bag."
  expect world.grip(6, :loose)
  run(edit world, 2.0)
  expect advice(world, true).starts_with("Your index finger is overloaded")
  expect world.grip(4, :loose) and world.grip(5, :loose)
  expect advice(world, true).starts_with("Press G")
}
