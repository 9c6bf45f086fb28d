import ./world { pack, run }

test "the advice doesn't ask for a finger or a bag that isn't there" {
  var world = World(1)
  for i in 0..8 {
    expect world.grip(world.add_bag(), :finger(Finger.all[i % 4]))
  }

  run(edit world, 2.0)
  bag = pack(edit world, [:can])
  expect advice(world, true).starts_with("You're out of fingers.")
  expect world.grip(bag, :loose)
  for _ in 0..5 { expect world.grip(world.add_bag(), :loose) }
  expect advice(world, true) == "No more bags. Start over?"
}
