import ./world { run }

test "every load hangs for half a minute without losing anything" {
  set_time_limit(120s)
  var world = packed(each(Load.all), each(1, 2))
  run(edit world, 30.0)
  expect world.haul.carried().size == world.haul.groceries.size
  expect world.haul.bags.all(bag => bag.snapped_handles() == 0 and bag.holes() == 0)
}
