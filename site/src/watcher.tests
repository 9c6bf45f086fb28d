import ./world { carrying, hanging, set_off }

// What's seen in ten seconds of jiggling.
fn while_jiggling(edit world: World) -> List<Happening> {
  var watcher = Watcher(), seen = List<Happening>()
  for _ in 0..1200 {
    world.carrier.jiggle()
    world.tick()
    seen += watcher.watch(world)
  }

  seen
}

test "an overloaded bag creaks, and then each handle is heard to snap" {
  var world = hanging([:melon, :milk])
  seen = while_jiggling(edit world)
  snaps = seen.filter_map(each => if each is :snap(_, was_last) { was_last } else { none })
  expect seen.first() == :creak and snaps == [false, true]
  expect seen.any(each => each is :thud(:melon, _))
}

test "a light bag is silent while it hangs, and doesn't tear when it's jiggled" {
  var world = hanging([:orange])
  var watcher = Watcher()
  for _ in 0..240 {
    world.tick()
    expect watcher.watch(world) == []
  }

  expect while_jiggling(edit world).all(each => each is :thud(_, _) | :creak)
}

test "a finger is seen to slip and to give out, once each, and nothing is made of its recovery" {
  var world = carrying([(:little, [:melon]), (:little, [:melon])]), watcher = Watcher()
  set_off(edit world)
  world.carrier.pace = :stand
  var seen = List<(Int, Happening)>()
  for tick in 2..20 * 120 {
    world.tick()
    for happening in watcher.watch(world) {
      if happening is :slip(_) | :give_out(_) { seen.push((tick, happening)) }
    }
  }

  expect seen == [(7 * 120, Happening.slip(:little)), (10 * 120, Happening.give_out(:little))]
}
