import ../world { World, hanging }

const plain = "rgb(1 2 3)"

// The color of each of a bag's strands, as `paint_front` works it out.
fn colors(world: World, bag: Int) -> List<Text> {
  lengths = world.motion.nets[bag].lengths()
  List.filled_by(lengths.size, i => color(world.haul.bags[bag].strands[i], lengths[i], "1 2 3"))
}

test "skin that a box's corner is poking through turns amber, and then red, before it tears" {
  var world = hanging([:box, :box]), seen = List.filled(bag.strand_count, Set<Text>())
  while world.haul.bags[0].holes() == 0 and world.ticks < 5000 {
    for i, shade in colors(world, 0) { seen[i].add(shade) }
    world.carrier.jiggle()
    world.tick()
  }

  hole = world.haul.bags[0].strands.find_where(strand => strand.is_torn) else panic("none tore")
  expect bag.part_of(hole) == :skin and seen[hole].has("#ffbe3d") and seen[hole].has("#ff5a4d")
}
