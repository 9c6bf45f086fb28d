import ../loads { Load }
import ../world { World, hanging }

const plain = "rgb(1 2 3)"

// The color of each of a bag's strands, as `paint_front` works it out.
fn colors(world: World, bag: Int) -> List<Text> {
  lengths = world.motion.nets[bag].lengths()
  List.filled_by(lengths.size, i => color(world.haul.bags[bag].strands[i], lengths[i], "1 2 3"))
}

test "skin that a box's corner is poking through turns amber, and then red, before it tears" {
  var world = hanging([:box, :box]), seen = List.filled(bag.strand_count, Set<Text>())
  while world.haul.bags[0].holes() == 0 and world.ticks < 5000 {
    for i, shade in colors(world, 0) { seen[i].add(shade) }
    world.carrier.jiggle()
    world.tick()
  }

  hole = world.haul.bags[0].strands.find_where(strand => strand.is_torn) else panic("none tore")
  expect bag.part_of(hole) == :skin and seen[hole].has("#ffbe3d") and seen[hole].has("#ff5a4d")
}

type Reach = Int where -100 <= it <= 100

// The slightest overload adds 50 millionths, which can leave the strand with none to show.
test "plastic is colored in each tick that stretches it for good, and in no other" (
  load: Load,
  swings: [(Reach, Reach); 4],
) {
  set_time_limit(240s)
  var world = loads.packed(load, 1)
  for (across, down) in swings {
    world.carrier.aim_at(vec(F64(across), F64(down)))
    for _ in 0..40 {
      before = copy world.haul.bags
      world.tick()
      for bag, was in before {
        for i, shade in colors(world, bag) {
          strand = world.haul.bags[bag].strands[i]
          growth = strand.rest - was.strands[i].rest
          if growth > 50 { expect shade != plain }
          if growth == 0 and not strand.is_torn { expect shade == plain }
        }
      }
    }
  }
}
