// A piece of plastic that has been torn right off a bag is no longer part of it.
import ./bag { Side }
import ./geometry { vec }
import ./goods { Kind }
import ./grasp
import ./haul { Tally }
import ./silhouette
import ./survey
import ./world { World, hanging, run, tear }

// The strands are torn at the car, and the bag is then carried about three meters.
fn carried_off(kind: Kind, strands: [Int]) -> World {
  var world = hanging([kind])
  for strand in strands { tear(edit world, 0, strand) }
  run(edit world, 1.0)
  world.carrier.pace = :walk
  run(edit world, 5.0)
  world
}

// A box's corner often tears these three, which cuts the plastic between them loose.
test "a bag isn't painted all the way back to a scrap of its skin" {
  world = carried_off(:orange, [17, 19, 20])
  for point in silhouette.back(world.motion.nets[0]) {
    expect (point - world.carrier.hand().position).length() < 80.0
  }
}

test "a bag that's dropped hasn't landed just because a scrap of it has" {
  var world = carried_off(:orange, [8, 10])
  expect world.grip(0, :loose)
  run(edit world, 0.1)
  expect not world.motion.nets[0].has_landed
}

test "a can that has fallen with the bottom of its bag is on the ground, and isn't carried" {
  var world = hanging([:can])
  for strand in [11, 39, 25, 43] { tear(edit world, 0, strand) }
  run(edit world, 2.0)
  expect world.haul.tally() == Tally { bagged: 0, in_air: 0, on_ground: 1 }
}

test "a press on a scrap of handle doesn't pick up its bag from further along the path" {
  var world = carried_off(:orange, [2])
  expect world.grip(0, :loose)
  run(edit world, 1.0)
  scrap = world.motion.nets[0].at(0)
  expect world.carrier.x - scrap.x > 200.0
  expect grasp.pick(world.haul, world.motion, scrap - vec(0.0, 2.0)) is not some(:bag(_))
}

type SkinStrand = Int where 5 <= it < 32
type HandleStrand = Int where 0 <= it < 5

// A cut goes through the skin and the panel behind it. No play has been found that tears the mouth.
type Tear = hole(SkinStrand) | cut(SkinStrand) | handle(Side, HandleStrand)

fn strands_of(damage: Tear) -> List<Int> {
  match damage {
    :hole(strand) => [strand]
    :cut(strand) => [strand, bag.panel_behind(strand)]
    :handle(side, strand) => [Int(side.first_strand) + strand]
  }
}

fn run_surveying(edit world: World, ticks: Int) {
  var settled = Set<Int>()
  for _ in 0..ticks {
    before = copy world
    world.tick()
    survey.check_tick(before, world, edit settled)
  }
}

test "however a bag is torn, it's painted, filled, landed and picked up only where it is" (
  tears: [Tear; 4],
) {
  set_time_limit(240s)
  var world = hanging([:orange])
  for strand in tears.flat_map(strands_of) { tear(edit world, 0, strand) }
  world.carrier.pace = :run
  run_surveying(edit world, 240)
  expect world.grip(0, :loose)
  run_surveying(edit world, 120)

  // A handle is 15.5 cm long, and a press can miss it by 5.
  edge = survey.edge_of(world, 0)
  for knot in world.motion.nets[0].knots {
    for share in [0.3, 0.6, 1.0] {
      point = edge[0].mix(knot.position, share) - vec(0.0, 0.5)
      if grasp.pick(world.haul, world.motion, point) is some(:bag(_)) {
        expect edge.any(plastic => (plastic - point).length() < 25.0)
      }
    }
  }
}
