// Notices what's worth a sound or a word, by comparing the world with how it was a tick ago.
import ./bag { Bag }
import ./geometry { Vec }
import ./goods { Kind }
import ./haul { Finger, Grip }
import ./stamina { State }
import ./world { World }

// A grocery whose velocity changes by this much in a tick has hit something.
const least_thud = 110.0

pub type Happening =
  | snap(at: Vec, was_last: Bool)
  | rip(at: Vec)
  | thud(kind: Kind, speed: F64)
  | rustle
  | creak
  | slip(Finger)
  | give_out(Finger)

pub type Watcher {
  bags: List<Bag> = [],
  grips: List<Grip> = [],
  velocities: List<Vec> = [],
  states: List<State> = [],
}

pub fn Watcher.new() -> Watcher { Watcher {} }

pub fn Watcher.watch(edit self, world: World) -> List<Happening> {
  var seen = List<Happening>()
  for bag, was in @bags {
    if world.haul.grips[bag] != @grips[bag] { seen.push(:rustle) }
    if world.haul.bags[bag] != was { seen.push(damage(world, bag, was)) }
  }

  for grocery, was in @velocities {
    body = world.motion.bodies[grocery]
    speed = (body.velocity - was).length()
    if speed > least_thud { seen.push(:thud(body.kind, speed)) }
  }

  for i, was in @states {
    (finger, state) = (Finger.all[i], world.haul.staminas[i].state)
    if state == :slipping and was != state { seen.push(:slip(finger)) }
    if state == :numb and was != state { seen.push(:give_out(finger)) }
  }

  if @bags != world.haul.bags { @bags = world.haul.bags }
  @grips = world.haul.grips
  @velocities = world.motion.bodies.map(body => body.velocity)
  @states = world.haul.staminas.map(stamina => stamina.state)
  seen
}

// The worst thing that has happened to a bag whose plastic has changed.
fn damage(world: World, number: Int, was: Bag) -> Happening {
  now = world.haul.bags[number]
  var worst = Happening.creak
  for i, strand in now.strands {
    if not strand.is_torn or was.strands[i].is_torn { continue }
    at = world.motion.nets[number].middle_of(i)
    if bag.part_of(i) == :handle { return :snap(at, not now.can_hang()) }
    worst = :rip(at)
  }

  worst
}
