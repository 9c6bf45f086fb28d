// Moves all the groceries and bags together. Bodies and nets are in the same order as a Haul's
// groceries and bags.
import ./bag { Side }
import ./body { Body }
import ./geometry { Vec, vec }
import ./haul { Haul, Place }
import ./lining
import ./net { Net, tip_of }
import ./path
import ./physics { steps_per_tick, tick_seconds }
import ./rack

// Hanging bags are at different depths, so they overlap. They only nudge each other aside, when
// their loads are closer than this.
const elbow_room = 31.0

// A handle whose tip has to be at `target` by the end of the tick.
pub data Pin { bag: Int, side: Side, target: Vec }

// A grocery, and the strands of its own bag that it may touch.
data Lining { grocery: Int, bag: Int, strands: List<Int> }

// A bag's groceries, taken as one.
data Load { bag: Int, mass: F64, position: Vec, velocity: Vec }

pub data Motion { bodies: List<Body> = [], nets: List<Net> = [] }

// What may touch is worked out once a tick, and only that is checked at each step.
pub fn Motion.tick(edit self, haul: Haul, pins: [Pin]) {
  for edit net in @nets { net.clear_dents() }
  @jostle(haul)
  pairs = @neighbors(haul)
  linings = @linings(haul)
  low_bodies = positions_where(@bodies.size, i => may_land(@bodies[i]))
  low_nets = positions_where(@nets.size, i => @nets[i].may_land())
  racked = positions_where(@bodies.size, i => haul.grip_of(i) == :rack)
  pegged = pins.filter(pin => haul.grips[pin.bag] == :rack)
  speeds = pins.map(pin => (pin.target - @nets[pin.bag].at(tip_of(pin.side))) / tick_seconds)

  for _ in 0..steps_per_tick {
    for edit net in @nets { net.tug() }
    for pin in pegged { @nets[pin.bag].spread(pin.side) }
    for touch in linings {
      for strand in touch.strands {
        lining.press(edit @nets[touch.bag], strand, edit @bodies[touch.grocery])
      }
    }

    for (first, second) in pairs {
      body.collide(edit @bodies[..second][first], edit @bodies[second])
    }

    for i in low_bodies { @bodies[i].hit_ground() }
    for i in racked { @bodies[i].hit(point => rack.gap(point), 0.0) }
    for i in low_nets { @nets[i].hit_ground() }
    for i, pin in pins { @nets[pin.bag].knots[tip_of(pin.side)].velocity = speeds[i] }
    for edit net in @nets { net.fly() }
    for edit each in @bodies { each.fly() }
  }
}

fn positions_where(count: Int, test: fn(Int) -> Bool) -> List<Int> {
  var found = List<Int>()
  for i in 0..count {
    if test(i) { found.push(i) }
  }

  found
}

// The furthest that any part of a body is likely to move in a tick.
fn reach(body: Body) -> F64 {
  1.0 + (body.velocity.length() + body.spin.abs() * body.radius) * tick_seconds
}

fn may_land(body: Body) -> Bool {
  path.gap(body.position).distance < body.radius + 2.0 + reach(body)
}

// The pairs of groceries that may touch.
pub fn Motion.neighbors(self, haul: Haul) -> List<(Int, Int)> {
  var pairs = List<(Int, Int)>()
  for second, b in @bodies {
    for first, a in @bodies[..second] {
      if not @are_level(haul, first, second) { continue }
      margin = reach(a) + reach(b)
      if (a.position - b.position).length() > a.radius + b.radius + margin { continue }
      if a.distance_to(b) < margin { pairs.push((first, second)) }
    }
  }

  pairs
}

// Each bag is at its own depth, and loose groceries pass in front of them all. They only meet a
// bag's groceries by landing on its heap.
fn Motion.are_level(self, haul: Haul, first: Int, second: Int) -> Bool {
  match (haul.groceries[first].place, haul.groceries[second].place) {
    (:bag(one), :bag(other)) => one == other
    (:bag(bag), _) => @may_land_on(haul, bag, @bodies[second])
    (_, :bag(bag)) => @may_land_on(haul, bag, @bodies[first])
    else => @bodies[first].kind.rolls_in_front() == @bodies[second].kind.rolls_in_front()
  }
}

fn Motion.may_land_on(self, haul: Haul, bag: Int, body: Body) -> Bool {
  if haul.is_closed(bag) or (@nets[bag].has_landed and body.kind.rolls_in_front()) { return false }
  lining.is_over_mouth(@nets[bag], body.position)
}

fn Motion.linings(self, haul: Haul) -> List<Lining> {
  var linings = List<Lining>()
  for grocery, item in haul.groceries {
    :bag(bag) = item.place else continue
    linings.push(Lining {
      grocery,
      bag,
      strands: lining.strands_near(@nets[bag], @bodies[grocery]),
    })
  }

  linings
}

fn Motion.hanging_loads(self, haul: Haul) -> List<Load> {
  var loads = List<Load>()
  for bag, grip in haul.grips {
    if grip is not :finger(_) or haul.grams_in(bag) == 0 { continue }
    mass = F64(haul.grams_in(bag)) / 1000.0
    var load = Load { bag, mass, position: vec(0.0, 0.0), velocity: vec(0.0, 0.0) }
    for i, body in @bodies {
      if haul.groceries[i].place != :bag(bag) { continue }
      load.position += body.position / (body.inverse_mass * mass)
      load.velocity += body.velocity / (body.inverse_mass * mass)
    }

    loads.push(load)
  }

  loads
}

fn Motion.jostle(edit self, haul: Haul) {
  loads = @hanging_loads(haul)
  for load in loads {
    var change = vec(0.0, 0.0)
    for other in loads {
      if other.bag != load.bag { change += nudge(load, other) * tick_seconds }
    }

    for i, edit body in @bodies {
      if haul.groceries[i].place == :bag(load.bag) { body.velocity += change }
    }
  }
}

// How `other` speeds up `load`. They push each other sideways, and rub as they pass.
fn nudge(load: Load, other: Load) -> Vec {
  apart = load.position - other.position
  overlap = max(elbow_room - apart.length(), 0.0)
  push = vec((apart.x / 4.0).clamp(-1.0, 1.0) * 52.0, 0.0)
  rub = (other.velocity - load.velocity) * 0.25
  (push + rub) * (overlap * other.mass / (load.mass + other.mass))
}
