// A grocery as a rigid body. Its shape is a rectangular core with a rounded rim, so an orange is a
// core of no size.
import ./geometry { Gap, Vec, at_most, corner_gap, vec }
import ./goods { Kind }
import ./path
import ./physics { Surface, Touch, gravity, step_seconds, tick_seconds, top_speed }

// Groceries rest this far above the ground, which leaves room for a bag beneath them.
const clearance = 0.3

// Contacts are solved one at a time, which leaves a resting body a trace of speed. It's ignored, or
// boxes would creep downhill.
const creeping_speed = 2.0

const corner_signs: List<Vec> = [vec(1.0, 1.0), vec(-1.0, 1.0), vec(-1.0, -1.0), vec(1.0, -1.0)]

pub data Body {
  kind: Kind,
  position: Vec,
  velocity: Vec = vec(0.0, 0.0),
  facing: Vec = vec(1.0, 0.0),  // This is the cosine and sine of its angle.
  spin: F64 = 0.0,
  core: Vec,  // This is half of the core's width and height.
  rounding: F64,
  radius: F64,  // No part of it is further than this from its middle.
  inverse_mass: F64,
  inverse_inertia: F64,
}

pub fn Body.new(kind: Kind, position: Vec) -> Body {
  mass = F64(kind.grams) / 1000.0
  core = vec(kind.width / 2.0 - kind.rounding, kind.height / 2.0 - kind.rounding)
  inertia = mass * (kind.width * kind.width + kind.height * kind.height) / 14.0
  Body {
    kind,
    position,
    core,
    rounding: kind.rounding,
    radius: core.length() + kind.rounding,
    inverse_mass: 1.0 / mass,
    inverse_inertia: 1.0 / inertia,
  }
}

fn Body.to_local(self, point: Vec) -> Vec { (point - @position).rotate(vec(@facing.x, -@facing.y)) }

fn Body.corner_count(self) -> Int {
  if @core.x == 0.0 { 1 } else { 4 }
}

fn Body.corner(self, signs: Vec) -> Vec { @position + @core.times(signs).rotate(@facing) }

fn signs_of(local: Vec) -> Vec {
  vec(if local.x < 0.0 { -1.0 } else { 1.0 }, if local.y < 0.0 { -1.0 } else { 1.0 })
}

// The corner of its core that's nearest to `point`.
pub fn Body.corner_near(self, point: Vec) -> Vec { @corner(signs_of(@to_local(point))) }

pub fn Body.gap(self, point: Vec) -> Gap {
  local = @to_local(point)
  gap = corner_gap(local.abs() - @core)
  normal = gap.normal.times(signs_of(local)).rotate(@facing)
  Gap { distance: gap.distance - @rounding, normal }
}

pub fn Body.velocity_at(self, point: Vec) -> Vec {
  @velocity + (point - @position).perpendicular() * @spin
}

// How much a unit of impulse along `direction` changes the speed of `point` that way.
pub fn Body.give(self, point: Vec, direction: Vec) -> F64 {
  leverage = (point - @position).cross(direction)
  @inverse_mass + leverage * leverage * @inverse_inertia
}

pub fn Body.push(edit self, point: Vec, impulse: Vec) {
  @velocity += impulse * @inverse_mass
  @spin += (point - @position).cross(impulse) * @inverse_inertia
}

// Draws it toward `target` for one tick, and turns it upright. The target is going up the path at
// `speed`. It keeps its own speed when it's let go, so it can be thrown.
pub fn Body.draw_toward(edit self, target: Vec, speed: F64) {
  wanted = vec(speed, 0.0) + at_most((target - @position) * 22.0, 650.0)
  @velocity += at_most(wanted - @velocity, 12.0 * gravity * tick_seconds)
  @spin = -@facing.y.atan2(@facing.x) * 9.0
}

// Moves it for one step, and then lets gravity act.
pub fn Body.fly(edit self) {
  @velocity = at_most(@velocity, top_speed)
  if @velocity.length() + @spin.abs() * @radius > creeping_speed {
    @position += @velocity * step_seconds
    @facing = (@facing + @facing.perpendicular() * (@spin * step_seconds)).normalize_or_zero()
  }

  @velocity.y += gravity * step_seconds
  @spin *= 1.0 - 0.6 * step_seconds
}

pub fn Body.height_above_ground(self) -> F64 {
  var lowest = F64.infinity()
  for i in 0..@corner_count() {
    lowest = min(lowest, path.ground_gap(@corner(corner_signs[i])).distance)
  }

  lowest - @rounding - clearance
}

pub fn Body.hit_ground(edit self) { @hit(point => path.gap(point), 0.6) }

// Bounces it off something that doesn't move, whose shape is given by the gap from it to any point.
pub fn Body.hit(edit self, gap_to: fn(Vec) -> Gap, friction: F64) {
  for i in 0..@corner_count() {
    corner = @corner(corner_signs[i])
    solid = gap_to(corner)
    gap = Gap { distance: solid.distance - @rounding - clearance, normal: solid.normal }
    if gap.distance >= 0.0 { continue }

    point = corner - gap.normal * @rounding
    touch = Touch {
      gap,
      velocity: @velocity_at(point),
      give_along: @give(point, gap.normal),
      give_across: @give(point, gap.normal.perpendicular()),
    }

    @push(point, touch.impulse(Surface { bounce: @kind.bounce, friction }))
  }
}

// The gap between two bodies is least at a corner of one of them.
pub fn Body.distance_to(self, other: Body) -> F64 {
  var least = F64.infinity()
  for signs in corner_signs {
    least = min(least, other.gap(@corner(signs)).distance - @rounding)
    least = min(least, @gap(other.corner(signs)).distance - other.rounding)
  }

  least
}

pub fn collide(edit first: Body, edit second: Body) {
  press_corners(edit first, edit second)
  press_corners(edit second, edit first)
}

fn press_corners(edit body: Body, edit other: Body) {
  for i in 0..body.corner_count() {
    corner = body.corner(corner_signs[i])
    side = other.gap(corner)
    gap = Gap { distance: side.distance - body.rounding, normal: side.normal }
    if gap.distance >= 0.0 { continue }

    point = corner - gap.normal * body.rounding
    across = gap.normal.perpendicular()
    touch = Touch {
      gap,
      velocity: body.velocity_at(point) - other.velocity_at(point),
      give_along: body.give(point, gap.normal) + other.give(point, gap.normal),
      give_across: body.give(point, across) + other.give(point, across),
    }

    bounce = (body.kind.bounce + other.kind.bounce) / 4.0
    impulse = touch.impulse(Surface { bounce, friction: 0.25 })
    body.push(point, impulse)
    other.push(point, -impulse)
  }
}
