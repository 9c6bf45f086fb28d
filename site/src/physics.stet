// What everything that moves has in common. The units are centimeters, kilograms and seconds.
import ./geometry { Gap, Vec, vec }

pub const gravity = 981.0

// The rules are applied once a tick. Thin plastic under heavy cans is stiff, so the motion takes
// many small steps within each tick.
pub const ticks_per_second = 120
pub const steps_per_tick = 12
pub const tick_seconds = 1.0 / F64(ticks_per_second)
pub const step_seconds = tick_seconds / F64(steps_per_tick)

// Nothing moves far enough in one step to pass through a bag.
pub const top_speed = 1200.0

// Things that are closer than this are touching.
pub const touching = 0.4

// Things that overlap are parted no faster than this, so that they don't explode.
const parting_speed = 70.0

// A slower hit than this doesn't bounce, so that things come to rest.
const least_bouncing_speed = 35.0

pub data Surface { bounce: F64, friction: F64 }

// Two things that overlap by `gap`. `velocity` is the first one's, as the second sees it. The last
// two fields say how much a unit of impulse changes that, along the gap's normal and across it.
pub data Touch { gap: Gap, velocity: Vec, give_along: F64, give_across: F64 }

// The impulse on the first of the two things that stops it from sinking or sliding any further.
pub fn Touch.impulse(self, surface: Surface) -> Vec {
  normal = @gap.normal
  closing = -@velocity.dot(normal)
  rebound = if closing > least_bouncing_speed { closing * surface.bounce } else { 0.0 }
  parting = min(-@gap.distance * 0.1 / step_seconds, parting_speed)
  push = (closing + max(rebound, parting)) / @give_along
  if push <= 0.0 { return vec(0.0, 0.0) }

  across = normal.perpendicular()
  grip = push * surface.friction
  normal * push - across * (@velocity.dot(across) / @give_across).clamp(-grip, grip)
}
