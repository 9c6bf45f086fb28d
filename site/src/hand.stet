// The hand, which chases wherever the player aims it.
import ./geometry { Vec, at_most, vec }
import ./haul { Finger }
import ./physics { gravity, tick_seconds }

pub const finger_spacing = 6.2

// Something that goes after a target as fast as an arm could, and doesn't overshoot. A pointer can
// jump across the screen, and plastic that jumped with it would tear at once.
pub data Chaser { position: Vec, velocity: Vec = vec(0.0, 0.0) }

// `strength` is the most that it speeds up or slows down by, as a multiple of gravity.
pub fn Chaser.chase(edit self, target: Vec, strength: F64) {
  way = target - @position
  stoppable_speed = (1.2 * strength * gravity * way.length()).sqrt()
  wanted = at_most(way * 9.0, min(stoppable_speed, 380.0))
  @velocity += at_most((wanted - @velocity) * 30.0, strength * gravity) * tick_seconds
  @position += @velocity * tick_seconds
}

// `position` is between the crooks of the middle and ring fingers. `tilt` is in radians, clockwise.
pub data Hand { position: Vec, tilt: F64 = 0.0 }

// Where a finger's crook is on a hand that's at the origin and isn't tilted.
pub table crook_offset(finger: Finger) -> Vec {
  :index  => vec(-1.5 * finger_spacing, -0.8)
  :middle => vec(-0.5 * finger_spacing, 0.6)
  :ring   => vec(0.5 * finger_spacing, 0.0)
  :little => vec(1.5 * finger_spacing - 0.3, -2.2)
}

// The place on a finger where handles hang.
pub fn Hand.crook(self, finger: Finger) -> Vec {
  @position + crook_offset(finger).rotate(vec(@tilt.cos(), @tilt.sin()))
}
