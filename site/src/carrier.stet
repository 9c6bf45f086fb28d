// The person who has the bags. Only their hand is ever seen.
import math { tau }
import ./geometry { Vec, vec }
import ./hand { Chaser, Hand }
import ./path
import ./physics { tick_seconds }

pub const start_x = 66.0
const hand_height = 100.0

// How far the hand can go from where it rests.
const reach_least = vec(-95.0, -24.0)
const reach_most = vec(95.0, 70.0)

// The arm gives this many centimeters for each kilogram on it.
const sag = 0.2

const jiggle_seconds = 1.4

pub type Carrier {
  pub readonly x: F64 = start_x,
  pub readonly aim: Vec = vec(0.0, 0.0),  // This is where the hand should be, from where it rests.
  swing: Chaser = Chaser { position: vec(0.0, 0.0) },
  jiggle_left: F64 = 0.0,
}

pub fn Carrier.new() -> Carrier { Carrier {} }

pub fn Carrier.aim_at(edit self, offset: Vec) { @aim = offset.max(reach_least).min(reach_most) }

// A jiggle that's under way is made longer by whole shakes, so that the hand doesn't jerk.
pub fn Carrier.jiggle(edit self) {
  @jiggle_left = @jiggle_left.floor_mod(jiggle_seconds / 2.0) + jiggle_seconds
}

pub fn Carrier.tick(edit self, grams: Int) {
  @jiggle_left = max(@jiggle_left - tick_seconds, 0.0)
  turn = tau * @jiggle_left / jiggle_seconds
  shake = vec(8.0 * (2.0 * turn).sin(), -7.0 * (4.0 * turn).sin())
  @swing.chase(@aim + shake + vec(0.0, sag * F64(grams) / 1000.0), 2.6)
}

pub fn Carrier.hand(self) -> Hand {
  rest = vec(@x, path.ground_y(@x) - hand_height)
  Hand { position: rest + @swing.position, tilt: -@swing.position.x * 0.004 }
}

// The spot on the ground that the camera looks at.
pub fn Carrier.outlook(self) -> Vec { vec(@x - 22.0, path.ground_y(@x)) }
