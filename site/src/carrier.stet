// The person who has the bags. Only their hand is ever seen, and they never walk back to the car.
import math { tau }
import ./geometry { Vec, eased, vec }
import ./hand { Chaser, Hand }
import ./path
import ./physics { tick_seconds }

pub const start_x = 66.0
const hand_height = 100.0

// How far the hand can go from where it rests.
const reach_least = vec(-95.0, -24.0)
const reach_most = vec(95.0, 70.0)

// The arm gives this many centimeters for each kilogram on it.
const sag = 0.2

const jiggle_seconds = 1.4

// Speeds are in centimeters a second.
pub table Pace | speed: F64 {
  stand        | 0.0
  walk         | 58.0
  run          | 150.0
}

const acceleration = 130.0

pub type Carrier {
  pub readonly x: F64 = start_x,
  pub pace: Pace = :stand,
  pub readonly speed: F64 = 0.0,
  strides: F64 = 0.0,
  pub readonly seconds_out: F64 = 0.0,  // This is the trip's time, less any wait at the car.
  aim: Vec = vec(0.0, 0.0),             // This is where the hand should be, from where it rests.
  swing: Chaser = Chaser { position: vec(0.0, 0.0) },
  jiggle_left: F64 = 0.0,
  is_kept_at_car: Bool = false,
}
  // There's no walking back.
  claim @x >= start_x and 0.0 <= @speed <= 151.0
  claim every method { @x >= old @x }

  // The clock never runs while they stand at the car.
  claim every method {
    if is_near_start(@x) and @x == old @x { identical(@seconds_out, old @seconds_out) }
  }

pub fn Carrier.new() -> Carrier { Carrier {} }

pub fn Carrier.aim_at(edit self, offset: Vec) { @aim = offset.max(reach_least).min(reach_most) }

// A jiggle that's under way is made longer by whole shakes, so that the hand doesn't jerk.
pub fn Carrier.jiggle(edit self) {
  @jiggle_left = @jiggle_left.floor_mod(jiggle_seconds / 2.0) + jiggle_seconds
}

fn is_near_start(x: F64) -> Bool { x < start_x + 25.0 }

// The world's tick records the leaving of the car from this. Other code asks `World.is_at_car`.
pub fn Carrier.is_by_car(self) -> Bool {
  claim result == (@x < start_x + 25.0)

  is_near_start(@x)
}

// Whether they've been told to go, and can't yet.
pub fn Carrier.is_waiting(self) -> Bool { @is_kept_at_car and @pace != :stand }

pub fn Carrier.is_at_door(self) -> Bool { @x >= path.door_x }

pub fn Carrier.meters_to_go(self) -> Int { ((path.door_x - @x) / 100.0).ceil().to_int_clamped(0) }

pub fn Carrier.tick(edit self, grams: Int, must_wait: Bool) {
  claim if must_wait and old @is_by_car() { @is_by_car() }

  // They only wait at the car, and only when they're told to. The wait isn't timed.
  claim @is_waiting() == (must_wait and old @is_by_car() and @pace != :stand)
  claim if @is_waiting() { identical(@seconds_out, old @seconds_out) }

  // Between the car and the door, every tick counts.
  claim if not @is_by_car() and not old @is_at_door() {
    identical(@seconds_out, old @seconds_out + tick_seconds)
  }

  @is_kept_at_car = must_wait and @is_by_car()
  @step_forward()
  @jiggle_left = max(@jiggle_left - tick_seconds, 0.0)
  turn = tau * @jiggle_left / jiggle_seconds
  shake = vec(8.0 * (2.0 * turn).sin(), -7.0 * (4.0 * turn).sin())
  @swing.chase(@aim + shake + vec(0.0, sag * F64(grams) / 1000.0), 2.6)
}

fn Carrier.step_forward(edit self) {
  if @is_at_door() {
    @pace = :stand
    @speed *= 0.9
    return
  }

  stoppable_speed = 4.0 + (1.6 * acceleration * (path.door_x - @x)).sqrt()
  change = (if @is_kept_at_car { 0.0 } else { min(@pace.speed, stoppable_speed) }) - @speed
  @speed += change.clamp(-acceleration * tick_seconds, acceleration * tick_seconds)

  // An order can come when they're already moving, and too fast to slow down in time.
  (last_x, next_x) = (copy @x, @x + @speed * tick_seconds)
  if is_near_start(next_x) or not @is_kept_at_car { @x = next_x }
  @strides += (1.3 + @speed / 110.0) * tick_seconds
  if not @is_by_car() or (@x > last_x and not @is_waiting()) { @seconds_out += tick_seconds }
}

// The hand bobs at each stride, and more the faster they go.
pub fn Carrier.hand(self) -> Hand {
  turn = tau * @strides
  bob = vec(1.2 * (turn / 2.0).sin(), turn.sin()) * (0.2 * @speed.sqrt() * eased(@speed / 40.0))
  rest = vec(@x, path.ramp_y(@x, 34.0) - hand_height)
  Hand { position: rest + bob + @swing.position, tilt: -@swing.position.x * 0.004 }
}

// The spot on the ground that the camera looks at. It starts near the car, and then looks ahead.
pub fn Carrier.outlook(self) -> Vec {
  vec(@x - 22.0 + 34.0 * eased((@x - start_x) / 250.0), path.ramp_y(@x, 150.0))
}
