// A grocery that's being steered into a bag. G starts one from where it lay, and the pointer starts
// one by letting go of it in front of a bag.
import ./bag { skin_end, skin_start }
import ./geometry { Vec, eased, vec }
import ./haul { Haul }
import ./motion { Motion }
import ./net { Net }

const fetch_ticks = 84
const toss_ticks = 40
const fall_ticks = 24

// G's grocery is let fall this long after it sets out.
pub const ticks_until_let_fall = fetch_ticks + toss_ticks

pub type Leg =
  // It's brought over the bag from where it lay.
  | fetch(from: Vec)
  // It's steered to the bag's mouth.
  | toss
  // It's then let fall, but kept over the mouth until it's in, since a bag flaps at a run.
  | fall

// The present leg lasts until the tick `ends_at`.
pub data Flight { grocery: Int, bag: Int, leg: Leg, ends_at: Int }

pub fn fetch(grocery: Int, bag: Int, from: Vec, now: Int) -> Flight {
  Flight { grocery, bag, leg: :fetch(from), ends_at: now + fetch_ticks }
}

pub fn toss(grocery: Int, bag: Int, now: Int) -> Flight {
  Flight { grocery, bag, leg: :toss, ends_at: now + toss_ticks }
}

// The grocery counts as held, and so is in the air, until it's let fall.
pub fn Flight.held_grocery(self) -> Int? {
  if @leg is :fall { none } else { @grocery }
}

// Steers the grocery for one tick, and returns what's left of the flight. The hand is going up the
// path at `hand_speed`.
pub fn Flight.steer(self, edit motion: Motion, haul: Haul, hand_speed: F64, now: Int) -> Flight? {
  mouth = above_mouth(motion.nets[@bag])
  bag_speed = if haul.grips[@bag] is :finger(_) { hand_speed } else { 0.0 }
  edit body = motion.bodies[@grocery]
  match @leg {
    :fetch(from) => {
      progress = 1.0 - F64(@ends_at - now) / F64(fetch_ticks)
      body.draw_toward(on_the_way(from, mouth, progress), hand_speed * progress)
      if now >= @ends_at { return toss(@grocery, @bag, @ends_at) }
    }
    :toss => {
      body.draw_toward(mouth, bag_speed)
      if now >= @ends_at {
        return Flight { ..self, leg: :fall, ends_at: @ends_at + fall_ticks }
      }
    }
    :fall => {
      falling_speed = copy body.velocity.y
      body.draw_toward(mouth, bag_speed)
      body.velocity.y = falling_speed
      if now >= @ends_at or haul.groceries[@grocery].place != :air { return none }
    }
  }

  self
}

fn above_mouth(net: Net) -> Vec {
  net.at(skin_start).mix(net.at(skin_end), 0.5) - vec(0.0, 11.0)
}

// Where a grocery that G is fetching should be, as `progress` goes from 0 to 1. It rises before it
// goes across, and comes down from above, so as not to plow through what's on the path or in a bag.
fn on_the_way(from: Vec, to: Vec, progress: F64) -> Vec {
  across = eased((progress - 0.35) / 0.65)
  vec(from.mix(to, across).x, from.mix(to - vec(0.0, 12.0), eased(progress / 0.55)).y)
}
