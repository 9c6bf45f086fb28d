// The trip that's under way, and everything that the player can do to it.
import ./geometry { Vec }
import ./loads
import ./physics { tick_seconds }

pub var world = loads.packed(:usual, Random.below(1_000_000))

// This is time that has passed but is too short for a tick.
var spare_seconds = 0.0

pub fn pass_time(seconds: F64) {
  @spare_seconds += seconds
  while @spare_seconds >= tick_seconds {
    @spare_seconds -= tick_seconds
    @world.tick()
  }
}

// Sends the hand this far from where it rests.
pub fn aim_hand(offset: Vec) { @world.carrier.aim_at(offset) }

pub fn jiggle() { @world.carrier.jiggle() }
