// When a bag changes hands, its handles glide to their new place, since a jump would snap them.
import ./bag { Side }
import ./geometry { Vec, eased, vec }
import ./physics { tick_seconds }

// `left` and `right` are how far each handle was from its new place when the glide began, and
// `velocity` is how the bag was moving then.
pub data Glide {
  left: Vec = vec(0.0, 0.0),
  right: Vec = vec(0.0, 0.0),
  velocity: Vec = vec(0.0, 0.0),
  progress: F64 = 0.0,
  // It's going to a finger, so the hand waits at the car until it's over.
  is_awaited: Bool = false,
}

fn Glide.seconds(self) -> F64 {
  0.2 + 0.13 * max(@left.length(), @right.length()).sqrt() + @velocity.length() / 600.0
}

pub fn Glide.tick(edit self) { @progress = min(@progress + tick_seconds / @seconds(), 1.0) }

pub fn Glide.is_over(self) -> Bool { @progress >= 1.0 }

pub fn Glide.keeps_carrier(self) -> Bool { @is_awaited and not @is_over() }

// How fast a handle is moving, as whatever holds it sees it.
pub fn Glide.velocity_of(self, side: Side) -> Vec {
  var next = copy self
  next.tick()
  (next.remaining(side) - @remaining(side)) / tick_seconds
}

// How far a handle still has to go.
pub fn Glide.remaining(self, side: Side) -> Vec {
  start = if side == :left { @left } else { @right }
  coasting = @velocity * (@seconds() * @progress * (1.0 - @progress) * (1.0 - @progress))
  start * (1.0 - eased(@progress)) + coasting
}
