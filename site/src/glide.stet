// When a bag changes hands, its handles glide to their new place, since a jump would snap them.
import ./bag { Side }
import ./geometry { Vec, eased, vec }
import ./physics { tick_seconds }

// `left` and `right` are how far each handle was from its new place when the glide began.
pub type Glide { left: Vec, right: Vec, progress: F64 = 0.0 }

pub fn Glide.new(left: Vec = vec(0.0, 0.0), right: Vec = vec(0.0, 0.0)) -> Glide {
  Glide { left, right }
}

pub fn Glide.tick(edit self) {
  seconds = 0.2 + 0.13 * max(@left.length(), @right.length()).sqrt()
  @progress = min(@progress + tick_seconds / seconds, 1.0)
}

// How far each handle still has to go.
pub fn Glide.remaining(self, side: Side) -> Vec {
  (if side == :left { @left } else { @right }) * (1.0 - eased(@progress))
}
