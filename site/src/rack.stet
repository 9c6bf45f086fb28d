// The wire rack by the car, which holds a new bag open with its bottom just on the ground.
import ./bag { Side }
import ./geometry { Gap, Vec, vec }
import ./net

pub const base = vec(0.0, -0.6)

// Its two posts are this far from its middle. They keep groceries from rolling off with the bag.
pub const half_width = 15.5

pub fn peg(side: Side) -> Vec { base + vec(side.sign * net.width / 2.0, -net.height) }

// The gap from the nearer post to a point that's between them.
pub fn gap(point: Vec) -> Gap {
  across = point.x - base.x
  Gap {
    distance: half_width - across.abs(),
    normal: vec(if across < 0.0 { 1.0 } else { -1.0 }, 0.0),
  }
}
