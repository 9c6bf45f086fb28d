// The wire rack by the car, which holds a new bag open with its bottom just on the ground.
import ./bag { Side }
import ./body { Body }
import ./geometry { Gap, Vec, vec }
import ./net
import ./physics { gravity }

pub const base = vec(0.0, -0.6)

// Its two posts are this far from its middle. They keep groceries from rolling off with the bag.
pub const half_width = 15.5

pub fn peg(side: Side) -> Vec { base + vec(side.sign * net.width / 2.0, -net.height) }

// This is negative for a grocery that's below the open bag's mouth.
pub fn height_above(body: Body) -> F64 { base.y - net.mouth_height - body.position.y }

// Whether a grocery that's flying freely will come down in the open bag's mouth, or on its rim.
pub fn may_catch(body: Body) -> Bool {
  (position, velocity) = (body.position, body.velocity)
  squared_speed_at_mouth = velocity.y * velocity.y + 2.0 * gravity * height_above(body)
  if squared_speed_at_mouth < 0.0 { return false }
  seconds = (squared_speed_at_mouth.sqrt() - velocity.y) / gravity
  seconds >= 0.0 and (position.x + velocity.x * seconds - base.x).abs() < half_width + body.radius
}

// The gap from the nearer post to a point that's between them.
pub fn gap(point: Vec) -> Gap {
  across = point.x - base.x
  Gap {
    distance: half_width - across.abs(),
    normal: vec(if across < 0.0 { 1.0 } else { -1.0 }, 0.0),
  }
}
