// The ground, which climbs from the street, past the car at x = 0, to the front door.
import ./geometry { Gap, Vec, corner_gap, eased, vec }

pub const slope = 0.04
pub const step_height = 8.0
pub const steps: List<F64> = [290.0, 560.0, 830.0, 862.0, 894.0]

// Whatever rolls away stops at the curb, and whatever is thrown stops at the end of the porch.
pub const curb_x = -330.0
pub const door_x = 1010.0
pub const end_x = 1200.0

const up_from_slope = vec(-slope, -1.0).normalize_or_zero()

pub fn ground_y(x: F64) -> F64 {
  -x * slope - step_height * F64(steps.count(step => step <= x))
}

// The ground's height if each step were smoothed into a ramp of this length.
pub fn ramp_y(x: F64, length: F64) -> F64 {
  -x * slope - step_height * steps.sum(step => eased((x - step) / length + 0.5))
}

// The gap from the nearest piece of ground to `point`.
pub fn ground_gap(point: Vec) -> Gap {
  var height = -point.x * slope - point.y
  var nearest = Gap { distance: height, normal: up_from_slope }
  for step in steps {
    before = step - point.x
    if before > nearest.distance and before > 0.0 { break }
    height -= step_height
    edge = corner_gap(vec(before, height))
    if edge.distance < nearest.distance {
      normal = if edge.normal.x == 0.0 { up_from_slope } else { -edge.normal }
      nearest = Gap { distance: edge.distance, normal }
    }
  }

  nearest
}

// The gap from the ground, or from the wall at either end of the path if that's nearer.
pub fn gap(point: Vec) -> Gap {
  ground = ground_gap(point)
  to_wall = min(point.x - curb_x, end_x - point.x)
  if to_wall >= ground.distance { return ground }
  Gap { distance: to_wall, normal: vec(-point.x.sign(), 0.0) }
}

expect ground_y(100.0) == -4.0 and ground_y(300.0) == -20.0
expect gap(vec(100.0, -14.0)).distance == 10.0 and gap(vec(300.0, -19.0)).distance == -1.0
expect gap(vec(288.0, -16.0)) == Gap { distance: 2.0, normal: vec(-1.0, 0.0) }
expect gap(vec(curb_x + 1.0, -90.0)) == Gap { distance: 1.0, normal: vec(1.0, 0.0) }
