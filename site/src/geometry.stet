// Points and shapes in the plane. Lengths are in centimeters, and y points down.
import vectors { Vec2 }

pub type Vec = Vec2<F64>

pub fn vec(x: F64, y: F64) -> Vec { Vec2 { x, y } }

// How far a point is outside a shape, and which way is out. The distance is negative inside it.
pub data Gap { distance: F64, normal: Vec }

pub fn at_most(vector: Vec, longest: F64) -> Vec {
  length = vector.length()
  if length > longest { vector * (longest / length) } else { vector }
}

// The gap from a square corner to a point that's `beyond` its two sides. It's solid where both of
// those are negative.
pub fn corner_gap(beyond: Vec) -> Gap {
  if beyond.x > 0.0 and beyond.y > 0.0 {
    distance = beyond.length()
    return Gap { distance, normal: beyond / distance }
  }

  if beyond.x > beyond.y { return Gap { distance: beyond.x, normal: vec(1.0, 0.0) } }
  Gap { distance: beyond.y, normal: vec(0.0, 1.0) }
}

// A point is inside a polygon if the edges wind round it, even twice, as those of a crumpled bag
// can. A canvas fills a shape by the same rule.
pub fn is_inside(point: Vec, polygon: [Vec]) -> Bool {
  var turns = 0
  for i, start in polygon {
    end = polygon[(i + 1) % polygon.size]
    if (start.y > point.y) == (end.y > point.y) { continue }
    if point.x < start.x + (end.x - start.x) * (point.y - start.y) / (end.y - start.y) {
      turns += if end.y > start.y { 1 } else { -1 }
    }
  }

  turns != 0
}

// Rises smoothly from 0 to 1 as `progress` does, and starts and ends at rest.
pub fn eased(progress: F64) -> F64 {
  share = progress.clamp(0.0, 1.0)
  share * share * (3.0 - 2.0 * share)
}

expect {
  triangle: List<Vec> = [vec(-2.0, 1.0), vec(2.0, 1.0), vec(0.0, -1.0)]
  is_inside(vec(0.0, 0.0), triangle + triangle) and not is_inside(vec(-1.5, 0.0), triangle)
}

expect corner_gap(vec(3.0, 4.0)) == Gap { distance: 5.0, normal: vec(0.6, 0.8) }
expect corner_gap(vec(-3.0, -1.0)) == Gap { distance: -1.0, normal: vec(0.0, 1.0) }
