// Which part of the world the canvas shows.
import ./geometry { Vec, vec }

// However the window is shaped, at least this many centimeters are in view.
const least_width = 144.0
const least_height = 150.0

// `size` is the canvas's size in pixels, `scale` is pixels per centimeter, and `corner` is the
// point of the world that's at the top left.
pub data Camera { size: Vec, scale: F64, spot: Vec, corner: Vec }

// A camera that looks at `spot`, which is on the ground.
pub fn Camera.new(size: Vec, spot: Vec) -> Camera {
  scale = max(min(size.x / least_width, size.y / least_height), 0.01)
  seen = size / scale
  below = 14.0 + 0.12 * (seen.y - least_height)
  Camera { size, scale, spot, corner: spot + vec(-seen.x / 2.0, below - seen.y) }
}

pub fn Camera.to_world(self, pixel: Vec) -> Vec { @corner + pixel / @scale }

pub fn Camera.to_pixel(self, point: Vec) -> Vec { (point - @corner) * @scale }

pub fn Camera.far_corner(self) -> Vec { @to_world(@size) }

expect Camera(vec(1200.0, 600.0), vec(50.0, 0.0)).to_pixel(vec(50.0, 0.0)) == vec(600.0, 544.0)
expect Camera(vec(432.0, 900.0), vec(0.0, 0.0)).to_world(vec(0.0, 0.0)).x == -72.0
