// Paints the street at dusk. The further a layer is, the less it moves with the camera.
import browser
import ../camera { Camera }
import ../geometry { Vec, vec }
import ../path { ground_y }
import ./landmarks
import ./pen { Pen, disc, glow, line, oval, polygon, scatter, slab }

const flower_colors: List<Text> = ["#f08fb0", "#ffd76e", "#c9a7ff", "#fff1e0"]

pub fn paint(pen: Pen, camera: Camera) {
  (left, right) = (camera.corner.x, camera.far_corner().x)
  horizon = camera.spot.y - 76.0
  sky(pen, camera, horizon)
  layer(camera, 0.2, 58.0, (x, seed) => neighbor(pen, x, horizon, seed))
  layer(camera, 0.5, 47.0, (x, seed) => tree(pen, x, horizon, seed))
  layer(camera, 1.0, 17.0, (x, seed) => hedge(pen, x, seed))
  layer(camera, 1.0, 11.0, (x, seed) => flower(pen, x, seed))
  if left < 60.0 { landmarks.car(pen) }
  for x in path.steps[..2] { landmarks.lamp(pen, x + 14.0) }
  if right > landmarks.house_x - 40.0 { landmarks.house(pen) }
  ground(pen, camera)
}

// Paints a row of things that are `spacing` apart. A `nearness` of 1 is level with the path.
fn layer(camera: Camera, nearness: F64, spacing: F64, paint_one: fn(F64, Int)) {
  shift = camera.spot.x * (1.0 - nearness)
  first = ((camera.corner.x - shift) / spacing).floor().to_int_clamped() - 1
  last = ((camera.far_corner().x - shift) / spacing).ceil().to_int_clamped() + 1
  for i in first..=last { paint_one(F64(i) * spacing + shift, i) }
}

fn sky(pen: Pen, camera: Camera, horizon: F64) {
  seen = camera.size / camera.scale
  dusk = pen.create_linear_gradient(0, horizon - 88.0, 0, horizon - 5.0)
  dusk.add_color_stop(0, "#20244f")
  dusk.add_color_stop(0.45, "#4f4180")
  dusk.add_color_stop(0.78, "#b5658a")
  dusk.add_color_stop(1, "#f59f78")
  pen.fill_style = dusk
  pen.fill_rect(camera.corner.x, camera.corner.y, seen.x, seen.y)
  for star in 0..40 {
    x = camera.corner.x + scatter(star) * seen.x
    y = horizon - 38.0 - scatter(star + 90) * 110.0
    disc(pen, "rgb(255 244 225 / 0.6)", x, y, 0.15 + 0.2 * scatter(star + 200))
  }
}

fn neighbor(pen: Pen, x: F64, horizon: F64, seed: Int) {
  eaves = horizon - 8.0 - 9.0 * scatter(seed)
  half = 15.0 + 7.0 * scatter(seed + 50)
  color = "#4a3d72"
  slab(pen, color, x - 30.0, horizon - 4.0, 60.0, 110.0)
  slab(pen, color, x - half, eaves, 2.0 * half, 30.0)
  slab(pen, color, x + half * 0.4, eaves - 11.0, 3.0, 9.0)
  polygon(pen, color, [
    vec(x - half - 2.5, eaves + 0.3),
    vec(x, eaves - 12.0),
    vec(x + half + 2.5, eaves + 0.3),
  ])
  for window in 0..3 {
    light = if scatter(seed * 3 + window) > 0.55 { "#e9ae72" } else { "#3d3363" }
    slab(pen, light, x - 10.0 + 8.0 * F64(window), eaves + 2.5, 3.2, 4.0, rounding: 0.4)
  }
}

fn tree(pen: Pen, x: F64, horizon: F64, seed: Int) {
  size = 11.0 + 8.0 * scatter(seed + 7)
  middle = vec(x + 18.0 * scatter(seed + 21), horizon + 24.0 - size)
  for (across, down, share) in [(0.0, 0.0, 1.0), (-0.9, 0.7, 0.85), (0.95, 0.6, 0.8)] {
    disc(pen, "#2e3459", middle.x + across * size, middle.y + down * size, size * share)
  }

  slab(pen, "#2e3459", x - 24.0, horizon + 14.0, 48.0, 100.0)
}

fn hedge(pen: Pen, x: F64, seed: Int) {
  top = -x * path.slope * 1.9 - 30.0 - 5.0 * scatter(seed + 3)
  disc(pen, "#1c3a42", x, top, 13.0)
  slab(pen, "#1c3a42", x - 9.0, top, 18.0, 90.0)
  for leaf in 0..4 {
    spot = vec(x - 12.0 * scatter(seed * 4 + leaf), top - 7.0 + 8.0 * F64(leaf))
    oval(pen, "#254a4e", spot.x, spot.y, 2.2, 1.0, angle: 3.0 * scatter(seed + leaf * 31))
  }
}

fn flower(pen: Pen, x: F64, seed: Int) {
  root = vec(x + 6.0 * scatter(seed), ground_y(x) + 1.0)
  for lean in [-2.4, 0.3, 2.6] {
    polygon(pen, "#2f6152", [root - vec(1.0, 0.0), root + vec(lean, -6.0), root + vec(1.0, 0.0)])
  }

  if scatter(seed + 11) < 0.62 { return }
  head = root + vec(1.0, -8.0 - 5.0 * scatter(seed + 5))
  line(pen, "#2f6152", 0.4, [root, head])
  disc(pen, flower_colors[seed.floor_mod(flower_colors.size)], head.x, head.y, 1.1)
}

// The top of the path, which is the same ground that things land on.
fn surface(left: F64, right: F64) -> List<Vec> {
  var points: List<Vec> = [vec(left, ground_y(left))]
  for step in path.steps.filter(step => left < step < right) {
    points.extend([vec(step, ground_y(step) + path.step_height), vec(step, ground_y(step))])
  }

  points + [vec(right, ground_y(right))]
}

fn ground(pen: Pen, camera: Camera) {
  (left, far) = (camera.corner.x - 1.0, camera.far_corner() + vec(1.0, 1.0))
  top = surface(left, far.x)
  for (color, depth) in [("#a3919f", 0.0), ("#7a6a85", 1.6), ("#3a3050", 6.5)] {
    polygon(pen, color, top.map(point => point + vec(0.0, depth)) + [far, vec(left, far.y)])
  }

  layer(camera, 1.0, 27.0, (x, seed) => {
    line(pen, "#54476a", 0.5, [vec(x, ground_y(x) + 0.4), vec(x, ground_y(x) + 6.4)])
    for pebble in 0..3 {
      at = x + 27.0 * scatter(seed * 3 + pebble)
      oval(pen, "#473b5f", at, ground_y(at) + 10.0 + 6.0 * F64(pebble), 1.8, 0.9)
    }
  })
}
