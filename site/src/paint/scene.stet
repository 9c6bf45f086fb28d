// Paints one frame, from back to front.
import browser
import ../bag { Side }
import ../camera { Camera }
import ../geometry { Vec, vec }
import ../haul { Place }
import ../path
import ../rack
import ../world { World }
import ./arm
import ./bags
import ./groceries
import ./pen { Pen, disc, line, outline, oval, polygon, slab }
import ./scenery

// `density` is how many of the canvas's pixels there are across each of the page's.
pub fn paint(pen: Pen, world: World, camera: Camera, density: F64) {
  scale = camera.scale * density
  pen.set_transform(scale, 0, 0, scale, -camera.corner.x * scale, -camera.corner.y * scale)
  pen.line_cap = :round
  pen.line_join = :round

  scenery.paint(pen, camera)
  paint_rack(pen)
  paint_shadows(pen, world)
  for bag, grip in world.haul.grips {
    if grip is :rack | :loose { paint_bag(pen, world, bag) }
  }

  paint_groceries(pen, world, :ground)
  hand = world.carrier.hand()
  arm.paint_back(pen, hand, world.haul, world.ticks)
  for bag, grip in world.haul.grips {
    if grip is :finger(_) | :lifted { paint_bag(pen, world, bag) }
  }

  arm.paint_fingertips(pen, hand, world.haul, world.ticks)
  paint_groceries(pen, world, :air)
  if world.grasp.landing(world.haul, world.carrier) is some(:finger(finger)) {
    paint_target(pen, hand.crook(finger))
  }
}

fn paint_bag(pen: Pen, world: World, bag: Int) {
  bags.paint_back(pen, world.motion.nets[bag], bag)
  paint_groceries(pen, world, :bag(bag))
  bags.paint_front(pen, world.motion.nets[bag], world.haul.bags[bag], bag)
}

fn paint_groceries(pen: Pen, world: World, place: Place) {
  for is_in_front in [false, true] {
    for i, grocery in world.haul.groceries {
      if grocery.place != place or grocery.kind.rolls_in_front() != is_in_front { continue }
      groceries.paint(pen, world.motion.bodies[i], i)
    }
  }
}

fn paint_shadows(pen: Pen, world: World) {
  for body in world.motion.bodies {
    x = body.position.x
    nearness = 1.0 / (1.0 + max(body.height_above_ground(), 0.0) / 18.0)
    color = "rgb(20 12 35 / {0.4 * nearness})"
    oval(
      pen,
      color,
      x,
      path.ground_y(x) + 0.6,
      body.radius * (1.6 - 0.6 * nearness),
      1.1,
      angle: -path.slope,
    )
  }
}

fn paint_rack(pen: Pen) {
  for side in Side.all {
    top = rack.peg(side)
    foot = vec(rack.base.x + (rack.half_width + 0.6) * side.sign, path.ground_y(top.x))
    line(pen, "#9aa6b8", 0.9, [
      top,
      vec(foot.x, top.y + 2.0),
      foot,
      foot + vec(2.5 * side.sign, 0.0),
    ])
    disc(pen, "#d7dee8", top.x, top.y, 1.1)
  }
}

// Rings the finger that's about to take a bag.
fn paint_target(pen: Pen, crook: Vec) {
  disc(pen, "rgb(255 201 77 / 0.3)", crook.x, crook.y, 5.4)
  outline(pen, "#fff4e2", 0.7)
}
