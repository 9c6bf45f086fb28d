// Checks a tick's record of places against where things are, by README.md's rules. It has its own
// geometry and figures, and must not share them with the code that it checks.
import ./bag { skin_start, skin_strands }
import ./body { Body }
import ./geometry { Vec, vec }
import ./haul { Place }
import ./path
import ./silhouette
import ./world { World, skin_of }

// These are in centimeters, and between `surely` and `possibly` either answer will do. A grocery
// rests 0.3 above the ground. The physics measures heights straight down, which adds up to 0.2 to
// the gap from a step's edge.
table Doubt | to_ground: F64 | to_grocery: F64 | heap: F64 {
  surely    | 0.45           | 0.3             | 8.99
  possibly  | 0.8            | 0.5             | 9.01
}

fn distance_to_segment(point: Vec, start: Vec, end: Vec) -> F64 {
  along = end - start
  share = ((point - start).dot(along) / max(along.length_squared(), 1e-12)).clamp(0.0, 1.0)
  (start + along * share - point).length()
}

fn distance_to_line(point: Vec, line: [Vec]) -> F64 {
  var least = F64.infinity()
  for i in 1..line.size {
    least = min(least, distance_to_segment(point, line[i - 1], line[i]))
  }

  least
}

// The angles that the sides make at a point inside add up to whole turns, and outside to nothing.
fn surrounds(shape: [Vec], point: Vec) -> Bool {
  var angle = 0.0
  for i, corner in shape {
    (from, to) = (corner - point, shape[(i + 1) % shape.size] - point)
    angle += from.cross(to).atan2(from.dot(to))
  }

  angle.abs() > 3.0
}

fn trace_ground() -> List<Vec> {
  var line: List<Vec> = [vec(path.curb_x, path.ground_y(path.curb_x))]
  for x in path.steps {
    line += [vec(x, path.ground_y(x - 1e-6)), vec(x, path.ground_y(x))]
  }

  line + [vec(path.end_x, path.ground_y(path.end_x))]
}

const ground = trace_ground()

fn height_of(point: Vec) -> F64 {
  distance_to_line(point, ground) * if point.y > path.ground_y(point.x) { -1.0 } else { 1.0 }
}

// A grocery is all that's within `rounding` of this rectangle, whose first corner is repeated.
fn core_of(body: Body) -> List<Vec> {
  across = body.facing * (body.kind.width / 2.0 - body.kind.rounding)
  down = body.facing.perpendicular() * (body.kind.height / 2.0 - body.kind.rounding)
  [across + down, down - across, -across - down, across - down, across + down].map(
    offset => body.position + offset
  )
}

fn is_on_ground(body: Body, gap: F64) -> Bool {
  core_of(body).any(corner => height_of(corner) - body.kind.rounding < gap)
}

fn has_corner_near(body: Body, other: Body, gap: F64) -> Bool {
  core = core_of(other)
  core_of(body).any(corner => {
    distance_to_line(corner, core) < body.kind.rounding + other.kind.rounding + gap
      or surrounds(core, corner)
  })
}

fn are_touching(a: Body, b: Body, gap: F64) -> Bool {
  (a.position - b.position).length() < 25.0
    and (has_corner_near(a, b, gap) or has_corner_near(b, a, gap))
}

// A new grocery starts in the air.
fn place_in(world: World, grocery: Int) -> Place {
  world.haul.groceries.get(grocery)?.place else :air
}

// Loose oranges only lie on each other, and what's in a bag that's held up isn't part of a pile.
fn can_pile(was: World, now: World, a: Int, b: Int, doubt: Doubt) -> Bool {
  bags = [a, b].filter_map(i => if place_in(was, i) is :bag(bag) { bag } else { none })
  if bags.is_empty() {
    return (now.haul.groceries[a].kind == :orange) == (now.haul.groceries[b].kind == :orange)
  }

  doubt == :possibly and bags.all(bag => now.haul.grips[bag] == :loose)
}

// Whether a grocery touches the ground, or is part of a pile that does.
fn is_grounded(was: World, now: World, grocery: Int, doubt: Doubt) -> Bool {
  var pile: List<Int> = [grocery], next = 0
  while next < pile.size {
    member = copy pile[next]
    body = now.motion.bodies[member]
    if is_on_ground(body, doubt.to_ground) { return true }
    for i, other in now.motion.bodies {
      if pile.has(i) or not are_touching(body, other, doubt.to_grocery) { continue }
      if can_pile(was, now, member, i, doubt) { pile.push(i) }
    }

    next += 1
  }

  false
}

// The knots of a bag's skin, numbered from 0 at the left of the mouth, that whole strands still
// join to the mouth. A panel spans three strands of skin.
fn joined_knots(world: World, bag: Int) -> List<Int> {
  strands = world.motion.nets[bag].springs
  var joined: List<Int> = [0, 27], next = 0
  while next < joined.size {
    knot = copy joined[next]
    for other in max(knot - 3, 0)..=min(knot + 3, 27) {
      (low, apart) = (min(knot, other), (knot - other).abs())
      by_skin = apart == 1 and not strands[5 + low].is_torn
      by_panel = apart == 3 and low % 3 == 0 and not strands[37 + low / 3].is_torn
      if (by_skin or by_panel) and not joined.has(other) { joined.push(other) }
    }

    next += 1
  }

  joined.sorted()
}

// A bag's edge, from one side of the mouth to the other. It leaves out what has been torn off.
pub fn edge_of(world: World, bag: Int) -> List<Vec> {
  skin = skin_of(world, bag)
  joined_knots(world, bag).map(knot => skin[knot])
}

// A bag is painted within the span of its own plastic, but for a hole's ragged edge.
fn check_shape(world: World, bag: Int) {
  edge = edge_of(world, bag)
  var least = copy edge[0], most = copy edge[0]
  for point in edge { (least, most) = (least.min(point), most.max(point)) }
  for point in silhouette.back(world.motion.nets[bag]) {
    expect (point - point.max(least).min(most)).length() < 9.01
  }
}

// The direction in which a bag's mouth opens.
fn outward(skin: [Vec]) -> Vec {
  across = (skin[skin.size - 1] - skin[0]).normalize_or_zero()
  vec(across.y, -across.x)
}

// The space for a heap is as wide as the mouth, and is lower when the bag is tilted.
fn heap_of(skin: [Vec], doubt: Doubt) -> List<Vec> {
  rise = outward(skin) * (doubt.heap * max(-outward(skin).y, 0.0))
  [skin[skin.size - 1], skin[skin.size - 1] + rise, skin[0] + rise, skin[0]]
}

fn is_inside(world: World, bag: Int, grocery: Int, doubt: Doubt) -> Bool {
  (net, at) = (world.motion.nets[bag], world.motion.bodies[grocery].position)
  if net.has_landed { return surrounds(silhouette.back(net), at) }
  skin = edge_of(world, bag)
  surrounds(skin + heap_of(skin, doubt), at)
}

fn is_dropping_in(world: World, bag: Int, grocery: Int, doubt: Doubt) -> Bool {
  (net, body) = (world.motion.nets[bag], world.motion.bodies[grocery])
  if net.has_landed or (world.haul.grips[bag] == :rack and not world.is_at_car()) { return false }
  skin = skin_of(world, bag)
  surrounds(heap_of(skin, doubt), body.position)
    and (body.velocity - net.knots[skin_start].velocity).dot(outward(skin)) <= 0.0
}

// A bag has landed if its skin has touched the ground since it was last held.
fn check_landing(was: World, now: World, bag: Int) {
  has_landed = now.motion.nets[bag].has_landed
  if now.haul.grips[bag] != :loose {
    expect not has_landed
  } else if bag < was.haul.bags.size and was.motion.nets[bag].has_landed {
    expect has_landed
  } else {
    lowest = edge_of(now, bag).map(height_of).min() else panic("a bag has knots")
    expect if has_landed { lowest < 0.5 } else { lowest > 0.3 }
  }
}

// Whether this piece of a bag's edge is a hole, or is past the end of the skin and so the mouth.
fn is_open(world: World, bag: Int, piece: Int) -> Bool {
  not (0 <= piece < skin_strands) or world.haul.bags[bag].strands[skin_start + piece].is_torn
}

// Whether a grocery is by a hole or the mouth. It may be heaped 9 cm above that.
fn is_at_an_opening(world: World, bag: Int, grocery: Int) -> Bool {
  (edge, at) = (edge_of(world, bag), world.motion.bodies[grocery].position)
  any i, knot in joined_knots(world, bag) {
    is_open(world, bag, knot) and distance_to_segment(at, edge[i], edge[(i + 1) % edge.size]) < 9.01
  }
}

// One that passes in front of a bag can be caught by its mouth while it overlaps the skin.
fn is_clear_of_skin(world: World, bag: Int, grocery: Int) -> Bool {
  body = world.motion.bodies[grocery]
  distance_to_line(body.position, skin_of(world, bag)) > body.kind.width / 2.0 - 1.0
}

// Whether a grocery's middle has crossed sound skin. The lip of an opening can be dragged over it.
fn has_passed_through_skin(was: World, now: World, bag: Int, grocery: Int) -> Bool {
  (before, after) = (skin_of(was, bag), skin_of(now, bag))
  (from, to) = (was.motion.bodies[grocery].position, now.motion.bodies[grocery].position)
  any i in 0..skin_strands {
    // This is what the strand has swept, as the grocery sees it.
    swept = [before[i] - from, before[i + 1] - from, after[i + 1] - to, after[i] - to]
    surrounds(swept, vec(0.0, 0.0)) and every near in i - 1..=i + 1 { not is_open(now, bag, near) }
  }
}

fn check_place(was: World, now: World, grocery: Int, is_settled: Bool) {
  (from, place) = (place_in(was, grocery), place_in(now, grocery))
  at = now.motion.bodies[grocery].position
  expect path.curb_x < at.x < path.end_x and at.y < path.ground_y(at.x)
  if now.grasp.held_grocery() == grocery or now.grabbed?.held_grocery() == grocery {
    expect place == :air
    return
  }

  if from is :bag(bag) {
    expect not is_settled or not has_passed_through_skin(was, now, bag, grocery)
    if place != from {
      expect not is_inside(now, bag, grocery, :surely)
      has_lost_a_piece = joined_knots(now, bag).size < joined_knots(was, bag).size
      expect has_lost_a_piece
        or is_at_an_opening(was, bag, grocery)
        or is_at_an_opening(now, bag, grocery)
    }
  } else if from == :air and place is not :bag(_) {
    expect every bag in 0..now.haul.bags.size { not is_dropping_in(now, bag, grocery, :surely) }
  }

  match place {
    :bag(bag) if place == from => expect is_inside(now, bag, grocery, :possibly)
    :bag(bag) => expect from == :air and is_dropping_in(now, bag, grocery, :possibly)
    :ground => expect is_grounded(was, now, grocery, :possibly)
    :air => expect not is_grounded(was, now, grocery, :surely)
  }
}

// `settled` has the groceries that have been clear of their bag's skin since they got into it.
pub fn check_tick(was: World, now: World, edit settled: Set<Int>) {
  for bag in 0..now.haul.bags.size {
    check_landing(was, now, bag)
    check_shape(now, bag)
  }

  for i, grocery in now.haul.groceries {
    check_place(was, now, i, settled.has(i))
    if grocery.place is :bag(bag) {
      if not settled.has(i) and is_clear_of_skin(now, bag, i) { settled.add(i) }
    } else {
      settled.swap_remove(i)
    }
  }
}
