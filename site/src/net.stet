// A bag in motion: knots round its outline, and a spring for each of its strands.
import random { Rng }
import ./bag { Bag, Side, outline_end, skin_end, skin_start, skin_strands, strands_per_panel }
import ./geometry { Vec, at_most, vec }
import ./path
import ./physics { gravity, step_seconds, tick_seconds, top_speed, touching }
import ./plastic { Length }
import ./spring { Knot, Spring }

const handle_strand_length = 3.1
const skin_strand_length = 3.1
const strands_per_side = skin_strands / 3

pub const width = skin_strand_length * F64(strands_per_side)

// A new bag stands as a square of skin, with its handles on top.
pub const mouth_height = width
pub const height = mouth_height + handle_strand_length * F64(skin_start)

// These are the weights, in kilograms, that new strands hold without stretching for good.
const handle_holds = 3.1
const skin_holds = 4.4
const panel_holds = 2.7

// The sides spring apart to this width, which keeps a hanging bag open.
const open_width = 21.0
const spreading = 5500.0

// The knots are too heavy for plastic, so they feel less gravity, and the air holds them back.
const knot_gravity = 0.3 * gravity
const air_drag = 2.2
const bending = 900.0
const air_pressure = 26.0

pub type Net {
  pub knots: List<Knot>,
  pub springs: List<Spring>,

  // For each knot, whether it's still part of the bag. The others are on scraps that have torn off.
  pub readonly is_joined: List<Bool>,

  // Whether its skin has touched the ground since anything last held it.
  pub readonly has_landed: Bool = false,
}

// A new bag stands open, with the middle of its bottom at `base`. No two strands are quite as
// strong as each other, so its handles go one at a time.
pub fn Net.new(base: Vec, edit rng: Rng) -> Net {
  knots = List.filled_by(outline_end + 1, i => Knot { position: base + standing_place(i) })
  lean = 0.08 * (rng.float() - 0.5)
  var springs = List<Spring>()
  for i in 0..outline_end {
    lopsided = if i < skin_start { 1.0 + lean } else { 1.0 - lean }
    holds = if bag.part_of(i) == :handle { handle_holds * lopsided } else { skin_holds }
    length = (standing_place(i + 1) - standing_place(i)).length()
    springs.push(Spring(i, i + 1, length, holds * gravity * (0.995 + 0.01 * rng.float()), 400.0))
  }

  panel_length = 1.2 * skin_strand_length * F64(strands_per_panel)
  for i in skin_start..skin_end by strands_per_panel {
    springs.push(Spring(i, i + strands_per_panel, panel_length, panel_holds * gravity, 0.0))
  }

  springs.push(Spring(skin_start, skin_end, 1.1 * width, skin_holds * gravity, 0.0))
  Net { is_joined: joined_to_mouth(springs), knots, springs }
}

fn standing_place(knot: Int) -> Vec {
  if knot > outline_end / 2 {
    return standing_place(outline_end - knot).times(vec(-1.0, 1.0))
  }

  if knot < skin_start {
    return vec(-width / 2.0, F64(knot) * handle_strand_length - height)
  }

  along = F64(knot - skin_start) * skin_strand_length
  vec(max(along - width, 0.0) - width / 2.0, min(along - width, 0.0))
}

// For each knot, whether whole strands lead to it from the mouth.
fn joined_to_mouth(springs: [Spring]) -> List<Bool> {
  var is_joined = List.filled_by(outline_end + 1, knot => knot == skin_start or knot == skin_end)
  loop {
    link = springs.first_where(spring => {
      not spring.is_torn and is_joined[spring.from] != is_joined[spring.to]
    }) else return is_joined

    is_joined[link.from] = true
    is_joined[link.to] = true
  }
}

// The knot at the top of a handle.
pub fn tip_of(side: Side) -> Int {
  if side == :left { 0 } else { outline_end }
}

// This is in the innermost loops, where a call and a copy would take a quarter of the time.
pub inline fn Net.at(self, knot: Int) -> read Vec { @knots[knot].position }

// The knots round the bag, from the left of its mouth to the right, without those on scraps.
pub fn Net.skin_knots(self) -> List<Int> {
  var joined = List<Int>()
  for knot in skin_start..=skin_end {
    if @is_joined[knot] { joined.push(knot) }
  }

  joined
}

pub fn Net.outline(self) -> List<Vec> { @skin_knots().map(knot => @at(knot)) }

pub fn Net.middle_of(self, strand: Int) -> Vec {
  @at(@springs[strand].from).mix(@at(@springs[strand].to), 0.5)
}

pub fn Net.lengths(self) -> List<Length> { @springs.map(spring => spring.length(@knots)) }

pub spec fn Net.matches(self, plastic: Bag) -> Bool {
  @springs.size == plastic.strands.size
    and every i, spring in @springs { spring.matches(plastic.strands[i]) }
}

// Takes on the plastic's state.
pub fn Net.match_bag(edit self, plastic: Bag) {
  require @springs.size == bag.strand_count
  claim @matches(plastic)

  has_new_tear = any i, spring in @springs { spring.is_torn != plastic.strands[i].is_torn }
  for i, edit spring in @springs { spring.match_strand(plastic.strands[i]) }
  if has_new_tear { @is_joined = joined_to_mouth(@springs) }
}

// A tick's dents last until the next begins, so that they're painted.
pub fn Net.clear_dents(edit self) {
  for edit spring in @springs { spring.dent = 0.0 }
}

pub fn Net.tug(edit self) {
  for edit spring in @springs { spring.tug(edit @knots) }
  @resist_creases()
  @hold_open()
  @billow()
}

fn Net.resist_creases(edit self) {
  for i in 1..outline_end {
    if @springs[i - 1].is_torn or @springs[i].is_torn { continue }
    bend = (@at(i - 1) + @at(i + 1)) * 0.5 - @at(i)
    change = at_most(bend, 2.0) * (bending * step_seconds)
    @knots[i].velocity += change
    @knots[i - 1].velocity -= change * 0.5
    @knots[i + 1].velocity -= change * 0.5
  }
}

// The air in a bag keeps it from folding inside out.
fn Net.billow(edit self) {
  for i in skin_start + 1..skin_end {
    if @springs[i - 1].is_torn or @springs[i].is_torn { continue }
    along = at_most(@at(i + 1) - @at(i - 1), 2.0 * skin_strand_length)
    @knots[i].velocity += along.perpendicular() * (air_pressure * step_seconds)
  }
}

fn Net.hold_open(edit self) {
  across = @at(skin_end) - @at(skin_start)
  squeeze = open_width - across.length()
  if squeeze <= 0.0 or @springs[bag.mouth].is_torn { return }
  change = across.normalize_or_zero() * (squeeze * spreading * step_seconds)
  @knots[skin_start].velocity -= change
  @knots[skin_end].velocity += change
}

// Keeps one side of the mouth from swinging in under its handle.
pub fn Net.spread(edit self, side: Side) {
  rim = if side == :left { skin_start } else { skin_end }
  inward = (@at(tip_of(side)).x - @at(rim).x) * side.sign
  if inward > 0.0 {
    @knots[rim].velocity.x += side.sign * inward * spreading * step_seconds
  }
}

pub fn Net.may_land(self) -> Bool {
  @knots.any(knot => path.gap(knot.position).distance < 2.0 + knot.velocity.length() * tick_seconds)
}

pub fn Net.note_landing(edit self, is_loose: Bool) {
  @has_landed = is_loose and (@has_landed or @is_touching_ground())
}

fn Net.is_touching_ground(self) -> Bool {
  @outline().any(point => path.ground_gap(point).distance < touching)
}

pub fn Net.hit_ground(edit self) {
  for edit knot in @knots {
    ground = path.gap(knot.position)
    if ground.distance >= 0.0 { continue }
    knot.position -= ground.normal * ground.distance
    sinking = max(-knot.velocity.dot(ground.normal), 0.0)
    sliding = knot.velocity + ground.normal * sinking
    knot.velocity = sliding - at_most(sliding, 0.7 * sinking)
  }
}

// Moves it for one step, and then lets gravity and the air act.
pub fn Net.fly(edit self) {
  for edit knot in @knots {
    knot.position += knot.velocity * step_seconds
    knot.velocity = at_most(knot.velocity, 2.0 * top_speed) * (1.0 - air_drag * step_seconds)
    knot.velocity.y += knot_gravity * step_seconds
  }
}
