// A strand of plastic as a spring between two knots.
import ./geometry { Vec, vec }
import ./physics { step_seconds }
import ./plastic { Length, Strand, whole, yield_point }

// This is far heavier than real plastic, which would need much smaller steps.
pub const knot_mass = 0.02

// Plastic pulls harder against a quick stretch than a slow one, which is what stills a bouncing
// bag. These are how much harder, and how fast that fades.
const quick_share = 1.2
const fading_per_second = 36.0

pub data Knot { position: Vec, velocity: Vec = vec(0.0, 0.0) }

pub type Spring {
  pub readonly from: Int,
  pub readonly to: Int,
  new_length: F64,
  strength: F64,  // This is the force at which it yields when it's new.
  buckling: F64,  // This is its stiffness when it's squeezed.
  pub readonly rest: F64,
  pub readonly is_torn: Bool = false,
  stiffness: F64 = 0.0,
  last_extension: F64 = 0.0,
  settled: F64 = 0.0,   // This is the part of its extension that it has got used to.
  pub dent: F64 = 0.0,  // This is the stretch that sharp corners have added in this tick.
}

pub fn Spring.new(from: Int, to: Int, length: F64, strength: F64, buckling: F64) -> Spring {
  var spring = Spring { from, to, new_length: length, strength, buckling, rest: length }
  spring.match_strand(Strand())
  spring
}

// Whether it has its strand's rest length, and has let go just if that has torn.
pub spec fn Spring.matches(self, strand: Strand) -> Bool {
  @is_torn == strand.is_torn and identical(@rest, @new_length * F64(strand.rest) / F64(whole))
}

// Drawn plastic is tougher for its thickness, so it weakens more slowly than it thins. That's why a
// whole handle draws out, and not just its weakest strand.
pub fn Spring.match_strand(edit self, strand: Strand) {
  claim @matches(strand)

  thickness = F64(strand.thickness()) / F64(whole)
  yield_force = @strength * (0.98 + 0.02 * thickness)
  @rest = @new_length * F64(strand.rest) / F64(whole)
  @stiffness = yield_force / (@rest * F64(yield_point) / F64(whole))
  @is_torn = strand.is_torn
}

// How long the plastic is now, counting the way round any corner that's digging into it.
pub fn Spring.length(self, knots: [Knot]) -> Length {
  span = (knots[@to].position - knots[@from].position).length() + @dent * @rest
  (span / @new_length * F64(whole)).to_int_clamped(0, 1000 * whole)
}

// Pulls its two knots together for one step.
pub fn Spring.tug(edit self, edit knots: [Knot]) {
  if @is_torn { return }
  between = knots[@to].position - knots[@from].position
  length = max(between.length(), 0.001)
  extension = max(length - @rest, 0.0)
  @settled += (extension - @settled) * fading_per_second * step_seconds
  force = if extension > 0.0 {
    max(extension + quick_share * (extension - @settled), 0.0) * @stiffness
  } else {
    (length - @rest) * @buckling
  }

  // A little of the speed between them is lost too, or the knots would ring.
  opening = (extension - @last_extension) / step_seconds
  @last_extension = extension
  change = force * step_seconds / knot_mass + opening * 0.08
  knots[@from].velocity += between * (change / length)
  knots[@to].velocity -= between * (change / length)
}
