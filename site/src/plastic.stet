// How a short strand of plastic stretches, thins and tears. Everything here is a whole number of
// millionths, so that the rules are exact and can be proved.

pub const whole = 1_000_000

// A strand springs back from any stretch up to this one.
pub const yield_point = 120_000

// A strand that's this thin is a thread. It has no give left, and tears at the yield point.
pub const thread_thickness = 300_000

// Even the slightest overload adds this much length in a tick, so a heavy bag creeps.
const least_growth = 50

// A length, in millionths of the length that the strand had when it was new.
pub type Length = Int where 0 <= it <= 1000 * whole

// A thickness, in millionths of the thickness that the strand had when it was new.
pub type Thickness = Int where 0 <= it <= whole

// `rest` is the length that it goes back to when it's let go. Anything over `whole` is permanent
// stretch.
pub type Strand { pub readonly rest: Length = whole, pub readonly is_torn: Bool = false }
  claim whole <= @rest <= 5 * whole
  claim every method { @follows(old self) }

pub fn Strand.new() -> Strand {
  claim result.rest == whole and not result.is_torn

  Strand {}
}

// Whether this could be the same strand later on: it hasn't shrunk, and it hasn't mended.
pub spec fn Strand.follows(self, earlier: Strand) -> Bool {
  @rest >= earlier.rest and (@is_torn or not earlier.is_torn)
}

// Drawing plastic out doesn't make more of it, so a strand that's twice as long is half as thick.
pub fn Strand.thickness(self) -> Thickness {
  claim result * @rest <= whole * whole < (result + 1) * @rest

  whole * whole / @rest
}

// How far `length` is beyond the strand's rest length, in millionths of that. Slack counts as 0.
pub fn Strand.stretch_at(self, length: Length) -> Int {
  claim if length <= @rest {
    result == 0
  } else {
    result * @rest <= (length - @rest) * whole < (result + 1) * @rest
  }

  max(length - @rest, 0) * whole / @rest
}

// The most stretch that plastic of this thickness survives.
pub fn limit(thickness: Thickness) -> Int {
  claim yield_point <= result <= 620_000

  yield_point + max(thickness - thread_thickness, 0) * 5 / 7
}

pub fn Strand.gives_way_at(self, length: Length) -> Bool {
  @stretch_at(length) > limit(@thickness())
}

// Whether this is what a tick at `length` makes of `was`. The claims on bags and trips pass it on.
pub spec fn Strand.wore_by(self, was: Strand, length: Length) -> Bool {
  stretch = was.stretch_at(length)
  @is_torn == (was.is_torn or stretch > limit(was.thickness()))
    and if @is_torn or stretch <= yield_point {
      @rest == was.rest
    } else {
      was.rest < @rest <= length and @thickness() < was.thickness()
    }
}

// Holds the strand at `length` for one tick.
pub fn Strand.pull(edit self, length: Length) {
  spec was = old self
  spec is_big = was.stretch_at(length) > yield_point

  // It tears when its own stretch passes the limit for its thickness, and at no other time.
  claim @is_torn == (was.is_torn or was.stretch_at(length) > limit(was.thickness()))

  // It springs back from a small pull, and a big one leaves it longer and thinner.
  claim if not is_big { self == was }
  claim if is_big and not @is_torn { @rest > was.rest and @thickness() < was.thickness() }

  // Slack plastic never tears, and no plastic ends up longer than it was pulled.
  claim if length <= was.rest { @is_torn == was.is_torn }
  claim @rest <= max(was.rest, length)
  claim @wore_by(was, length)

  if @is_torn { return }
  if @gives_way_at(length) {
    @is_torn = true
    return
  }

  overload = @stretch_at(length) - yield_point
  if overload > 0 { @rest += growth(@rest, overload) }
}

// Growth goes with the square of the overload. So a bag that's a little too heavy sags for many
// seconds, while a hard jerk draws its handles out before they can snap.
fn growth(rest: Length, overload: Int) -> Int {
  require 0 <= overload <= whole / 2
  claim least_growth <= result <= least_growth + rest / 4
  claim (result - least_growth) * whole <= rest * overload

  least_growth + rest * (overload * overload / whole) / whole
}

pub proof fn thinner_is_weaker(thin: Thickness, thick: Thickness) {
  require thin <= thick
  claim limit(thin) <= limit(thick)
}

// README.md's figures are written out, since the claims above would follow a slip in a constant.
pub proof fn has_the_promised_limits(thickness: Thickness) {
  claim whole == 1_000_000 and yield_point == 120_000
  claim limit(whole) == 620_000

  // A thread is 30% as thick as it was, or less.
  claim if thickness <= 300_000 { limit(thickness) == 120_000 }
}
