// How one finger tires and recovers. The page calls this its grip, but in the code a Grip is what
// holds a bag.
import ./physics { ticks_per_second }

// A kilogram is worth two points a second, so in these units a gram is worth exactly one a tick.
pub const point = 1000 * ticks_per_second / 2
pub const full = 100 * point

// A finger starts to slip when its grip falls to this, and a numb one wakes when it's back here.
const low = 30 * point

pub type State = firm | slipping | numb

pub type Stamina {
  pub readonly left: Int = full,
  pub readonly state: State = :firm,
  pub readonly give_outs: Int = 0,
}
  claim 0 <= @left <= full and @give_outs >= 0
  claim match @state {
    :firm => @left >= low
    :slipping => 0 < @left <= low
    :numb => @left < low
  }

pub fn Stamina.new() -> Stamina {
  claim result.points() == 100 and result.left == full and result.give_outs == 0

  Stamina {}
}

// The grip as the page shows it. It's rounded up, so that a finger never holds on at 0.
pub fn Stamina.points(self) -> Int { @left.ceil_div(point) }

// Whether this is what a tick makes of `was`, when the load is `grams_over` the finger's strength.
// The claims on trips pass it on.
pub spec fn Stamina.tired_by(self, was: Stamina, grams_over: Int) -> Bool {
  // A point is 60,000, and there are 120 ticks in a second and 1,000 grams in a kilogram.
  unbounded = was.left - 2 * 60_000 * grams_over / (120 * 1000)
  is_numb = @left == 0 or (was.state == :numb and @left < 30 * 60_000)
  has_slipped = was.state == :slipping or @left < was.left
  @left == max(0, min(unbounded, 100 * 60_000))
    and (@state == :numb) == is_numb
    and (@state == :slipping) == (not is_numb and has_slipped and @left <= 30 * 60_000)
    and @give_outs == was.give_outs + (if was.left > 0 and @left == 0 { 1 } else { 0 })
}

// `grams_over` is negative if the finger has strength to spare.
pub fn Stamina.tick(edit self, grams_over: Int) {
  claim @tired_by(old self, grams_over)

  left = (@left - grams_over).clamp(0, full)
  if left == 0 and @left > 0 { @give_outs += 1 }
  @state = match @state {
    _ if left == 0 => :numb
    :numb => if left < low { :numb } else { :firm }
    _ if left > low => :firm
    _ if grams_over > 0 => :slipping
    else => @state
  }

  @left = left
}
