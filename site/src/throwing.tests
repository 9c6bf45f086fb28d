// What's hooked while a grocery that the pointer has let go is still on its way to the open bag.
import ./geometry { Vec, vec }
import ./goods { Kind }
import ./outing { Outing, fling, move_pointer, play_ticks }
import ./packer { Report }
import ./physics { gravity }

type Across = Int where -70 <= it <= 70
type Height = Int where 12 <= it <= 150
type Rise = Int where 0 <= it <= 80
type Aim = Int where -8 <= it <= 8
type Pause = Int where 0 <= it <= 50

// A grocery is taken from the dock to `spot`, and the open bag may have a can in it already.
fn holding(kind: Kind, spot: Vec, has_can: Bool) -> Outing {
  var outing = Outing(:nothing, 1)
  if has_can { outing.order(:pack(:can)) }
  expect play_ticks(edit outing, 70) == []
  move_pointer(edit outing, spot)
  expect outing.pick_up_new(kind)
  outing
}

// The velocity that takes a grocery from `spot` up to `rise` above that or the mouth, whichever is
// higher, and brings it down over `aim`.
fn lob(spot: Vec, rise: F64, aim: F64) -> Vec {
  top = min(spot.y, -45.0) - rise
  (up, down) = ((2.0 * (spot.y - top) / gravity).sqrt(), (2.0 * (-35.0 - top) / gravity).sqrt())
  vec((aim - spot.x) / (up + down), -gravity * up)
}

// A finger or Walk is pressed `pause` ticks after the grocery is let go.
fn check_throw(kind: Kind, spot: Vec, velocity: Vec, has_can: Bool, pause: Int, is_walk: Bool) {
  var outing = holding(kind, spot, has_can)
  fling(edit outing, spot, velocity)
  expect play_ticks(edit outing, pause) == []

  // A grocery can miss or bounce out, so a bag that's left alone shows what this one should get.
  var alone = copy outing
  expect play_ticks(edit alone, 480) == []
  grams = alone.world.haul.grams_in(0)

  if is_walk { outing.toggle_pace(:walk) } else { outing.order(:hook(:middle)) }
  var reports = List<Report>()
  for _ in 0..480 {
    if outing.world.haul.grips[0] == :rack { reports += play_ticks(edit outing, 1) }
  }

  expect outing.world.haul.grams_on(:middle) == grams
  expect reports.has(:bag_is_empty) == (grams == 0 and not is_walk)
}

test "a finger or Walk takes the bag with whatever was dropped or thrown into it" (
  kind: Kind,
  from: (Across, Height),
  rise: Rise,
  aim: Aim,
  has_can: Bool,
  pause: Pause,
  is_walk: Bool,
) {
  set_time_limit(240s)
  spot = vec(F64(from.0), -F64(from.1))
  check_throw(kind, spot, lob(spot, F64(rise), F64(aim)), has_can, pause, is_walk)
}

test "a finger or Walk waits for a can that's let go at rest, or lobbed from below the rim" {
  spot = each(vec(0.0, -45.0), vec(0.0, -130.0), vec(50.0, -15.0))
  velocity = if spot.x == 0.0 { vec(0.0, 0.0) } else { lob(spot, 40.0, 0.0) }
  check_throw(:can, spot, velocity, each(false, true), 0, each(false, true))
}

test "a finger doesn't wait for a grocery that's still held, wherever that is" (
  kind: Kind,
  at: (Across, Height),
  has_can: Bool,
  pause: Pause,
) {
  var outing = holding(kind, vec(F64(at.0), -F64(at.1)), has_can)
  expect play_ticks(edit outing, pause) == []
  is_empty = outing.world.haul.grams_in(0) == 0
  outing.order(:hook(:index))
  expect play_ticks(edit outing, 1) == if is_empty { [Report.bag_is_empty] } else { [] }
  expect (outing.world.haul.grips[0] == :rack) == is_empty
}
