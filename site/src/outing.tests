// Helpers for tests that play a trip without the page.
import ./haul { Finger }
import ./receipt { Receipt }
import ./world { carrying, stand, swing_held }

// Returns the reports.
pub fn play_ticks(edit outing: Outing, ticks: Int) -> List<Report> {
  var reports = List<Report>()
  for _ in 0..ticks {
    if outing.tick() is some(report) { reports.push(report) }
  }

  reports
}

pub fn play(edit outing: Outing, seconds: F64) -> List<Report> {
  play_ticks(edit outing, (seconds * 120.0).to_int_clamped())
}

// The pointer lets go of its grocery, just as that has this position and velocity.
pub fn fling(edit outing: Outing, position: Vec, velocity: Vec) {
  swing_held(edit outing.world, position, velocity)
  outing.put_down()
}

pub fn outing_in(world: World) -> Outing { Outing { world, packer: Packer() } }

// Groceries stand this far uphill of the hand.
pub fn among(world: World, litter: [(Kind, F64)]) -> Outing {
  var strewn = copy world
  for (kind, offset) in litter { stand(edit strewn, kind, world.carrier.x + offset) }
  var outing = outing_in(strewn)
  expect play(edit outing, 0.5) == []
  outing
}

// The hand has these bags, and the open one has a can that has landed.
pub fn with_last_can(bags: [(Finger, List<Kind>)]) -> Outing {
  var outing = among(carrying(bags), [])
  outing.order(:pack(:can))
  expect play(edit outing, 1.0) == []
  outing
}

// Returns the reports, in the tick in which the car is left.
pub fn leave(edit outing: Outing) -> List<Report> {
  var reports = List<Report>()
  for _ in 0..20 * 120 {
    reports += play_ticks(edit outing, 1)
    if not outing.world.is_at_car() { return reports }
  }

  panic("the hand never left the car")
}

// Plays on to the door, with nothing more to report.
pub fn finish(edit outing: Outing) -> Receipt {
  while not outing.world.carrier.is_at_door() { expect outing.tick() is none }
  Receipt(outing.world.haul, outing.world.carrier.seconds_out)
}

pub fn order_all(edit outing: Outing, orders: [Order]) {
  for order in orders { outing.order(order) }
}

pub fn has_orders(outing: Outing) -> Bool { not outing.packer.orders.is_empty() }

// Unlike a press of Walk or Run, this doesn't stop a hand that's at this pace already.
pub fn set_pace(edit outing: Outing, pace: Pace) {
  if outing.world.carrier.pace != pace { outing.toggle_pace(pace) }
}

pub fn move_pointer(edit outing: Outing, spot: Vec) { world.move_pointer(edit outing.world, spot) }
