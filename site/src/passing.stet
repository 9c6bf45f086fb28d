// Passing a bag from one finger to another, which takes a press on each.
import ./haul { Finger, Haul }

pub type Snag = no_bag | numb(Finger)

// A press on a finger. It does nothing at the car or the door.
pub fn press(edit haul: Haul, finger: Finger) -> Snag? {
  if not haul.is_on_path() { return none }
  giver = copy haul.chosen else {
    if not haul.grips.has(:finger(finger)) { return :no_bag }
    haul.choose(finger)
    return none
  }

  haul.choose(none)
  if finger == giver { return none }
  if haul.is_numb(finger) { return :numb(finger) }
  given = heavier_bag(haul, giver)
  if not haul.grip(given, :finger(finger)) { haul.exchange(given, lighter_bag(haul, finger)) }
  none
}

// Bags are numbered from the oldest, and in both of these a tie goes to the first.
fn heavier_bag(haul: Haul, finger: Finger) -> Int {
  haul.bags_on(finger).min_by(bag => -haul.grams_in(bag)) else panic("the finger has a bag")
}

fn lighter_bag(haul: Haul, finger: Finger) -> Int {
  haul.bags_on(finger).min_by(bag => haul.grams_in(bag)) else panic("the finger has a bag")
}
