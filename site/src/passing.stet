// Passing a bag from one finger to another, which takes a press on each.
import ./haul { Finger, Haul }

pub type Snag = no_bag | numb(Finger)

// A press on a finger. It does nothing at the car or the door.
pub fn press(edit haul: Haul, finger: Finger) -> Snag? {
  claim has_answered(old haul, haul, finger, result)

  if not haul.is_on_path() { return none }
  giver = copy haul.chosen else {
    if not haul.grips.has(:finger(finger)) { return :no_bag }
    haul.choose(finger)
    return none
  }

  haul.choose(none)
  if finger == giver { return none }
  if haul.is_numb(finger) { return :numb(finger) }
  given = heavier_bag(haul, giver)
  if not haul.grip(given, :finger(finger)) { haul.exchange(given, lighter_bag(haul, finger)) }
  none
}

// Bags are numbered from the oldest, and in both of these a tie goes to the first.
fn heavier_bag(haul: Haul, finger: Finger) -> Int {
  claim 0 <= result < haul.grips.size and is_heavier(haul, finger, result)

  haul.bags_on(finger).min_by(bag => -haul.grams_in(bag)) else panic("the finger has a bag")
}

fn lighter_bag(haul: Haul, finger: Finger) -> Int {
  claim 0 <= result < haul.grips.size and is_lighter(haul, finger, result)

  haul.bags_on(finger).min_by(bag => haul.grams_in(bag)) else panic("the finger has a bag")
}

// Whether `now` and `snag` are what a press on `finger` should make of `was`.
pub spec fn has_answered(was: Haul, now: Haul, finger: Finger, snag: Snag?) -> Bool {
  if not was.has_left_car or was.has_reached_door { return identical(now, was) and snag is none }
  if not identical(now.groceries, was.groceries) or not identical(now.bags, was.bags) {
    return false
  }

  giver = was.chosen
    else return now.grips == was.grips
      and if was.grips.has(:finger(finger)) {
        now.chosen == finger and snag is none
      } else {
        now.chosen is none and snag == :no_bag
      }

  if now.chosen is not none { return false }
  if finger == giver { return now.grips == was.grips and snag is none }
  if was.stamina(finger).state == :numb { return now.grips == was.grips and snag == :numb(finger) }
  has_two = was.grips.count(grip => grip == :finger(finger)) == 2
  snag is none and now.grips.size == was.grips.size and every bag, grip in was.grips {
    now.grips[bag]
      == if is_heavier(was, giver, bag) {
        :finger(finger)
      } else if has_two and is_lighter(was, finger, bag) {
        :finger(giver)
      } else {
        grip
      }
  }
}

spec fn is_heavier(haul: Haul, finger: Finger, bag: Int) -> Bool {
  haul.grips[bag] == :finger(finger) and every other, grip in haul.grips {
    (grams, other_grams) = (haul.grams_in(bag), haul.grams_in(other))
    if grip == :finger(finger) {
      grams > other_grams or (grams == other_grams and bag <= other)
    }
  }
}

spec fn is_lighter(haul: Haul, finger: Finger, bag: Int) -> Bool {
  haul.grips[bag] == :finger(finger) and every other, grip in haul.grips {
    (grams, other_grams) = (haul.grams_in(bag), haul.grams_in(other))
    if grip == :finger(finger) {
      grams < other_grams or (grams == other_grams and bag <= other)
    }
  }
}
