// Which bag comes along when the hand sets off, and which finger takes it.
import ./haul { Finger, Grip, Haul }

// The open bag, unless it's empty.
pub fn find(haul: Haul) -> Int? {
  claim if result is some(bag) { is_last(haul, bag) } else { not is_waiting(haul) }

  bag = try haul.find_bag(:rack)
  if haul.grams_in(bag) > 0 { bag } else { none }
}

// Of the fingers that can take a bag, the one with the most strength to spare. A tie goes to the
// first, which is nearest the thumb.
pub fn taker(haul: Haul) -> Finger? {
  claim if not haul.has_left_car {
    if result is some(finger) { is_taker(haul, finger) } else { is_hand_full(haul) }
  }

  Finger.all.filter(finger => haul.can_take_bag(finger)).min_by(finger => haul.grams_over(finger))
}

// Whether this is the open bag, and has a grocery in it.
pub spec fn is_last(haul: Haul, bag: Int) -> Bool {
  haul.grips.find(:rack) == bag and haul.groceries.any(grocery => grocery.place == :bag(bag))
}

pub spec fn is_waiting(haul: Haul) -> Bool {
  haul.grips.find(:rack) is some(bag) and is_last(haul, bag)
}

spec fn is_full(haul: Haul, finger: Finger) -> Bool {
  haul.grips.count(grip => grip == :finger(finger)) == 2
}

pub spec fn is_hand_full(haul: Haul) -> Bool {
  every finger: Finger { is_full(haul, finger) }
}

pub spec fn is_taker(haul: Haul, finger: Finger) -> Bool {
  spare = finger.strength - haul.load_on(finger)
  not is_full(haul, finger) and every other: Finger {
    other_spare = other.strength - haul.load_on(other)
    is_full(haul, other)
      or spare > other_spare
      or (spare == other_spare and Int(finger) <= Int(other))
  }
}

// What holds a bag once `finger`, if there is one, has taken the last bag.
pub spec fn grip_after(was: Haul, finger: Finger?, bag: Int) -> Grip {
  if finger is some(taking) and is_last(was, bag) { :finger(taking) } else { was.grips[bag] }
}
