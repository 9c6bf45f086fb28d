// Which bag comes along when the hand sets off, and which finger takes it.
import ./haul { Finger, Haul }

// The open bag, unless it's empty.
pub fn find(haul: Haul) -> Int? {
  bag = try haul.find_bag(:rack)
  if haul.grams_in(bag) > 0 { bag } else { none }
}

// Of the fingers that can take a bag, the one with the most strength to spare. A tie goes to the
// first, which is nearest the thumb.
pub fn taker(haul: Haul) -> Finger? {
  Finger.all.filter(finger => haul.can_take_bag(finger)).min_by(finger => haul.grams_over(finger))
}
