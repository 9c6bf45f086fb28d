// Which grocery G takes, and which bag on the hand it's aimed at.
import ./haul { Grip, Haul }
import ./motion { Motion }
import ./world { World }

const reach = 100.0

// Whether a grocery is on the ground, or in a fallen bag that has landed.
pub fn has_fallen(haul: Haul, motion: Motion, grocery: Int) -> Bool {
  match haul.groceries[grocery].place {
    :ground => true
    :air => false
    :bag(bag) => haul.grips[bag] == :loose and motion.nets[bag].has_landed
  }
}

// The grocery that G would take now.
pub fn nearest_now(world: World) -> Int? {
  nearest(world.haul, world.motion, world.carrier.x, world.grasp.held_grocery())
}

// The fallen grocery that's nearest along the path to `x`, other than the one that's `held`.
pub fn nearest(haul: Haul, motion: Motion, x: F64, held: Int?) -> Int? {
  proved require motion.bodies.size == haul.groceries.size and motion.nets.size == haul.bags.size
  claim is_nearest(haul, motion, x, held, result)

  List
    .filled_by(haul.groceries.size, grocery => grocery)
    .filter(grocery => held != grocery and has_fallen(haul, motion, grocery))
    .filter(grocery => distance(motion, grocery, x) <= reach)
    .min_by(grocery => distance(motion, grocery, x))
}

fn distance(motion: Motion, grocery: Int, x: F64) -> F64 {
  (motion.bodies[grocery].position.x - x).abs()
}

// Groceries are numbered in the order in which they left the car, and a tie goes to the first.
pub spec fn is_nearest(haul: Haul, motion: Motion, x: F64, held: Int?, choice: Int?) -> Bool {
  chosen = choice else return every grocery in 0..haul.groceries.size {
    not may_take(haul, motion, x, held, grocery)
  }

  least = (motion.bodies[chosen].position.x - x).abs()
  0 <= chosen < haul.groceries.size
    and may_take(haul, motion, x, held, chosen)
    and every other in 0..haul.groceries.size {
      away = (motion.bodies[other].position.x - x).abs()
      if may_take(haul, motion, x, held, other) {
        if other < chosen { least < away } else { least <= away }
      }
    }
}

spec fn may_take(haul: Haul, motion: Motion, x: F64, held: Int?, grocery: Int) -> Bool {
  place = haul.groceries[grocery].place
  is_in_landed_bag =
    place is :bag(bag) and haul.grips[bag] == :loose and motion.nets[bag].has_landed
  (place == :ground or is_in_landed_bag)
    and held != grocery
    and (motion.bodies[grocery].position.x - x).abs() <= 100.0
}

// The lightest hanging bag that has both handles and no hole.
pub fn lightest_bag(haul: Haul) -> Int? {
  claim is_lightest(haul, result)

  List
    .filled_by(haul.bags.size, bag => bag)
    .filter(bag => haul.grips[bag] is :finger(_) and haul.bags[bag].is_sound())
    .min_by(bag => (haul.grams_in(bag), finger_number(haul.grips[bag])))
}

fn finger_number(grip: Grip) -> Int {
  :finger(finger) = grip else panic("the bag is on a finger")
  Int(finger)
}

// A tie goes to the finger nearest the thumb, and then to the older bag.
pub spec fn is_lightest(haul: Haul, choice: Int?) -> Bool {
  chosen = choice else return every bag in 0..haul.bags.size { not may_fill(haul, bag) }

  0 <= chosen < haul.bags.size and may_fill(haul, chosen) and every other in 0..haul.bags.size {
    if may_fill(haul, other) { rank(haul, chosen) <= rank(haul, other) }
  }
}

spec fn may_fill(haul: Haul, bag: Int) -> Bool {
  haul.grips[bag] is :finger(_)
    and haul.bags[bag].has_handle(:left)
    and haul.bags[bag].has_handle(:right)
    and haul.bags[bag].holes() == 0
}

spec fn rank(haul: Haul, bag: Int) -> (Int, Int, Int) {
  from_thumb = match haul.grips[bag] {
    :finger(:index) => 0
    :finger(:middle) => 1
    :finger(:ring) => 2
    else => 3
  }

  (haul.grams_in(bag), from_thumb, bag)
}
