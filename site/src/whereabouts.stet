// Works out each grocery's place from where its body has got to.
import ./haul { Haul, Place }
import ./lining
import ./motion { Motion }
import ./physics { touching }

// Whether a grocery that was at `was` may now be recorded at `place`. The shapes that this asks
// about are only tested.
pub spec fn agrees(motion: Motion, held: [Int], grocery: Int, was: Place, place: Place) -> Bool {
  body = motion.bodies[grocery]
  if held.has(grocery) { return place == :air }
  if was is :bag(bag) and lining.holds(motion.nets[bag], body.position) { return place == was }
  match place {
    :bag(bag) =>
      was == :air and not motion.nets[bag].has_landed and lining.catches(motion.nets[bag], body)
    :air => not (body.height_above_ground() < touching)
    :ground => true
  }
}

// The place of each grocery in turn. Any that the pointer or G is holding is in the air.
pub fn places(haul: Haul, motion: Motion, held: [Int]) -> List<Place> {
  proved require motion.bodies.size == haul.groceries.size and motion.nets.size == haul.bags.size
  claim result.size == haul.groceries.size
  claim every grocery, was in haul.groceries {
    agrees(motion, held, grocery, was.place, result[grocery])
  }

  claim every grocery, place in result { haul.can_move(grocery, place) }

  var found = List.filled_by(haul.groceries.size, grocery => {
    if held.has(grocery) { return Place.air }
    if bag_of(haul, motion, grocery) is some(bag) { return Place.bag(bag) }
    if motion.bodies[grocery].height_above_ground() < touching { Place.ground } else { Place.air }
  })

  ground_piles(edit found, haul, motion, held)
  found
}

// A grocery stays in its bag for as long as it's inside it, and only gets into one by the mouth.
fn bag_of(haul: Haul, motion: Motion, grocery: Int) -> Int? {
  body = motion.bodies[grocery]
  if haul.groceries[grocery].place is :bag(bag) {
    return if lining.holds(motion.nets[bag], body.position) { bag } else { none }
  }

  // What lies on a flat bag isn't scooped up when that's lifted.
  if haul.groceries[grocery].place == :ground { return none }
  for bag, net in reverse motion.nets {
    if not haul.is_closed(bag) and lining.catches(net, body) { return bag }
  }

  none
}

// Whatever lies on something that's on the ground is on the ground too.
fn ground_piles(edit places: [Place], haul: Haul, motion: Motion, held: [Int]) {
  claim every i, place in places {
    place == old places[i] or (place == :ground and old places[i] == :air and not held.has(i))
  }

  if not places.has(:air) { return }
  var is_grounded = motion.bodies.map(body => body.height_above_ground() < touching)
  var supports = supports_in(haul, motion)
  loop {
    at = supports.find_where(((top, under)) => is_grounded[under] and not is_grounded[top])
      else return
    (top, _) = supports.swap_remove(at)
    is_grounded[top] = true
    if places[top] == :air and not held.has(top) { places[top] = :ground }
  }
}

// Each grocery that could be lying on another, with that other. A bag that's held up isn't a pile.
fn supports_in(haul: Haul, motion: Motion) -> List<(Int, Int)> {
  var supports = List<(Int, Int)>()
  for (a, b) in motion.neighbors(haul) {
    if [a, b].any(grocery => (haul.grip_of(grocery) else :loose) != :loose) { continue }
    if motion.bodies[a].distance_to(motion.bodies[b]) < touching {
      supports.extend([(a, b), (b, a)])
    }
  }

  supports
}
