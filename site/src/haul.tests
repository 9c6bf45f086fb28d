import ./bag { only }

// A can and an orange in bag 0, a melon in bag 1, milk on the ground and a box in the air.
fn packed() -> Haul {
  var haul = Haul()
  for _ in 0..3 { haul.add_bag() }
  for kind in [Kind.can, :orange, :melon, :milk, :box] { haul.add_grocery(kind) }
  for grocery, place in [Place.bag(0), :bag(0), :bag(1), :ground] { haul.move(grocery, place) }
  haul
}

test "each grocery is counted and weighed in its one place" {
  var haul = packed()
  expect haul.tally() == Tally { bagged: 3, in_air: 1, on_ground: 1 }
  expect haul.grams_in(0) == 1300 and haul.grams_in(1) == 4000 and haul.grams_in(2) == 0
  haul.move(0, :bag(1))
  expect haul.grams_in(0) == 300 and haul.grams_in(1) == 5000
}

test "only what's in a bag on a finger is carried" {
  var haul = packed()
  expect haul.grip(0, :finger(:ring)) and haul.grip(1, :lifted)
  expect haul.carried().map(grocery => grocery.kind) == [:can, :orange]
  expect haul.grams_on(:ring) == 1300 and haul.grams_on(:index) == 0
}

test "a finger takes two bags, and refuses a third" {
  var haul = packed()
  expect haul.grip(0, :finger(:little)) and haul.grip(1, :finger(:little))
  expect not haul.grip(2, :finger(:little)) and haul.grips[2] == :rack
  expect haul.bags_on(:little) == [0, 1] and haul.grams_on(:little) == 5300
}

test "a bag falls with its groceries when its last handle snaps, and can't be hooked again" {
  var haul = packed()
  expect haul.grip(0, :finger(:index))
  haul.pull(0, only(0, 2_000_000))
  expect haul.grips[0] == :finger(:index)
  haul.pull(0, only(36, 2_000_000))
  expect haul.grips[0] == :loose and haul.count_at(:bag(0)) == 2
  expect not haul.grip(0, :finger(:index))
}

test "away from the car, no bag comes off the rack or goes on it, but others can be hooked" {
  var haul = packed()
  expect haul.grip(0, :loose)
  haul.leave_car()
  expect not haul.grip(1, each(Grip.finger(:ring), :lifted, :loose)) and not haul.grip(0, :rack)
  expect haul.grip(0, :finger(:ring))
}
