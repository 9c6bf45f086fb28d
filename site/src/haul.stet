// The record of one trip: where each grocery is, what holds each bag, the state of its plastic, and
// how tired each finger is. It knows nothing of positions. The physics reports to it, and it keeps
// the rules.
import ./bag { Bag, strand_count }
import ./goods { Kind }
import ./plastic { Length }
import ./stamina { Stamina }

pub const bags_per_finger = 2
pub const bags_on_roll = 14

// The page stays smooth with this many.
pub const most_groceries = 64

// A finger's strength is the most grams that it can carry without tiring.
pub table Finger | label: Str | strength: u16 {
  index          | "Index"    | 6000
  middle         | "Middle"   | 7000
  ring           | "Ring"     | 5000
  little         | "Pinky"    | 3000
}

// A grocery has one place, so it can't be in two bags, or in a bag and on the ground.
pub type Place = bag(Int) | air | ground
pub data Grocery { kind: Kind, place: Place }

// What a bag's handles are on. A bag that's `lifted` is being moved by the player.
pub type Grip = rack | finger(Finger) | lifted | loose

// Groceries and bags are known by their positions in these lists, which only ever grow.
pub type Haul {
  pub readonly groceries: List<Grocery> = [],
  pub readonly bags: List<Bag> = [],
  pub readonly grips: List<Grip> = [],
  pub readonly staminas: [Stamina; 4] = [Stamina(); 4],  // These go from the index to the pinky.
  pub readonly chosen: Finger? = none,  // This is the finger that's about to pass a bag.

  // The rules have only a Haul, and read this. Code that has a World asks `World.is_at_car`.
  pub readonly has_left_car: Bool = false,
  pub readonly has_reached_door: Bool = false,
}
  claim @grips.size == @bags.size
  claim @bags.size <= 14 and @groceries.size <= 64
  claim every grocery in @groceries { @has_place(grocery.place) }

  // Nothing hangs by two snapped handles, and no finger has more bags than it has room for.
  claim every i, grip in @grips { grip == :loose or @bags[i].can_hang() }
  claim every finger: Finger { @grips.count(grip => grip == :finger(finger)) <= 2 }

  // A numb finger has no bag. A chosen one has, and is only chosen between the car and the door.
  claim every grip in @grips {
    if grip is :finger(finger) { not @is_numb(finger) }
  }
  claim if @chosen is some(finger) { @is_on_path() and @grips.has(:finger(finger)) }

  // No finger is numb at the car, so only having two bags keeps one from taking the last.
  claim @has_left_car or every finger: Finger { not @is_numb(finger) }

  claim every method { @follows(old self) }
  claim every method except [tire] { @staminas == old @staminas }
  claim every method except [pull] { @has_same_plastic(old self) }
  claim every method except [move] { @has_same_places(old self) }

  // Nothing is packed at the rack, or hooked from it, once the car has been left.
  claim every method {
    if old @has_left_car { @has_left_rack_alone(old self) }
  }

pub fn Haul.new() -> Haul {
  claim result.groceries.is_empty() and result.bags.is_empty()

  Haul {}
}

// Whether this could be the same trip later on. No grocery has gone or turned into another, no bag
// has gone, and no plastic has shrunk or mended.
pub spec fn Haul.follows(self, earlier: Haul) -> Bool {
  @groceries.size >= earlier.groceries.size
    and @bags.size >= earlier.bags.size
    and every i, grocery in earlier.groceries { @groceries[i].kind == grocery.kind }
    and every i, was in earlier.bags { @bags[i].follows(was) }
}

pub spec fn Haul.has_same_plastic(self, earlier: Haul) -> Bool {
  @bags.size >= earlier.bags.size and every i, was in earlier.bags { @bags[i] == was }
}

// No grocery has changed its place, and any new one is in the air.
pub spec fn Haul.has_same_places(self, earlier: Haul) -> Bool {
  every i, grocery in @groceries { grocery.place == earlier.place_of(i) }
}

// A grocery that's yet to be taken from the car will start in the air.
pub spec fn Haul.place_of(self, grocery: Int) -> Place {
  if grocery < @groceries.size { @groceries[grocery].place } else { :air }
}

// Whether each finger has had a tick's worth of tiring or rest, for the load that it had in
// `earlier`. Neither happens at the car or the door.
pub spec fn Haul.tired_by(self, earlier: Haul) -> Bool {
  if not @has_left_car or @has_reached_door { return @staminas == earlier.staminas }
  every finger: Finger {
    @stamina(finger).tired_by(earlier.stamina(finger), earlier.load_on(finger) - finger.strength)
  }
}

// The weight of what's in a finger's bags.
pub spec fn Haul.load_on(self, finger: Finger) -> Int {
  @groceries.sum(grocery => {
    if grocery.place is :bag(bag) and @grips[bag] == :finger(finger) {
      Int(grocery.kind.grams)
    } else {
      0
    }
  })
}

pub spec fn Haul.has_same_loads(self, earlier: Haul) -> Bool {
  every finger: Finger { @load_on(finger) == earlier.load_on(finger) }
}

// Each bag that was on a finger is still there, unless its last handle has snapped or that finger's
// grip has reached 0.
pub spec fn Haul.has_kept_bags_on_fingers(self, earlier: Haul) -> Bool {
  @grips.size >= earlier.grips.size and every bag, was in earlier.grips {
    if was is :finger(_) {
      @grips[bag] == if @bags[bag].can_hang() and not @has_let_go(was) { was } else { :loose }
    }
  }
}

pub spec fn Haul.has_let_go(self, grip: Grip) -> Bool {
  grip is :finger(finger) and @stamina(finger).left == 0
}

// There's no going back and no new grocery. A bag on the rack stays there unless its handles snap,
// and nothing else has got onto the rack or into that bag.
pub spec fn Haul.has_left_rack_alone(self, earlier: Haul) -> Bool {
  @has_left_car
    and @groceries.size == earlier.groceries.size
    and every i, was in earlier.grips {
      (@grips[i] == :rack) == (was == :rack and @bags[i].can_hang())
    }
    and every i, was in earlier.groceries {
      if @groceries[i].place is :bag(bag) { @grips[bag] != :rack or was.place == :bag(bag) }
    }
}

spec fn Haul.has_place(self, place: Place) -> Bool {
  if place is :bag(bag) { 0 <= bag < @bags.size }
}

pub fn Haul.leave_car(edit self) { @has_left_car = true }

pub fn Haul.reach_door(edit self) {
  @has_reached_door = true
  @chosen = none
}

pub fn Haul.is_on_path(self) -> Bool { @has_left_car and not @has_reached_door }

pub fn Haul.is_sold_out(self) -> Bool {
  claim result == (@groceries.size == 64)

  @groceries.size >= most_groceries
}

pub fn Haul.bags_left(self) -> Int {
  claim result == 14 - @bags.size

  bags_on_roll - @bags.size
}

// A bag that's being dragged could yet be put on the rack.
pub fn Haul.is_out_of_bags(self) -> Bool {
  @bags_left() == 0 and not @grips.any(grip => grip is :rack | :lifted)
}

pub fn Haul.add_grocery(edit self, kind: Kind) {
  proved require not @has_left_car and not @is_sold_out()
  claim @groceries == old @groceries + [Grocery { kind, place: :air }]
  claim @bags == old @bags
  claim @has_same_loads(old self)

  @groceries.push(Grocery { kind, place: :air })
}

pub fn Haul.add_bag(edit self) {
  proved require @bags_left() > 0
  claim @bags == old @bags + [Bag()] and @grips == old @grips + [Grip.rack]
  claim @has_same_loads(old self)

  @bags.push(Bag())
  @grips.push(:rack)
}

// The bag on the rack takes nothing more once the car has been left.
pub fn Haul.is_closed(self, bag: Int) -> Bool { @has_left_car and @grips[bag] == :rack }

pub spec fn Haul.can_move(self, grocery: Int, place: Place) -> Bool {
  :bag(bag) = place else return true
  not @is_closed(bag) or @groceries[grocery].place == place
}

pub fn Haul.move(edit self, grocery: Int, place: Place) {
  require 0 <= grocery < @groceries.size
  require if place is :bag(bag) { 0 <= bag < @bags.size } else { true }
  proved require @can_move(grocery, place)
  claim @groceries.size == old @groceries.size and @bags == old @bags
  claim every i, was in old @groceries {
    @groceries[i].place == if i == grocery { place } else { was.place }
  }

  @groceries[grocery].place = place
}

pub fn Haul.has_room(self, finger: Finger) -> Bool {
  @grips.count(grip => grip == :finger(finger)) < bags_per_finger
}

pub fn Haul.stamina(self, finger: Finger) -> Stamina { @staminas[Int(finger)] }

pub fn Haul.is_numb(self, finger: Finger) -> Bool { @stamina(finger).state == :numb }

pub fn Haul.can_take_bag(self, finger: Finger) -> Bool {
  @has_room(finger) and not @is_numb(finger)
}

pub fn Haul.can_grip(self, bag: Int, grip: Grip) -> Bool {
  if @has_left_car and (grip == :rack or @grips[bag] == :rack) { return false }
  match grip {
    :loose => true
    :finger(finger) => @bags[bag].can_hang() and @can_take_bag(finger)
    :rack | :lifted => @bags[bag].can_hang()
  }
}

// Returns false, and changes nothing, if the bag has no handle left, the finger is full or numb, or
// the rack is out of reach.
pub fn Haul.grip(edit self, bag: Int, grip: Grip) -> Bool {
  require 0 <= bag < @bags.size
  claim result == old @can_grip(bag, grip)
  claim if result { @grips[bag] == grip } else { identical(self, old self) }
  claim every i, was in old @grips { i == bag or @grips[i] == was }
  claim @bags == old @bags and @groceries == old @groceries

  if not @can_grip(bag, grip) { return false }
  @grips[bag] = grip
  @chosen = still_chosen(@chosen, @grips)
  true
}

// Two bags change fingers in one step, so that neither finger ever has a third.
pub fn Haul.exchange(edit self, one: Int, other: Int) {
  proved require @grips.get(one) is some(:finger(_)) and @grips.get(other) is some(:finger(_))

  @grips.swap(one, other)
}

pub fn Haul.choose(edit self, finger: Finger?) {
  proved require if finger is some(chosen) { @is_on_path() and @grips.has(:finger(chosen)) }

  @chosen = finger
}

// A choice ends when that finger has no bag left.
fn still_chosen(chosen: Finger?, grips: [Grip]) -> Finger? {
  finger = try chosen
  if grips.has(:finger(finger)) { finger } else { none }
}

// Holds each strand of a bag at its length for one tick. The bag falls if its last handle snaps.
pub fn Haul.pull(edit self, bag: Int, lengths: [Length]) {
  require 0 <= bag < @bags.size and lengths.size == strand_count
  claim @bags.size == old @bags.size and @groceries == old @groceries
  claim @bags[bag].wore_by(old @bags[bag], lengths)
  claim every i, was in old @bags { i == bag or @bags[i] == was }
  claim every i, was in old @grips { i == bag or @grips[i] == was }
  claim @grips[bag] == if @bags[bag].can_hang() { old @grips[bag] } else { :loose }

  @bags[bag].pull(lengths)
  if not @bags[bag].can_hang() { @grips[bag] = :loose }
  @chosen = still_chosen(@chosen, @grips)
}

// Tires or rests each finger for one tick. One that gives out drops its bags.
pub fn Haul.tire(edit self) {
  claim @tired_by(old self)
  claim @bags == old @bags and @groceries == old @groceries
  claim every bag, was in old @grips {
    @grips[bag] == if @has_let_go(was) { :loose } else { was }
  }

  if not @is_on_path() { return }
  overloads = Finger.all.map(finger => @grams_over(finger))
  for i, edit stamina in @staminas { stamina.tick(overloads[i]) }
  for edit grip in @grips {
    if grip is :finger(finger) and @staminas[Int(finger)].left == 0 { grip = :loose }
  }

  @chosen = still_chosen(@chosen, @grips)
}

pub fn Haul.count_at(self, place: Place) -> Int {
  @groceries.count(grocery => grocery.place == place)
}

pub fn Haul.grams_in(self, bag: Int) -> Int {
  @groceries.sum(grocery => if grocery.place == :bag(bag) { Int(grocery.kind.grams) } else { 0 })
}

pub fn Haul.find_bag(self, grip: Grip) -> Int? { @grips.find(grip) }

// What holds the bag that a grocery is in, if it's in one.
pub fn Haul.grip_of(self, grocery: Int) -> Grip? {
  if @groceries[grocery].place is :bag(bag) { @grips[bag] } else { none }
}

pub fn Haul.bags_on(self, finger: Finger) -> List<Int> {
  claim result == range_list(0, @grips.size).filter(bag => @grips[bag] == :finger(finger))

  var found = List<Int>()
  for bag, grip in @grips {
    if grip == :finger(finger) { found.push(bag) }
  }

  found
}

pub fn Haul.grams_on(self, finger: Finger) -> Int {
  claim result == @load_on(finger)

  var grams = 0
  for grocery in @groceries {
    :bag(bag) = grocery.place else continue
    if @grips[bag] == :finger(finger) { grams += grocery.kind.grams }
  }

  grams
}

// This is negative if the finger has strength to spare.
pub fn Haul.grams_over(self, finger: Finger) -> Int { @grams_on(finger) - finger.strength }

// The groceries that are in bags on the fingers.
pub fn Haul.carried(self) -> List<Grocery> {
  @groceries.filter(grocery => grocery.place is :bag(bag) and @grips[bag] is :finger(_))
}

pub fn Haul.carried_grams(self) -> Int { @carried().sum(grocery => Int(grocery.kind.grams)) }

pub data Tally { bagged: Int, in_air: Int, on_ground: Int }

pub fn Haul.tally(self) -> Tally {
  claim result.bagged + result.in_air + result.on_ground == @groceries.size
  claim result.in_air == @count_at(:air) and result.on_ground == @count_at(:ground)

  var tally = Tally { bagged: 0, in_air: 0, on_ground: 0 }
  for grocery in @groceries {
    match grocery.place {
      :bag(_) => tally.bagged += 1
      :air => tally.in_air += 1
      :ground => tally.on_ground += 1
    }
  }

  tally
}
