// The trip that's under way, and everything that the player can do to it.
import ./geometry { Vec }
import ./goods { Kind }
import ./loads
import ./packer { Order, Packer }
import ./physics { tick_seconds }
import ./words

pub var world = loads.packed(:usual, Random.below(1_000_000))
var packing = Packer()
var has_swung = false
var notice: Text? = none

// This is time that has passed but is too short for a tick.
var spare_seconds = 0.0

pub live message: Text = @notice else words.advice(@world, @has_swung)

pub fn pass_time(seconds: F64) {
  @spare_seconds += seconds
  while @spare_seconds >= tick_seconds {
    @spare_seconds -= tick_seconds
    if @packing.tick(edit @world) is some(refusal) { announce(words.of_refusal(refusal)) }
    @world.tick()
  }
}

// Shows a sentence for a while, in place of the advice.
action announce(sentence: Text) {
  restart if running

  @notice = sentence
  await sleep(4s)
  @notice = none
}

// Sends the hand this far from where it rests.
pub fn aim_hand(offset: Vec) {
  @world.carrier.aim_at(offset)
  if offset.length() > 10.0 { @has_swung = true }
}

pub fn jiggle() {
  @world.carrier.jiggle()
  @has_swung = true
}

pub fn order(wanted: Order) { @packing.order(wanted) }

pub fn drop_bag(bag: Int) { _ = @world.grip(bag, :loose) }

pub fn point_at(place: Vec) { @world.pointer = place }

// Returns false if there's nothing under the pointer to pick up.
pub fn pick_up() -> Bool { @world.pick_up() }

pub fn pick_up_new(kind: Kind) {
  if @world.is_sold_out() {
    announce(words.of_refusal(:sold_out))
  } else {
    @world.pick_up_new(kind)
  }
}

pub fn put_down() { @world.put_down() }
