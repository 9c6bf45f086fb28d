// The trip that's under way, and everything that the player can do to it.
import storage
import ./audio
import ./carrier { Pace }
import ./geometry { Vec }
import ./goods { Kind }
import ./haul { Finger }
import ./loads { Load }
import ./outing { Outing }
import ./packer { Order }
import ./paint/bursts { Burst, burst_seconds }
import ./physics { tick_seconds }
import ./receipt { Receipt }
import ./watcher { Happening, Watcher }
import ./words

const slow_motion_rate = 0.25

pub var load = Load.usual
pub var is_slow = false
pub var outing = packed(:usual)
var watching = Watcher()
pub var tears: List<Burst> = []
var has_swung = false
var notice: Text? = none

// This is time that has passed but is too short for a tick.
var spare_seconds = 0.0

// This is the receipt while it's being shown.
pub var receipt: Receipt? = none
pub var is_new_record = false

live record = storage.slot("heaviest trip", 0)
pub live record_grams = @record.value

// No other notice hides the offer, since N would then start over with no warning on the screen.
live shown_notice: Text? = if offer_to_start_over.running { words.offer } else { @notice }
pub live message: Text = words.status(@outing.world, @shown_notice, @has_swung)

fn packed(chosen: Load) -> Outing { Outing(chosen, Random.below(1_000_000)) }

pub fn start_with(chosen: Load) {
  @load = chosen
  start_over()
}

pub fn start_over() {
  @outing = packed(@load)
  @watching = Watcher()
  @tears = []
  @receipt = none
  @notice = none
  end_offer()
}

// A slip of the finger mustn't cost a trip, so before the door this has to be asked twice.
pub fn ask_to_start_over() {
  if offer_to_start_over.running or @outing.world.carrier.is_at_door() {
    start_over()
  } else {
    offer_to_start_over()
  }
}

// The offer stands for as long as this runs, which slow motion doesn't change.
action offer_to_start_over() {
  restart if running

  await sleep(3s)
}

pub fn end_offer() { offer_to_start_over.stop() }

pub fn toggle_slow_motion() { @is_slow = not @is_slow }

pub fn pass_time(real_seconds: F64) {
  seconds = real_seconds * if @is_slow { slow_motion_rate } else { 1.0 }
  for edit tear in @tears { tear.age += seconds }
  @tears.retain(tear => tear.age < burst_seconds)
  @spare_seconds += seconds
  while @spare_seconds >= tick_seconds {
    @spare_seconds -= tick_seconds
    tick()
  }
}

fn tick() {
  was_at_door = @outing.world.carrier.is_at_door()
  if @outing.tick() is some(report) { announce(words.of_report(report)) }
  happenings = @watching.watch(@outing.world)
  for happening in happenings { react(happening) }
  if words.of_happenings(happenings) is some(news) { announce(news) }
  if @outing.world.carrier.is_at_door() and not was_at_door { arrive() }
}

fn react(happening: Happening) {
  audio.play(happening)
  if happening is :snap(at, _) { @tears.push(Burst { word: "SNAP!", at }) }
  if happening is :rip(at) { @tears.push(Burst { word: "RRIP", at }) }
}

fn arrive() {
  result = Receipt(@outing.world.haul, @outing.world.carrier.seconds_out)
  @is_new_record = result.beats(@record_grams)
  if @is_new_record { @record.change(it => it = result.record_after(it)) }
  @receipt = result
}

pub fn put_receipt_away() { @receipt = none }

pub fn toggle_pace(pace: Pace) { @outing.toggle_pace(pace) }

// Shows a sentence for a while, in place of the advice.
action announce(sentence: Text) {
  restart if running

  @notice = sentence
  await sleep(4s)
  @notice = none
}

// Sends the hand this far from where it rests.
pub fn aim_hand(offset: Vec) {
  @outing.aim_hand(offset)
  if offset.length() > 10.0 { @has_swung = true }
}

pub fn jiggle() {
  @outing.jiggle()
  @has_swung = true
}

pub fn order(wanted: Order) { @outing.order(wanted) }

pub fn press_finger(finger: Finger) {
  // An older notice would hide the question, or outlast the press that it was about.
  if @outing.world.haul.is_on_path() { @notice = none }
  if @outing.press_finger(finger) is some(snag) { announce(words.of_snag(snag)) }
}

pub fn grab() {
  if @outing.grab() is some(report) { announce(words.of_report(report)) }
}

pub fn drop_bag(bag: Int) { @outing.drop_bag(bag) }

pub fn point_at(place: Vec) { @outing.point_at(place) }

// Returns false if there's nothing under the pointer to pick up.
pub fn pick_up() -> Bool { @outing.pick_up() }

pub fn pick_up_new(kind: Kind) {
  if @outing.pick_up_new(kind) { return }
  if @outing.world.is_at_car() { announce(words.of_report(:sold_out)) }
}

pub fn put_down() { @outing.put_down() }
