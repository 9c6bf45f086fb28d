// What the page says to the player.
import ./goods { kilos }
import ./grab
import ./haul { Finger, Haul }
import ./packer { Report }
import ./passing { Snag }
import ./watcher { Happening }
import ./world { World }

pub const offer = "Press N again to start over."

fn your(finger: Finger) -> Text { "Your {finger.label.lower_ascii()} finger" }

pub fn of_report(report: Report) -> Text {
  match report {
    :out_of_bags => "That was the last bag on the roll."
    :sold_out => "The car is empty. That really is everything."
    :bag_is_empty => "Put something in the open bag first."
    :finger_is_full(finger) => "{your(finger)} has two bags already."
    :nothing_in_reach => "Nothing within reach."
    :no_sound_bag => "No bag can take that."
    :took_last_bag(finger) => "{your(finger)} took the last bag."
    :left_last_bag => "No finger had room for the last bag."
  }
}

pub fn of_snag(snag: Snag) -> Text {
  match snag {
    :no_bag => "Nothing on that finger."
    :numb(finger) => "{your(finger)} is numb."
  }
}

// All that a finger's button shows, for a screen reader.
pub fn of_finger(haul: Haul, finger: Finger) -> Text {
  stamina = haul.stamina(finger)
  load = "{kilos(haul.grams_on(finger))} of {finger.strength / 1000} kg"
  warning = if haul.grams_over(finger) > 0 { ", overloaded" } else { "" }
  state = if stamina.state == :firm { "" } else { ", {stamina.state.name}" }
  "{finger.label}: {load}{warning}, grip {stamina.points()}{state}"
}

// What to say of one tick. Fingers that are overloaded alike slip together, so each one is named.
pub fn of_happenings(happenings: [Happening]) -> Text? {
  of_fingers = happenings.filter(happening => happening is :slip(_) | :give_out(_))
  if of_fingers.is_empty() { return happenings.filter_map(of_happening).last() }
  of_fingers.filter_map(of_happening).join(" ")
}

fn of_happening(happening: Happening) -> Text? {
  match happening {
    :snap(_, false) => "A handle has let go. That bag is hanging by the other one."
    :snap(_, true) => "That was its last handle."
    :rip(_) => "A bag has torn. Keep an eye on the oranges."
    :slip(finger) => "{your(finger)} is slipping."
    :give_out(finger) => "{your(finger)} gave out."
    :thud(_, _) | :rustle | :creak => none
  }
}

// A notice takes the place of the advice, but doesn't hide why the hand hasn't set off.
pub fn status(world: World, notice: Text?, has_swung: Bool) -> Text {
  if not world.carrier.is_waiting() { return notice else advice(world, has_swung) }
  reason = "Waiting at the car to finish packing."
  notice.map(sentence => "{sentence} {reason}") else reason
}

// The next thing to try.
fn advice(world: World, has_swung: Bool) -> Text {
  if world.haul.chosen is not none { return "Pass to which finger?" }
  if world.grasp.lifted is some(:bag(_)) { return "Bring it up to a finger, and let go." }
  if world.carrier.is_at_door() { return "Home at last. Start over for another trip." }
  if world.is_at_car() { return advice_at_car(world, has_swung) }
  if first_to_give_out(world.haul) is some(finger) {
    return "{your(finger)} is overloaded and tiring. Press it, then another, to pass a bag."
  }

  if not has_spilled(world) {
    return "Amber plastic is stretching for good, and red is about to go."
  }

  "Press G or drag what you've dropped into a bag, if you can still reach it."
}

fn first_to_give_out(haul: Haul) -> Finger? {
  Finger.all
    .filter(finger => haul.grams_over(finger) > 0)
    .min_by(finger => haul.stamina(finger).left / haul.grams_over(finger))
}

fn has_spilled(world: World) -> Bool {
  any grocery in 0..world.haul.groceries.size { grab.has_fallen(world.haul, world.motion, grocery) }
}

fn advice_at_car(world: World, has_swung: Bool) -> Str {
  haul = world.haul
  open_bag = haul.find_bag(:rack)
  if open_bag is some(bag) and haul.grams_in(bag) > 0 {
    if Finger.all.any(finger => haul.has_room(finger)) {
      return "Hook that bag on a finger. Past 5 kg or so, its handles won't last."
    }

    return "You're out of fingers. Click a bag's bars to drop it, or drag things into other bags."
  }

  if haul.carried_grams() == 0 {
    if open_bag is none and world.haul.bags_left() == 0 { return "No more bags. Start over?" }
    if has_spilled(world) {
      return "Press G or drag what fell into the open bag, or start over."
    }

    return "Drop some groceries into the open bag."
  }

  if grab.nearest_now(world) is not none { return "Press G or drag what fell into a bag." }
  if not has_swung {
    return "Drag the hand around, and see what the plastic can take."
  }

  "Pack all that you dare, and walk it to the door in one trip."
}
