// What the page says to the player.
import ./packer { Refusal }
import ./watcher { Happening }
import ./world { World }

pub fn of_refusal(refusal: Refusal) -> Text {
  match refusal {
    :out_of_bags => "That was the last bag on the roll."
    :sold_out => "The car is empty. That really is everything."
    :bag_is_empty => "Put something in the open bag first."
    :finger_is_full(finger) => "Your {finger.label.lower_ascii()} finger has two bags already."
  }
}

pub fn of_happening(happening: Happening) -> Str? {
  match happening {
    :snap(_, false) => "A handle has let go. That bag is hanging by the other one."
    :snap(_, true) => "That was its last handle."
    :rip(_) => "A bag has torn. Keep an eye on the oranges."
    :thud(_, _) | :rustle | :creak => none
  }
}

// The next thing to try.
pub fn advice(world: World, has_swung: Bool) -> Str {
  if world.lifted is some(:bag(_, _, _)) { return "Bring it up to a finger, and let go." }
  if world.carrier.is_at_door() { return "Home at last. Start over for another trip." }
  if not world.carrier.is_at_car() {
    if world.haul.count_at(:ground) > 0 {
      return "Drag what you've dropped into a bag, if you can still reach it."
    }

    return "Amber plastic is stretching for good, and red is about to go."
  }

  if world.haul.find_bag(:rack) is some(bag) and world.haul.grams_in(bag) > 0 {
    return "Hook that bag on a finger. Past 5 kg or so, its handles won't last."
  }

  if world.haul.carried_grams() == 0 { return "Drop some groceries into the open bag." }
  if not has_swung {
    return "Drag the hand around, and see what the plastic can take."
  }

  "Pack all that you dare, and walk it to the door in one trip."
}
