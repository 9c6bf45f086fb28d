// The arrow keys, which swing the hand for as long as they're held.
import ./geometry { Vec, vec }
import ./trip

table swing_of(key: Str) -> Vec? {
  "ArrowLeft"  => vec(-40.0, 0.0)
  "ArrowRight" => vec(40.0, 0.0)
  "ArrowUp"    => vec(0.0, -22.0)
  "ArrowDown"  => vec(0.0, 30.0)
  else         => none
}

var held = Set<Text>()

pub fn press(event: KeyEvent) {
  if swing_of(event.key) is none or event.in_text_field or event.alt or event.meta { return }
  event.prevent_default()
  @held.add(event.key)
  aim()
}

pub fn release(event: KeyEvent) {
  if not @held.has(event.key) { return }
  @held.swap_remove(event.key)
  aim()
}

fn aim() {
  var offset = vec(0.0, 0.0)
  for key in @held { offset += swing_of(key) else panic("only arrows are held") }
  trip.aim_hand(offset)
}

pub fn release_all() {
  @held = Set<Text>()
  aim()
}
