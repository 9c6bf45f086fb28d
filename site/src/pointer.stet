// What a mouse or a finger does on the canvas.
import ./geometry { Vec }
import ./trip

// Only the first pointer that goes down counts. `from` is where it did, in centimeters from the
// spot that the camera looks at, so that a drag holds steady while the camera moves.
data Drag { id: Int, from: Vec }

var drag: Drag? = none

pub live is_dragging = @drag is not none

pub fn press(id: Int, at: Vec) {
  if @drag is none { @drag = Drag { id, from: at } }
}

pub fn move(id: Int, at: Vec) {
  if @drag is some(drag) and drag.id == id { trip.aim_hand(at - drag.from) }
}

pub fn release(id: Int) {
  if @drag?.id != id { return }
  @drag = none
  trip.aim_hand(Vec.zero())
}
