// What a mouse or a finger does on the canvas. Places are in centimeters from the spot that the
// camera looks at, so that a drag holds steady while the camera moves.
import ./geometry { Vec }
import ./goods { Kind }
import ./trip

// A press picks up what's under it, or else swings the hand by however far it goes `from` there.
type Gesture = lift | swing(from: Vec)

// Only the first pointer that goes down counts.
data Drag { id: Int, gesture: Gesture }

var drag: Drag? = none

pub live is_dragging = @drag is not none

pub fn press(id: Int, at: Vec) {
  if @drag is not none { return }
  trip.point_at(at)
  @drag = Drag { id, gesture: if trip.pick_up() { :lift } else { :swing(at) } }
}

// Starts a drag with a new grocery.
pub fn take_out(id: Int, at: Vec, kind: Kind) {
  if @drag is not none { return }
  trip.point_at(at)
  trip.pick_up_new(kind)
  @drag = Drag { id, gesture: :lift }
}

fn gesture_of(id: Int) -> Gesture? {
  if @drag?.id == id { @drag?.gesture } else { none }
}

pub fn move(id: Int, at: Vec) {
  gesture = gesture_of(id) else return
  match gesture {
    :lift => trip.point_at(at)
    :swing(from) => trip.aim_hand(at - from)
  }
}

pub fn release_all() {
  if @drag is some(drag) { release(drag.id) }
}

pub fn release(id: Int) {
  gesture = gesture_of(id) else return
  @drag = none
  match gesture {
    :lift => trip.put_down()
    :swing(_) => trip.aim_hand(Vec.zero())
  }
}
