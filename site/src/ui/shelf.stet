// A button for one kind of grocery.
import browser
import ../goods { Kind, kilos }
import ../paint/groceries
import ../pointer
import ../trip
import ./stage { place_of }

const picture_size = 96.0

// A press becomes a drag once it's this many pixels above the button.
const drag_distance = 12.0

fn paint_picture(canvas: HTMLCanvasElement, kind: Kind) {
  pen = canvas.get_context("2d") else return
  scale = picture_size / (0.75 * kind.height + 6.5)
  pen.set_transform(scale, 0, 0, scale, picture_size / 2.0, picture_size / 2.0)
  groceries.paint_kind(pen, kind, 0)
}

// A click packs one, and a drag takes one out onto the stage.
pub view ShelfTile(kind: Kind) {
  var pressed_by: Int? = none
  var has_dragged = false

  fn press(event: PointerEvent) {
    if event.button == 0 { (@pressed_by, @has_dragged) = (event.id, false) }
  }

  fn move(event: PointerEvent) {
    if @pressed_by != event.id { return }
    if @has_dragged {
      pointer.move(event.id, place_of(event))
    } else if event.y < -drag_distance {
      @has_dragged = true
      pointer.take_out(event.id, place_of(event), kind)
    }
  }

  fn release(event: PointerEvent) {
    if @pressed_by == event.id { @pressed_by = none }
    pointer.release(event.id)
  }

  // The browser ends a drag with a click too. One that comes from the keyboard has no count.
  fn click(event: PointerEvent) {
    if not @has_dragged or event.click_count == 0 { trip.order(:pack(kind)) }
  }

  <button
    class="tile shelf"
    aria-label="Pack {kind.label.lower_ascii()}"
    disabled={not trip.outing.world.is_at_car()}
    on.pointerdown={press(event)}
    on.pointermove={move(event)}
    on.pointerup={release(event)}
    on.pointercancel={release(event)}
    on.click={click(event)}
  >
    <canvas
      width="96"
      height="96"
      aria-hidden="true"
      on.mount={paint_picture(element, kind)}
    ></canvas>
    {kind.label}
    <small>{kilos(kind.grams)}</small>
  </button>
}
