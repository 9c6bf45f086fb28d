// The canvas, and the loop that runs the world and paints it.
import browser
import page
import ../camera { Camera }
import ../commands
import ../geometry { Vec, vec }
import ../paint/bursts
import ../paint/scene
import ../pointer
import ../trip

fn animate(canvas: HTMLCanvasElement) {
  pen = canvas.get_context("2d") else return
  var last_frame = await Window.next_frame()
  loop {
    now = await Window.next_frame()

    // A hidden tab gets no frames, so a long gap counts as a short one.
    if not commands.shows_help { trip.pass_time(min(now - last_frame, 50.0) / 1000.0) }
    last_frame = now
    density = fit(canvas)
    size = vec(F64(canvas.client_width), F64(canvas.client_height))
    scene.paint(pen, trip.outing.world, Camera(size, trip.outing.world.carrier.outlook()), density)
    for tear in trip.tears { bursts.paint(pen, tear) }
  }
}

// Gives the canvas a pixel for each of the screen's, up to a limit, and returns that density.
fn fit(canvas: HTMLCanvasElement) -> F64 {
  density = min(window.device_pixel_ratio, 2.0)
  width = (F64(canvas.client_width) * density).round().to_int_clamped()
  height = (F64(canvas.client_height) * density).round().to_int_clamped()
  if canvas.width != width { canvas.width = width }
  if canvas.height != height { canvas.height = height }
  density
}

// Where a pointer is, in centimeters from the spot that the camera looks at.
pub fn place_of(event: PointerEvent) -> Vec {
  box = page.rect("#stage") else panic("the stage is always drawn")
  pixel = vec(event.client_x - box.x, event.client_y - box.y)
  Camera(vec(box.width, box.height), vec(0.0, 0.0)).to_world(pixel)
}

pub view Stage() {
  <canvas
    id="stage"
    class="stage"
    tabindex="-1"
    role="img"
    aria-label="A hand with grocery bags on its fingers"
    class.dragging={pointer.is_dragging}
    on.pointerdown={if event.button == 0 { pointer.press(event.id, place_of(event)) }}
    on.pointermove={pointer.move(event.id, place_of(event))}
    on.pointerup={pointer.release(event.id)}
    on.pointercancel={pointer.release(event.id)}
    on.mount={await animate(element)}
  ></canvas>
}
