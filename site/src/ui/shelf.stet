// A button for one kind of grocery.
import browser
import ../goods { Kind, kilos }
import ../paint/groceries
import ../trip

const picture_size = 96.0

fn paint_picture(canvas: HTMLCanvasElement, kind: Kind) {
  pen = canvas.get_context("2d") else return
  scale = picture_size / (0.75 * kind.height + 6.5)
  pen.set_transform(scale, 0, 0, scale, picture_size / 2.0, picture_size / 2.0)
  groceries.paint_kind(pen, kind, 0)
}

pub view ShelfTile(kind: Kind) {
  <button
    class="tile"
    aria-label="Pack {kind.label.lower_ascii()}"
    on.click={trip.order(:pack(kind))}
  >
    <canvas
      width="96"
      height="96"
      aria-hidden="true"
      on.mount={paint_picture(element, kind)}
    ></canvas>
    {kind.label}
    <small>{kilos(kind.grams)}</small>
  </button>
}
