// The receipt that's shown at the door.
import widgets/dialog
import ../commands
import ../goods { kilos }
import ../receipt { Receipt }
import ../trip

pub view Till(receipt: Receipt) {
  <dialog.Dialog
    class="receipt"
    aria-label="Receipt"
    on.keydown={commands.press(event, among: commands.on_receipt)}
    on.close={trip.put_receipt_away()}
  >
    <p class="shop">"Front door · Till 1"</p>
    <h2>{receipt.verdict()}</h2>
    <dl class="goods">
      for line in receipt.lines {
        name = if line.count == 1 { line.kind.label } else { line.kind.plural }
        <Row name="{line.count} {name}" figure={kilos(line.grams)}/>
      }
      <div class="total"><dt>"Brought in"</dt><dd>{kilos(receipt.grams)}</dd></div>
    </dl>
    <dl class="damage">
      <Row name="Left behind" figure="{receipt.left_behind}"/>
      <Row name="Handles snapped" figure="{receipt.snapped_handles}"/>
      <Row name="Holes" figure="{receipt.holes}"/>
      <Row name="Fingers gave out" figure="{receipt.give_outs}"/>
      <Row name="Time" figure="{receipt.seconds.to_fixed(1)} s"/>
    </dl>
    <p class="record" class.beaten={trip.is_new_record}>
      if trip.is_new_record {
        "Your heaviest single trip yet!"
      } else if trip.record_grams > 0 {
        "Your heaviest single trip is {kilos(trip.record_grams)}."
      } else {
        "Leave nothing behind to set a record."
      }
    </p>
    <div class="barcode"></div>
    <footer>
      <button on.click={trip.put_receipt_away()}>"Look around"</button>
      <button class="again" autofocus on.click={trip.start_over()}>"Shop again"</button>
    </footer>
  </dialog.Dialog>
}

view Row(name: Str, figure: Str) {
  <div><dt>{name}</dt><dd>{figure}</dd></div>
}
