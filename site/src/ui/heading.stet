// What lies over the top of the scene: the title, a line of advice and the count of groceries.
import ../goods { kilos }
import ../trip

pub view Heading() {
  <header class="heading">
    <h1>"All the Bags " <em>"at Once"</em></h1>
    <p class="advice" role="status">{trip.message}</p>
    <Tally/>
  </header>
}

view Tally() {
  live tally = trip.world.haul.tally()

  <dl class="tally">
    <div class="carried"><dt>"Carrying"</dt><dd>{kilos(trip.world.haul.carried_grams())}</dd></div>
    <div><dt>"In bags"</dt><dd>{@tally.bagged}</dd></div>
    <div><dt>"In the air"</dt><dd>{@tally.in_air}</dd></div>
    <div class.spilled={@tally.on_ground > 0}>
      <dt>"On the ground"</dt><dd>{@tally.on_ground}</dd>
    </div>
  </dl>
}
