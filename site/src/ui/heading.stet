// The title, the status line, the tools and the count of groceries. They lie over the top of the
// picture, or above and below it in a window that has no room for that.
import icons { Icon }
import ../audio
import ../commands
import ../goods { kilos }
import ../trip
import ./list_of_loads { ListOfLoads }

pub view Heading() {
  <header class="heading">
    <h1>"All the Bags " <em>"at Once"</em></h1>
    <p class="advice" role="status">{trip.message}</p>
    <Tools/>
    <Tally/>
  </header>
}

view Tools() {
  <div class="tools">
    <ListOfLoads class="loads"/>
    <Tool label="Start over" on.use={trip.start_over()}><Icon name={icons.rotate_ccw}/></Tool>
    <Tool label="Slow motion" is_on={trip.is_slow} on.use={trip.toggle_slow_motion()}>
      <Icon name={icons.snail}/>
    </Tool>
    <Tool label="Mute" is_on={audio.is_muted} on.use={audio.toggle()}>
      <Icon name={if audio.is_muted { icons.volume_x } else { icons.volume_2 }}/>
    </Tool>
    <Tool label="How to play" on.use={commands.show_help(true)}>
      <Icon name={icons.circle_help}/>
    </Tool>
  </div>
}

view Tool(label: Str, is_on: Bool? = none, on.use, children: view()) {
  <button class="icon" aria-label={label} data-tip={label} aria-pressed={is_on} on.click={on.use()}>
    children()
  </button>
}

view Tally() {
  live tally = trip.outing.world.haul.tally()

  <dl class="tally">
    <div class="carried">
      <dt>"Carrying"</dt><dd>{kilos(trip.outing.world.haul.carried_grams())}</dd>
    </div>
    <div><dt>"In bags"</dt><dd>{@tally.bagged}</dd></div>
    <div><dt>"In the air"</dt><dd>{@tally.in_air}</dd></div>
    <div class.spilled={@tally.on_ground > 0}>
      <dt>"On the ground"</dt><dd>{@tally.on_ground}</dd>
    </div>
  </dl>
}
