// What lies over the top of the scene: the title, a line of advice and the count of groceries.
import icons { Icon }
import ../audio
import ../commands
import ../goods { kilos }
import ../keys
import ../loads { Load }
import ../trip

// Whether the list of loads has been clicked or tapped since the focus was last moved with Tab.
// Losing the focus doesn't end this, since a dialog or another window hands the focus back.
var was_clicked = false

// This hears every key that's pressed outside a dialog.
pub fn note_key(event: KeyEvent) {
  if event.key == "Tab" and not is_for_browser(event) { @was_clicked = false }
}

fn is_for_browser(event: KeyEvent) -> Bool { event.ctrl or event.meta or event.alt }

fn moves_through_list(key: Str) -> Bool {
  key.starts_with("Arrow") or key is "Home" | "End" | "PageUp" | "PageDown"
}

pub view Heading() {
  <header class="heading">
    <h1>"All the Bags " <em>"at Once"</em></h1>
    <p class="advice" role="status">{trip.message}</p>
    <Tools/>
    <Tally/>
  </header>
}

view Tools() {
  // A select keeps the keys while it has the focus, so the stage takes that back after a click.
  fn choose(load: Load) {
    trip.start_with(load)
    if @was_clicked { Window.focus("stage") }
  }

  // It keeps the focus if it's closed without a new choice, and would then take a key as one, and
  // throw the trip away. So it never gets a letter, and only moves if it was reached with Tab.
  fn pass_to_game(event: KeyEvent) {
    if is_for_browser(event) { return }
    is_letter = event.key.char_count() == 1 and event.key != " "
    if not is_letter and not (@was_clicked and moves_through_list(event.key)) { return }
    event.prevent_default()
    plain = KeyEvent { ..event, in_text_field: false }
    keys.press(plain)
    commands.press(plain)
  }

  <div class="tools">
    <select
      aria-label="Shopping"
      value={trip.load}
      on.pointerdown={@was_clicked = true}
      on.keydown={pass_to_game(event)}
      on.change={choose(value)}
    >
      for load in Load.all { <option value={load.name}>{load.label}</option> }
    </select>
    <Tool label="Start over" on.use={trip.start_over()}><Icon name={icons.rotate_ccw}/></Tool>
    <Tool label="Slow motion" is_on={trip.is_slow} on.use={trip.toggle_slow_motion()}>
      <Icon name={icons.snail}/>
    </Tool>
    <Tool label="Mute" is_on={audio.is_muted} on.use={audio.toggle()}>
      <Icon name={if audio.is_muted { icons.volume_x } else { icons.volume_2 }}/>
    </Tool>
    <Tool label="How to play" on.use={commands.show_help(true)}>
      <Icon name={icons.circle_help}/>
    </Tool>
  </div>
}

view Tool(label: Str, is_on: Bool? = none, on.use, children: view()) {
  <button class="icon" aria-label={label} data-tip={label} aria-pressed={is_on} on.click={on.use()}>
    children()
  </button>
}

view Tally() {
  live tally = trip.outing.world.haul.tally()

  <dl class="tally">
    <div class="carried">
      <dt>"Carrying"</dt><dd>{kilos(trip.outing.world.haul.carried_grams())}</dd>
    </div>
    <div><dt>"In bags"</dt><dd>{@tally.bagged}</dd></div>
    <div><dt>"In the air"</dt><dd>{@tally.in_air}</dd></div>
    <div class.spilled={@tally.on_ground > 0}>
      <dt>"On the ground"</dt><dd>{@tally.on_ground}</dd>
    </div>
  </dl>
}
