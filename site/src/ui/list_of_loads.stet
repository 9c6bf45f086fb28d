// The list of ready-made loads. A new choice throws the trip away, so the list is careful about
// which keys it takes.
import ../commands
import ../keys
import ../loads { Load }
import ../trip

// Whether the list has been clicked or tapped since the focus was last moved with Tab. Losing the
// focus doesn't end this, since a dialog or another window hands the focus back.
var was_clicked = false

// The Tab that brings the focus to the list is pressed on some other control, so the list never
// hears it. The page does, and passes on each key that's pressed outside a dialog.
pub fn watch_for_tab(event: KeyEvent) {
  if event.key == "Tab" and not is_for_browser(event) { @was_clicked = false }
}

fn is_for_browser(event: KeyEvent) -> Bool { event.ctrl or event.meta or event.alt }

fn moves_through_list(key: Str) -> Bool {
  key.starts_with("Arrow") or key is "Home" | "End" | "PageUp" | "PageDown"
}

// A select keeps the keys while it has the focus, so the stage takes that back after a click.
fn choose(load: Load) {
  trip.start_with(load)
  if @was_clicked { Window.focus("stage") }
}

// It keeps the focus if it's closed without a new choice, and would then take a key as one. So it
// never gets a letter, and only moves if it was reached with Tab.
fn pass_to_game(event: KeyEvent) {
  if is_for_browser(event) { return }
  is_letter = event.key.char_count() == 1 and event.key != " "
  if not is_letter and not (@was_clicked and moves_through_list(event.key)) { return }
  event.prevent_default()
  plain = KeyEvent { ..event, in_text_field: false }
  keys.press(plain)
  commands.press(plain)
}

pub view ListOfLoads(...select) {
  <select
    aria-label="Shopping"
    value={trip.load}
    on.pointerdown={@was_clicked = true}
    on.keydown={pass_to_game(event)}
    on.change={choose(value)}
    ...
  >
    for load in Load.all { <option value={load.name}>{load.label}</option> }
  </select>
}
