// The keyboard's shortcuts. This one list runs them and fills the help sheet.
import widgets/shortcuts { Command, Keys }
import ./audio
import ./carrier { Pace }
import ./haul { Finger }
import ./packer { Order }
import ./trip

pub type Deed =
  | order(Order)
  | finger(Finger)
  | grab
  | jiggle
  | go(Pace)
  | slow_motion
  | sound
  | start_over
  | help

fn command(keys: Keys, label: Str, id: Deed) -> Command<Deed> { Command { id, label, keys } }

pub const all: List<Command<Deed>> = [
  command("o", "Pack an orange", :order(:pack(:orange))),
  command("c", "Pack a can", :order(:pack(:can))),
  command("b", "Pack a box", :order(:pack(:box))),
  command("m", "Pack milk", :order(:pack(:milk))),
  command("e", "Pack a melon", :order(:pack(:melon))),
  command("1", "Index: hook or pass", :finger(:index)),
  command("2", "Middle: hook or pass", :finger(:middle)),
  command("3", "Ring: hook or pass", :finger(:ring)),
  command("4", "Pinky: hook or pass", :finger(:little)),
  command("g", "Grab what fell", :grab),
  command("j", "Jiggle", :jiggle),
  command("w", "Walk or stop", :go(:walk)),
  command("r", "Run or stop", :go(:run)),
  command("s", "Slow motion", :slow_motion),
  command("q", "Sound", :sound),
  command("n", "Start over", :start_over),
  command("?", "Help", :help),
]

// A dialog keeps its keys from the page, so the receipt has to listen for this one itself.
pub const on_receipt = all.filter(command => command.id == :start_over)

var listener = shortcuts.Listener()
pub var shows_help = false

pub fn show_help(is_shown: Bool) { @shows_help = is_shown }

pub fn press(event: KeyEvent, among: [Command<Deed>] = all) {
  deed = @listener.press(event, among) else return

  // A held key would switch things on and off, or queue up a heap of groceries.
  if event.repeat { return }
  if deed != :start_over { trip.end_offer() }
  match deed {
    :order(order) => trip.order(order)
    :finger(finger) => trip.press_finger(finger)
    :grab => trip.grab()
    :jiggle => trip.jiggle()
    :go(pace) => trip.toggle_pace(pace)
    :slow_motion => trip.toggle_slow_motion()
    :sound => audio.toggle()
    :start_over => trip.ask_to_start_over()
    :help => show_help(true)
  }
}
