import widgets/tooltips
import ./audio { BrowserSounds, Sounds }
import ./commands
import ./keys
import ./pointer
import ./trip
import ./ui/dock { Dock }
import ./ui/heading { Heading }
import ./ui/help { Help }
import ./ui/list_of_loads
import ./ui/stage { Stage }
import ./ui/till { Till }

with Sounds = BrowserSounds {}

// Sounds are only started by `play`, which is silent on a muted page.
claim never uses Sounds.start except [audio.play]

fn let_go() {
  keys.release_all()
  pointer.release_all()
}

// The page isn't told of a key or a button that comes up in another window, or behind a dialog.
task let_go_on_blur {
  loop {
    await Window.wait_for(["blur"])
    let_go()
  }
}

task let_go_for_dialog {
  run while trip.receipt is not none or commands.shows_help

  let_go()
}

view Page() {
  <main
    class="dark"
    on.pointerdown={if not event.touch { audio.wake() }}
    on.pointerup={audio.wake()}
    on.keydown={
      audio.wake()
      list_of_loads.watch_for_tab(event)
      keys.press(event)
      commands.press(event)
    }
    on.keyup={keys.release(event)}
  >
    <div class="scene">
      <Stage/>
      <Heading/>
    </div>
    <Dock/>
    <tooltips.Tooltips/>
    if commands.shows_help { <Help/> }
    if trip.receipt is some(receipt) { <Till receipt={receipt}/> }
  </main>
}
