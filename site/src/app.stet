import ./keys
import ./ui/dock { Dock }
import ./ui/heading { Heading }
import ./ui/stage { Stage }

view Page() {
  <main class="dark" on.keydown={keys.press(event)} on.keyup={keys.release(event)}>
    <div class="scene">
      <Stage/>
      <Heading/>
    </div>
    <Dock/>
  </main>
}
