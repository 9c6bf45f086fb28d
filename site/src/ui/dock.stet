// The controls along the bottom of the page.
import icons { Icon }
import ../trip

pub view Dock() {
  <div class="dock">
    <section class="go" aria-labelledby="go">
      <h2 id="go">"Go"</h2>
      <button on.click={trip.jiggle()}><Icon name={icons.vibrate}/>"Jiggle"</button>
    </section>
  </div>
}
