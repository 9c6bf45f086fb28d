// The controls along the bottom of the page.
import icons { Icon }
import ../goods { Kind, kilos }
import ../haul { Finger }
import ../packer
import ../trip
import ./finger { FingerTile }
import ./shelf { ShelfTile }

pub view Dock() {
  live bags_left = packer.bags_left(trip.world)
  live open_grams = trip.world.haul.find_bag(:rack).map(bag => trip.world.haul.grams_in(bag))

  <div class="dock">
    <section class="pack" aria-labelledby="pack">
      <h2 id="pack">"Pack " <small>"{@bags_left.with_noun("spare bag", "spare bags")}"</small></h2>
      for kind in Kind.all { <ShelfTile kind={kind}/> }
    </section>
    <section class="hook" aria-labelledby="hook">
      <h2 id="hook">
        "Hook " if @open_grams is some(grams) { <small>"{kilos(grams)} in the open bag"</small> }
      </h2>
      for finger in Finger.all { <FingerTile finger={finger}/> }
    </section>
    <section class="go" aria-labelledby="go">
      <h2 id="go">"Go"</h2>
      <button class="tile" on.click={trip.jiggle()}><Icon name={icons.vibrate}/>"Jiggle"</button>
    </section>
  </div>
}
