// The controls along the bottom of the page.
import icons { Icon }
import ../carrier { Pace }
import ../goods { Kind, kilos }
import ../haul { Finger }
import ../trip
import ./finger { FingerTile }
import ./shelf { ShelfTile }

pub view Dock() {
  <div class="dock">
    <Pack/>
    <Hook/>
    <Go/>
  </div>
}

view Pack() {
  live spare_bags = trip.outing.world.haul.bags_left().with_noun("spare bag", "spare bags")

  <section class="pack" aria-label="Pack">
    <h2>
      "Pack "
      <small>
        if trip.outing.world.is_at_car() { {@spare_bags} } else { "No going back now" }
      </small>
    </h2>
    for kind in Kind.all { <ShelfTile kind={kind}/> }
  </section>
}

view Hook() {
  live open_grams =
    trip.outing.world.haul.find_bag(:rack).map(bag => trip.outing.world.haul.grams_in(bag))
  live title = if trip.outing.world.is_at_car() { "Hook" } else { "Pass" }

  <section class="hook" aria-label={@title}>
    <h2>
      "{@title} "
      if trip.outing.world.is_at_car() and @open_grams is some(grams) {
        <small>"{kilos(grams)} in the open bag"</small>
      }
    </h2>
    for finger in Finger.all { <FingerTile finger={finger}/> }
  </section>
}

view Go() {
  live meters = trip.outing.world.carrier.meters_to_go()

  <section class="go" aria-label="Go">
    <h2>
      "Go "
      <small>
        if @meters > 0 { "{@meters} m to the door" } else { "Home" }
      </small>
    </h2>
    <button class="tile" on.click={trip.jiggle()}><Icon name={icons.vibrate}/>"Jiggle"</button>
    <PaceTile pace={:walk} label="Walk"><Icon name={icons.footprints}/></PaceTile>
    <PaceTile pace={:run} label="Run"><Icon name={icons.rabbit}/></PaceTile>
  </section>
}

// The button for the present pace is the one that stops.
view PaceTile(pace: Pace, label: Str, children: view()) {
  live is_on = trip.outing.world.carrier.pace == pace

  <button
    class="tile"
    class.on={@is_on}
    disabled={trip.outing.world.carrier.is_at_door()}
    on.click={trip.toggle_pace(pace)}
  >
    if @is_on {
      <Icon name={icons.pause}/>
      "Stop"
    } else {
      children()
      {label}
    }
  </button>
}
