// A button that hooks the open bag on a finger, and under it, the state of the bags that are there.
import ../bag { Side }
import ../goods { kilos }
import ../haul { Finger, bags_per_finger }
import ../trip

pub view FingerTile(finger: Finger) {
  live bags = trip.outing.world.haul.bags_on(finger)

  <div class="finger">
    <button
      class="tile"
      aria-label="Hook on {finger.label.lower_ascii()}"
      disabled={not trip.outing.world.carrier.is_at_car()}
      on.click={trip.order(:hook(finger))}
    >
      {finger.label}
      <small>{kilos(trip.outing.world.haul.grams_on(finger))}</small>
    </button>
    for bag in @bags { <Gauge bag={bag}/> }
    for free in @bags.size..bags_per_finger { <span class="slot"></span> }
  </div>
}

// Has a bar for each handle, which is as long as the handle is thick.
view Gauge(bag: Int) {
  live percents = Side.all.map(side => trip.outing.world.haul.bags.get(bag)?.handle_percent(side))
  live states =
    @percents.map(percent => percent.map(left => "{left}%") else "snapped").join(" and ")
  live label = "Drop the {kilos(trip.outing.world.haul.grams_in(bag))} bag (handles {@states})"

  <button class="slot" aria-label={@label} data-tip={@label} on.click={trip.drop_bag(bag)}>
    for i, percent in @percents key i {
      left = percent else 0
      <span class="bar" class.snapped={percent is none}>
        <span class.worn={left < 80} class.thread={left < 50} style.width="{left}%"></span>
      </span>
    }
  </button>
}
