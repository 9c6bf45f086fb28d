// A button that hooks the open bag on a finger, or passes bags once the car has been left. Under it
// is the state of the bags that are there.
import ../bag { Side }
import ../goods { kilos }
import ../haul { Finger, bags_per_finger }
import ../trip

pub view FingerTile(finger: Finger) {
  live bags = trip.outing.world.haul.bags_on(finger)
  live has_left_car = trip.outing.world.haul.has_left_car
  live is_chosen = trip.outing.world.haul.chosen == finger
  live deed = if not @has_left_car {
    "Hook on"
  } else if trip.outing.world.haul.chosen is none or @is_chosen {
    "Pass from"
  } else {
    "Pass to"
  }

  <div class="finger">
    <button
      class="tile"
      class.on={@is_chosen}
      aria-label="{@deed} {finger.label.lower_ascii()}"
      aria-pressed={if @has_left_car { @is_chosen } else { none }}
      disabled={trip.outing.world.carrier.is_at_door()}
      on.click={trip.press_finger(finger)}
    >
      {finger.label}
      <small>{kilos(trip.outing.world.haul.grams_on(finger))}</small>
    </button>
    for bag in @bags { <Gauge bag={bag}/> }
    for free in @bags.size..bags_per_finger { <span class="slot"></span> }
  </div>
}

// Has a bar for each handle, which is as long as the handle is thick.
view Gauge(bag: Int) {
  live percents = Side.all.map(side => trip.outing.world.haul.bags.get(bag)?.handle_percent(side))
  live states =
    @percents.map(percent => percent.map(left => "{left}%") else "snapped").join(" and ")
  live label = "Drop the {kilos(trip.outing.world.haul.grams_in(bag))} bag (handles {@states})"

  <button class="slot" aria-label={@label} data-tip={@label} on.click={trip.drop_bag(bag)}>
    for i, percent in @percents key i {
      left = percent else 0
      <span class="bar" class.snapped={percent is none}>
        <span class.worn={left < 80} class.thread={left < 50} style.width="{left}%"></span>
      </span>
    }
  </button>
}
