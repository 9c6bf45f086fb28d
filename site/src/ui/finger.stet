// A button that hooks the open bag on a finger, or passes bags once the car has been left. Under it
// is the state of the bags that are there.
import icons { Icon }
import ../bag { Side }
import ../goods { kilos }
import ../haul { Finger, bags_per_finger }
import ../trip
import ../words

pub view FingerTile(finger: Finger) {
  live bags = trip.outing.world.haul.bags_on(finger)
  live is_overloaded = trip.outing.world.haul.grams_over(finger) > 0
  live is_at_car = trip.outing.world.is_at_car()
  live is_chosen = trip.outing.world.haul.chosen == finger
  live deed = if @is_at_car {
    "Hook on"
  } else if trip.outing.world.haul.chosen is none or @is_chosen {
    "Pass from"
  } else {
    "Pass to"
  }

  <div class="finger">
    <button
      class="tile"
      class.on={@is_chosen}
      class.overloaded={@is_overloaded}
      class.numb={trip.outing.world.haul.is_numb(finger)}
      aria-label="{@deed} {finger.label.lower_ascii()}"
      aria-describedby="state-of-{finger.name}"
      aria-pressed={if @is_at_car { none } else { @is_chosen }}
      disabled={trip.outing.world.carrier.is_at_door()}
      on.click={trip.press_finger(finger)}
    >
      {finger.label}
      <small>{kilos(trip.outing.world.haul.grams_on(finger))}</small>
      <span class="strength">
        if @is_overloaded { <Icon name={icons.triangle_alert}/> }
        "of {finger.strength / 1000}"
        <span class="unit">" kg"</span>
      </span>
      <GripBar finger={finger}/>
    </button>
    for bag in @bags { <Gauge bag={bag}/> }
    for free in @bags.size..bags_per_finger { <span class="slot"></span> }

    // A screen reader doesn't look inside a button that has a label.
    <span id="state-of-{finger.name}" class="sr-only">
      {words.of_finger(trip.outing.world.haul, finger)}
    </span>
  </div>
}

view GripBar(finger: Finger) {
  live points = trip.outing.world.haul.stamina(finger).points()
  live state = trip.outing.world.haul.stamina(finger).state

  <span class="grip" class.slipping={@state == :slipping}>
    <span class="fill" style.width="{@points}%"></span>
    <b>
      if @state == :numb { "numb" } else { "{@points}" }
    </b>
  </span>
}

// Has a bar for each handle, which is as long as the handle is thick.
view Gauge(bag: Int) {
  live percents = Side.all.map(side => trip.outing.world.haul.bags.get(bag)?.handle_percent(side))
  live states =
    @percents.map(percent => percent.map(left => "{left}%") else "snapped").join(" and ")
  live label = "Drop the {kilos(trip.outing.world.haul.grams_in(bag))} bag (handles {@states})"

  <button class="slot" aria-label={@label} data-tip={@label} on.click={trip.drop_bag(bag)}>
    for i, percent in @percents key i {
      left = percent else 0
      <span class="bar" class.snapped={percent is none}>
        <span class.worn={left < 80} class.thread={left < 50} style.width="{left}%"></span>
      </span>
    }
  </button>
}
