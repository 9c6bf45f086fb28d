// What a trip came to, as it stood when the carrier reached the door.
import ./goods { Kind }
import ./haul { Haul }

pub data Line { key kind: Kind, count: Int, grams: Int }

pub data Receipt {
  lines: List<Line>,
  delivered: Int,
  grams: Int,
  left_behind: Int,
  snapped_handles: Int,
  holes: Int,
  seconds: F64,
}

// Only what's in a bag on a finger is delivered. Everything else needs a second trip.
pub fn Receipt.new(haul: Haul, seconds: F64) -> Receipt {
  claim result.delivered == haul.groceries.count(grocery => {
    grocery.place is :bag(bag) and haul.grips[bag] is :finger(_)
  })

  claim result.delivered + result.left_behind == haul.groceries.size

  carried = haul.carried()
  lines = Kind.all.map(kind => {
    count = carried.count(grocery => grocery.kind == kind)
    Line { kind, count, grams: count * kind.grams }
  })

  Receipt {
    lines: lines.filter(line => line.count > 0),
    delivered: carried.size,
    grams: haul.carried_grams(),
    left_behind: haul.groceries.size - carried.size,
    snapped_handles: haul.bags.sum(bag => bag.snapped_handles()),
    holes: haul.bags.sum(bag => bag.holes()),
    seconds,
  }
}

// The record is the heaviest load that has been brought in with nothing left behind.
pub fn Receipt.beats(self, record_grams: Int) -> Bool {
  @left_behind == 0 and @grams > record_grams
}

pub fn Receipt.verdict(self) -> Str {
  if @delivered + @left_behind == 0 { return "You forgot to shop." }
  if @delivered == 0 { return "Well, you made it home." }
  if @left_behind > 0 { return "That's a second trip." }
  if @snapped_handles + @holes > 0 { "One trip. Barely." } else { "One trip!" }
}
