// What a trip came to, as it stood when the carrier reached the door.
import ./goods { Kind }
import ./haul { Finger, Grocery, Haul }

pub data Line { key kind: Kind, count: Int, grams: Int }

pub data Receipt {
  lines: List<Line>,
  delivered: Int,
  grams: Int,
  left_behind: Int,
  snapped_handles: Int,
  holes: Int,
  give_outs: Int,
  seconds: F64,
}

// Only what's in a bag on a finger is delivered. Everything else needs a second trip.
spec fn is_delivered(haul: Haul, grocery: Grocery) -> Bool {
  grocery.place is :bag(bag) and haul.grips[bag] is :finger(_)
}

pub fn Receipt.new(haul: Haul, seconds: F64) -> Receipt {
  spec delivered = haul.groceries.filter(grocery => is_delivered(haul, grocery))
  claim result.delivered == delivered.size
  claim result.delivered + result.left_behind == haul.groceries.size
  claim result.grams == delivered.sum(grocery => Int(grocery.kind.grams))
  claim result.give_outs == Finger.all.sum(finger => haul.stamina(finger).give_outs)

  // Each line is right for its kind, and the lines add up to the totals.
  claim every line in result.lines {
    line.count == delivered.count(grocery => grocery.kind == line.kind)
      and line.count > 0
      and line.grams == line.count * line.kind.grams
  }

  claim result.lines.sum(line => line.count) == result.delivered
  claim result.lines.sum(line => line.grams) == result.grams

  carried = haul.carried()
  lines = Kind.all.map(kind => {
    count = carried.count(grocery => grocery.kind == kind)
    Line { kind, count, grams: count * kind.grams }
  })

  proof adds_up_by_kind(carried)
  prove lines.sum(line => line.count) == carried.size
  prove lines.sum(line => line.grams) == carried.sum(grocery => Int(grocery.kind.grams))
  Receipt {
    lines: lines.filter(line => line.count > 0),
    delivered: carried.size,
    grams: haul.carried_grams(),
    left_behind: haul.groceries.size - carried.size,
    snapped_handles: haul.bags.sum(bag => bag.snapped_handles()),
    holes: haul.bags.sum(bag => bag.holes()),
    give_outs: haul.staminas.sum(stamina => stamina.give_outs),
    seconds,
  }
}

proof fn adds_up_by_kind(groceries: [Grocery]) {
  claim Kind.all.sum(kind => groceries.count(grocery => grocery.kind == kind)) == groceries.size
  claim Kind.all.sum(kind => groceries.count(grocery => grocery.kind == kind) * kind.grams)
    == groceries.sum(grocery => Int(grocery.kind.grams))

  if not groceries.is_empty() { adds_up_by_kind(groceries[1..]) }
}

// The record is the heaviest load that has been brought in with nothing left behind.
pub fn Receipt.beats(self, record_grams: Int) -> Bool {
  @left_behind == 0 and @grams > record_grams
}

pub fn Receipt.record_after(self, record_grams: Int) -> Int {
  claim result == if @left_behind == 0 { max(record_grams, @grams) } else { record_grams }
  claim @beats(record_grams) == (result != record_grams)

  if @beats(record_grams) { @grams } else { record_grams }
}

// A record is never lost, and can't be set by a trip that left anything anywhere but on a finger.
pub proof fn records_are_earned(haul: Haul, seconds: F64, record_grams: Int) {
  claim if Receipt(haul, seconds) returns receipt {
    record = receipt.record_after(record_grams)
    record == record_grams
      or (record > record_grams
        and record == haul.groceries.sum(grocery => Int(grocery.kind.grams))
        and every grocery in haul.groceries { is_delivered(haul, grocery) })
  }
}

pub fn Receipt.verdict(self) -> Str {
  if @delivered + @left_behind == 0 { return "You forgot to shop." }
  if @delivered == 0 { return "Well, you made it home." }
  if @left_behind > 0 { return "That's a second trip." }
  if @snapped_handles + @holes + @give_outs > 0 { "One trip. Barely." } else { "One trip!" }
}
