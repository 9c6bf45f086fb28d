import ./bag { only }
import ./haul { Finger }

// Two cans and a melon in a hooked bag, and milk in a bag on the rack.
fn shopping() -> Haul {
  var haul = Haul()
  for _ in 0..2 { haul.add_bag() }
  for i, kind in [Kind.melon, :can, :milk, :can] {
    haul.add_grocery(kind)
    haul.move(i, :bag(if kind == :milk { 1 } else { 0 }))
  }

  expect haul.grip(0, :finger(:index))
  haul
}

test "a bag that's still on the rack needs a second trip, and sets no record" {
  receipt = Receipt(shopping(), 9.0)
  expect receipt.lines
    == [Line { kind: :can, count: 2, grams: 2000 }, Line { kind: :melon, count: 1, grams: 4000 }]
  expect receipt.grams == 6000 and receipt.left_behind == 1
  expect receipt.verdict() == "That's a second trip." and not receipt.beats(0)
}

test "damage doesn't spoil a record, but a tie doesn't beat one" {
  var haul = shopping()
  expect haul.grip(1, :finger(:ring))
  expect Receipt(haul, 9.0).verdict() == "One trip!"
  for strand in [0, 1, 10, 20] { haul.pull(0, only(strand, 2_000_000)) }
  receipt = Receipt(haul, 9.0)
  expect receipt.snapped_handles == 1 and receipt.holes == 2
  expect receipt.verdict() == "One trip. Barely."
    and receipt.beats(8000)
    and not receipt.beats(8100)
}

expect Receipt(Haul(), 9.0).verdict() == "You forgot to shop."

test "a trip that delivers nothing says so" {
  var haul = shopping()
  expect haul.grip(0, :loose)
  receipt = Receipt(haul, 9.0)
  expect receipt.lines.is_empty() and receipt.grams == 0 and receipt.left_behind == 4
  expect receipt.verdict() == "Well, you made it home." and receipt.record_after(700) == 700
}

test "the damage to every bag is counted, even one that was left behind" {
  var haul = shopping()
  for strand in [0, 36, 10, 20] { haul.pull(1, only(strand, 2_000_000)) }
  for strand in [4, 5, 31, 37, 46] { haul.pull(0, only(strand, 2_000_000)) }
  receipt = Receipt(haul, 9.0)
  expect receipt.snapped_handles == 3 and receipt.holes == 4
}

test "each finger that gave out is counted each time, and spoils the verdict but not the record" {
  var haul = shopping()
  for _ in 0..2 {
    haul.add_grocery(:melon)
    haul.move(haul.groceries.size - 1, :bag(0))
  }

  expect haul.grip(1, :finger(:middle))
  haul.leave_car()
  for finger in [Finger.little, :ring, :little] {
    expect haul.grip(0, :finger(finger))
    for _ in 0..1200 { haul.tire() }
  }

  expect Receipt(haul, 9.0).verdict() == "That's a second trip." and haul.grip(0, :finger(:index))
  receipt = Receipt(haul, 9.0)
  expect receipt.give_outs == 3 and receipt.verdict() == "One trip. Barely."
  expect receipt.record_after(700) == 16_100
}
