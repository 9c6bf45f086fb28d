// Trips that start with the bags already packed.
import ./goods { Kind }
import ./haul { Finger }
import ./world { World }

pub table Load | label: Str {
  usual        | "The usual"
  oranges      | "Oranges were on sale"
  corners      | "All corners"
  big_shop     | "The big shop"
  nothing      | "Empty-handed"
}

// What's in each bag. They go on the fingers in turn, starting with the index.
fn bags_of(load: Load) -> List<List<Kind>> {
  match load {
    :usual => [
      [:milk, :orange, :orange, :orange, :orange],
      [:box, :orange, :orange, :orange, :orange],
      [:can, :can, :can, :can, :orange, :orange],
    ]
    :oranges => List.filled(4, List.filled(9, Kind.orange))
    :corners => [[:box, :box], [:box, :can, :can], [:box, :orange, :orange, :orange], [:box, :milk]]
    :big_shop => [
      [:melon, :orange, :orange],
      [:can, :can, :can, :can],
      [:milk, :milk],
      [:box, :can, :orange, :orange],
      [:orange, :orange, :orange, :orange, :orange, :orange],
      [:box, :milk],
      [:melon, :can],
    ]
    :nothing => []
  }
}

pub fn packed(load: Load, seed: Int) -> World {
  claim result.haul.bags.size == bags_of(load).size + 1

  var world = World(seed)
  bags = bags_of(load)
  prove bags.size <= 8 and bags.sum(kinds => kinds.size) <= 64
  for i, kinds in bags {
    invariant world.haul.bags.size == i
    invariant world.haul.groceries.size == bags[..i].sum(packed => packed.size)

    world.add_hanging_bag(Finger.all[i % 4], kinds)
  }

  _ = world.add_bag()
  world
}
