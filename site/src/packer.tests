import test_tabs { becomes_true, css, wait }
import ./bag { Side }
import ./haul { bags_on_roll, most_groceries }
import ./outing { Outing, has_orders, order_all, outing_in, play, play_ticks, set_pace }
import ./screen { after_typing, drag_from_dock, grocery_count, press_all, status }
import ./world { hanging, run, snap }

test "orders that are given all at once fill two bags in turn" {
  var outing = outing_in(World(1))
  order_all(edit outing, [:pack(:can), :pack(:milk), :hook(:ring), :pack(:melon), :hook(:index)])
  expect play(edit outing, 6.0) == []
  expect outing.world.haul.grams_on(:ring) == 3100 and outing.world.haul.grams_on(:index) == 4000
  expect outing.world.haul.grips == [:finger(:ring), :finger(:index), :rack]
}

test "an empty bag isn't hooked, and nor is a third bag on one finger" {
  var outing = outing_in(World(1))
  pair: List<Order> = [:pack(:orange), :hook(:ring)]
  order_all(edit outing, pair + [Order.hook(:ring)] + pair + pair)
  expect play(edit outing, 8.0) == [:bag_is_empty, :finger_is_full(:ring)]
  expect outing.world.haul.grips == [:finger(:ring), :finger(:ring), :rack]
}

test "the roll of bags runs out" {
  var world = World(1)
  for _ in 0..bags_on_roll { expect world.grip(world.add_bag(), :loose) }
  var outing = outing_in(world)
  order_all(edit outing, [:pack(:can), :pack(:can)])
  expect play(edit outing, 1.0) == [:out_of_bags]
  expect outing.world.haul.bags.size == 14 and outing.world.haul.groceries.is_empty()
}

test "the shop sells out" {
  var world = World(1)
  for i in 1..most_groceries { world.add_grocery(:can, vec(100.0 + 10.0 * F64(i), -90.0)) }
  var outing = outing_in(world)
  order_all(edit outing, [:pack(:can), :pack(:can)])
  expect play(edit outing, 1.0) == [:sold_out]
  expect outing.world.haul.groceries.size == 64
}

test "what's dropped into a bag that has room stays in it" {
  kinds: List<Kind> = [each(Kind.all), each(Kind.orange, :can, :box, :milk), :orange]
  var outing = outing_in(World(1))
  order_all(edit outing, kinds.map(kind => Order.pack(kind)))
  expect play(edit outing, 3.0) == [] and outing.world.haul.count_at(:bag(0)) == 3
  expect outing.world.haul.bags[0].strands.all(strand => not strand.is_torn)
}

test "a scrap of handle that lies by the rack doesn't keep the hand waiting for a new bag" {
  var world = hanging([:can])
  world.carrier.aim_at(vec(-60.0, 0.0))
  run(edit world, 2.0)
  snap(edit world, 0, each(Side.all))
  run(edit world, 2.0)
  world.carrier.aim_at(vec(0.0, 0.0))
  run(edit world, 1.5)
  var outing = outing_in(world)
  outing.order(:pack(:orange))
  set_pace(edit outing, :walk)
  _ = play(edit outing, 4.0)
  expect outing.world.haul.grips == [:finger(:middle), :finger(:index), :rack]
  expect outing.world.haul.grams_in(1) == 300 and not outing.world.is_at_car()
}

pub type Swing = Int where -95 <= it <= 95
type Mishap = swing(Swing) | snap(Side) | drop

test "whatever has become of the last bag, orders get done once the hand is at rest" (
  mishaps: [Mishap; 3],
) {
  set_time_limit(240s)
  var world = hanging([:can])
  for mishap in mishaps {
    match mishap {
      :swing(across) => world.carrier.aim_at(vec(F64(across), 0.0))
      :snap(side) => snap(edit world, 0, side)
      :drop => _ = world.grip(0, :loose)
    }

    run(edit world, 1.0)
  }

  world.carrier.aim_at(vec(0.0, 0.0))
  var outing = outing_in(world)
  outing.order(:pack(:orange))
  _ = play(edit outing, 2.0)
  expect not has_orders(outing) and outing.world.haul.groceries.size == 2
}

pub type Pause = Int where 0 <= it <= 80
pub type Light = orange | can

// How many groceries end up in the open bag, if each is ordered after a pause of so many ticks.
fn packed_after_pauses(orders: [(Int, Kind)]) -> Int {
  var outing = Outing(:nothing, 1)
  for (pause, kind) in orders {
    _ = play_ticks(edit outing, pause)
    outing.order(:pack(kind))
  }

  _ = play_ticks(edit outing, 300)
  outing.world.haul.count_at(:bag(0))
}

test "an orange doesn't miss the open bag because the one before has shaken it" {
  expect packed_after_pauses([(27, :orange), (55, :orange), (58, :orange)]) == 3
}

test "whatever the pauses between them, five small groceries all land in the open bag" (
  orders: [(Pause, Light); 5],
) {
  set_time_limit(240s)
  timed =
    orders.map(((pause, light)) => (Int(pause), if light == :can { Kind.can } else { :orange }))
  expect packed_after_pauses(timed) == 5
}

// The rest are played on the page.

test "the roll has 14 bags, and the page says when they've run out" with test_tabs {
  set_time_limit(240s)
  tab = after_typing("")
  for _ in 0..14 {
    press_all(tab, "o 1")
    wait(2s)
    tab.click(css("button.slot"))
  }

  expect tab.is_visible("0 spare bags") and status(tab) == "No more bags. Start over?"
  tab.press("c")
  wait(100ms)
  expect status(tab) == "That was the last bag on the roll." and grocery_count(tab) == 14
}

test "the sixty-fifth grocery is refused, whether it's clicked or dragged" with test_tabs {
  set_time_limit(120s)
  tab = after_typing("o ".repeat(29), load: "Oranges were on sale")
  expect becomes_true(9s, () => status(tab).contains("The car is empty."))
  expect grocery_count(tab) == 64
  expect becomes_true(5s, () => not status(tab).contains("The car is empty."))
  drag_from_dock(tab, "can", 0.0, -60.0)
  expect status(tab).contains("The car is empty.") and grocery_count(tab) == 64
}
