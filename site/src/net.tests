import ./body { Body }
import ./goods { Kind }
import ./lining
import ./physics { steps_per_tick, ticks_per_second }

// One bag, hung by its tips high above the ground, with one grocery in it.
data Rig { plastic: Bag, net: Net, body: Body }

fn hung_with(kind: Kind) -> Rig {
  var rng = random.new(1)
  body = Body(kind, vec(0.0, -300.5 - kind.height / 2.0))
  Rig { plastic: Bag(), net: Net(vec(0.0, -300.0), edit rng), body }
}

fn Rig.run(edit self, seconds: Int) {
  for _ in 0..seconds * ticks_per_second {
    @net.clear_dents()
    near = lining.strands_near(@net, @body)
    for _ in 0..steps_per_tick {
      @net.tug()
      for strand in near { lining.press(edit @net, strand, edit @body) }
      for side in Side.all { @net.knots[tip_of(side)].velocity = vec(0.0, 0.0) }
      @net.fly()
      @body.fly()
    }

    @plastic.pull(@net.lengths())
    @net.match_bag(@plastic)
  }
}

test "a new bag has a spring for each strand, and none is stretched" {
  lengths = hung_with(:can).net.lengths()
  expect lengths.size == bag.strand_count and lengths.all(length => length <= plastic.whole)
}

test "a bag holds any one grocery, which comes to rest in it" {
  var rig = hung_with(each(Kind.all))
  rig.run(5)
  expect lining.holds(rig.net, rig.body.position) and rig.body.velocity.length() < 8.0
  expect rig.plastic.strands.all(strand => not strand.is_torn)
}

test "a bag catches what drops in at its mouth, and nothing that falls past or flies out" {
  rig = hung_with(:can)
  falling = Body { ..Body(:can, vec(0.0, -332.0)), velocity: vec(0.0, 100.0) }
  expect lining.catches(rig.net, falling)
  expect not lining.catches(rig.net, Body { ..falling, position: vec(16.0, -332.0) })
  expect not lining.catches(rig.net, Body { ..falling, velocity: vec(0.0, -100.0) })
}

test "a knot that's pulled away stretches just the strands that end at it" {
  knot = each(0..=outline_end)
  var net = hung_with(:can).net
  net.knots[knot].position.y -= 100.0

  // The outline has 37 strands. Nine panels follow, from every third knot of skin, and the mouth.
  var own = [knot - 1, knot].filter(strand => 0 <= strand < 37)
  for panel in 0..9 {
    if knot == 5 + 3 * panel or knot == 8 + 3 * panel { own.push(37 + panel) }
  }

  if knot == 5 or knot == 32 { own.push(46) }
  for strand, length in net.lengths() { expect (length > plastic.whole) == own.has(strand) }
}

test "a corner's dent is in one strand's length, and is gone by the next tick" {
  var rig = hung_with(:can)
  rig.net.springs[18].dent = 0.5
  for strand, length in rig.net.lengths() { expect (length > 1_490_000) == (strand == 18) }
  rig.net.clear_dents()
  expect rig.net.lengths() == hung_with(:can).net.lengths()
}

test "a heap can reach 9 cm above the mouth, and no further" {
  net = hung_with(:can).net
  above = net.at(skin_start).y - each(0.1, 5.0, 8.9)
  beyond = vec(0.0, net.at(skin_start).y - 9.1)
  expect lining.holds(net, vec(0.0, above)) and lining.catches(net, Body(:can, vec(0.0, above)))
  expect not lining.holds(net, beyond) and not lining.catches(net, Body(:can, beyond))
}

test "torn skin holds nothing back, and the skin beside it still does" {
  var rig = hung_with(:can)
  before = lining.strands_near(rig.net, rig.body)
  rig.plastic.pull(bag.only(18, 2_000_000))
  rig.net.match_bag(rig.plastic)
  expect before.has(17) and before.has(18) and before.has(19)
  expect lining.strands_near(rig.net, rig.body) == before.filter(strand => strand != 18)
}
