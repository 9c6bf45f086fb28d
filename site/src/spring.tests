fn knots_apart(distance: F64) -> List<Knot> {
  [Knot { position: vec(0.0, 0.0) }, Knot { position: vec(0.6 * distance, 0.8 * distance) }]
}

// The force with which it pulls, once it has been held at this length for a while.
fn steady_force(take spring: Spring, distance: F64) -> F64 {
  var knots = knots_apart(distance)
  for _ in 0..2000 {
    knots = knots_apart(distance)
    spring.tug(edit knots)
  }

  knots[0].velocity.length() * knot_mass / step_seconds
}

test "a spring reports its own length, and adds a corner's dent" {
  var spring = Spring(0, 1, 4.0, 3000.0, 0.0)
  expect spring.length(knots_apart(5.0)) == 1_250_000
  spring.dent = 0.25
  expect spring.length(knots_apart(5.0)) == 1_500_000
}

test "a spring pulls with its whole strength at the yield point, and not at all when it's slack" {
  spring = Spring(0, 1, 4.0, 3000.0, 0.0)
  expect steady_force(spring, 4.48).is_near(3000.0, 0.1) and steady_force(spring, 3.9) == 0.0
}

test "drawn plastic is longer and yields to less, and torn plastic holds nothing" {
  var strand = Strand(), spring = Spring(0, 1, 4.0, 3000.0, 0.0)
  strand.pull(1_620_000)
  spring.match_strand(strand)
  expect spring.rest.is_near(5.0, 0.001) and 2900.0 < steady_force(spring, 5.6) < 2995.0
  strand.pull(9_000_000)
  spring.match_strand(strand)
  expect steady_force(spring, 5.6) == 0.0
}
