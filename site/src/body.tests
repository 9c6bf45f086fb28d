fn drop(edit body: Body, seconds: F64) {
  for _ in 0..(seconds / step_seconds).to_int_clamped() {
    body.hit_ground()
    body.fly()
  }
}

test "a dropped grocery falls 4.9 m in its first second" {
  var body = Body(each(Kind.all), vec(0.0, -1000.0))
  drop(edit body, 1.0)
  expect body.position.y.is_near(-1000.0 + 490.5, 1.0)
}

test "an orange bounces, and rolls away down the path" {
  var orange = Body(:orange, vec(100.0, -100.0))
  drop(edit orange, 0.7)
  expect orange.height_above_ground() > 35.0
  drop(edit orange, 5.0)
  expect orange.position.x < -50.0 and orange.height_above_ground().abs() < 0.1
}

test "a box stays where it lands" {
  var box = Body(:box, vec(100.0, -20.0))
  drop(edit box, 1.0)
  landed = copy box.position
  drop(edit box, 10.0)
  expect box.position == landed and box.height_above_ground().abs() < 0.1
}

test "the gap to a box follows it as it turns" {
  upright = Body(:box, vec(0.0, 0.0))
  expect upright.gap(vec(10.0, 0.0)).distance == 3.75
  expect Body { ..upright, facing: vec(0.0, 1.0) }.gap(vec(10.0, 0.0)).distance == 1.0
}

test "a hit between two groceries keeps their momentum, and they don't pass through" {
  var first = Body { ..Body(each(Kind.all), vec(-20.0, 0.0)), velocity: vec(400.0, 0.0) }
  var second = Body(each(Kind.all), vec(5.0, 1.0))
  for _ in 0..200 {
    collide(edit first, edit second)
    first.fly()
    second.fly()
    expect first.distance_to(second) > -0.6
  }

  momentum = first.velocity.x / first.inverse_mass + second.velocity.x / second.inverse_mass
  expect second.velocity.x > 20.0 and momentum.is_near(400.0 / first.inverse_mass, 0.001)
}
