// Each spell is so many grams over the finger's strength, for so many ticks.
fn after(spells: [(Int, Int)]) -> Stamina {
  var stamina = Stamina()
  for (grams_over, ticks) in spells {
    for _ in 0..ticks { stamina.tick(grams_over) }
  }

  stamina
}

test "a kilogram is worth two points a second, either way, and fractions count" {
  expect after([(1000, 120)]).points() == 98 and after([(100, 600)]).points() == 99
  expect after([(5000, 600), (-1500, 120)]).points() == 53
  expect after([(0, 5000)]) == Stamina()
}

test "a grip stops at 100, and rest isn't saved up" {
  expect after([(1000, 120), (-7000, 5000)]) == Stamina()
  expect after([(-7000, 5000), (1000, 120)]).points() == 98
}

test "a finger slips from 30, and gives out at 0 and no sooner" {
  expect [839, 840, 1199, 1200].map(ticks => after([(5000, ticks)]).state)
    == [:firm, :slipping, :slipping, :numb]
  expect after([(5000, 1199)]).points() == 1 and after([(5000, 1200)]).points() == 0
}

test "a finger that's relieved goes on slipping until its grip is over 30" {
  expect after([(5000, 960), (0, 5000)]).state == :slipping
  expect [600, 601].map(ticks => after([(5000, 960), (-1000, ticks)]).state) == [:slipping, :firm]
}

test "a finger is numb until its grip is back to 30, and slips at once if it's then overloaded" {
  expect [599, 600].map(ticks => after([(5000, 1200), (-3000, ticks)]).state) == [:numb, :firm]
  expect after([(5000, 1200), (-3000, 600), (100, 1)]).state == :slipping
}

test "each time that a finger gives out is counted once" {
  expect after([(5000, 1199)]).give_outs == 0 and after([(7000, 5000)]).give_outs == 1
  expect after([(5000, 1200), (-3000, 600), (5000, 360)]).give_outs == 2
}
