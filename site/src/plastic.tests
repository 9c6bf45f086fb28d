fn after_pulls(lengths: [Length]) -> Strand {
  var strand = Strand()
  for length in lengths { strand.pull(length) }
  strand
}

test "new plastic springs back from 12%, however often it's pulled" {
  expect after_pulls(List.filled(1000, 1_120_000)) == Strand()
}

test "a pull of 32% leaves it 4% longer, and thinner to match" {
  strand = after_pulls([1_320_000, whole, 0])
  expect strand.rest == 1_040_050 and strand.thickness() == 961_492 and not strand.is_torn
}

test "new plastic survives 62%, and tears just past that" {
  expect not after_pulls([1_620_000]).is_torn
  expect after_pulls([1_620_001]).is_torn
}

test "a stretch that new plastic survives tears plastic that's half as thick" {
  worn = Strand { rest: 2 * whole }
  expect limit(worn.thickness()) == 262_857
  expect worn.gives_way_at(2_600_000) and not Strand().gives_way_at(1_300_000)
}

test "a steady overload draws it into a thread before it tears" {
  var strand = Strand()
  while not strand.is_torn { strand.pull(strand.rest * 115 / 100) }
  expect 2_900_000 < strand.rest < 2_950_000
}

test "no run of pulls shortens or mends a strand" (lengths: List<Length>) {
  var strand = Strand()
  for length in lengths {
    before = copy strand
    strand.pull(length)
    expect strand.rest >= before.rest and strand.thickness() <= before.thickness()
    expect strand.is_torn or not before.is_torn
  }
}
