test "a seed always gives the same seabed, and another seed gives another" {
  first = generate(:reef, 1)
  expect generate(:reef, 1) == first
  expect generate(:reef, 2) != first
}

test "the reef has each of its terrains once" (seed: u16) {
  var rng = random.new(seed)
  kinds = plan_stretches(:reef, edit rng).map(stretch => Int(stretch.terrain)).sorted()
  expect kinds == [Terrain.sand, :ripples, :pebbles, :crust].map(kind => Int(kind))
}

test "a seabed always has both a pale stretch and a dark one" (seed: u16) {
  var rng = random.new(seed)
  browns = plan_stretches(:sand, edit rng).map(stretch => stretch.tint.brown)
  expect browns.any(brown => brown < 0.1) and browns.any(brown => brown > 0.23)
}
