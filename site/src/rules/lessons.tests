import ./dive { Dive }

// How many of eight seabeds a design gets across.
fn crossings(design: Design, habitat: Habitat) -> Int {
  seeds = List.filled_by(8, i => 100 + i)
  seeds.count(seed => Dive(design, seabed.generate(habitat, seed), seed).stars() > 0)
}

test "each worked example usually gets across seabeds that it wasn't tuned on" (habitat: Habitat) {
  set_time_limit(120s)
  expect crossings(worked_example(habitat), habitat) >= 7
}

test "each habitat needs more than the one before it" (habitat: Habitat) {
  set_time_limit(120s)
  earlier = Habitat.all.get(Int(habitat) - 1).map(it => worked_example(it)) else first_design()
  expect crossings(earlier, habitat) == 0
}

test "no two blocks of an example share a slot" (habitat: Habitat) {
  blocks = worked_example(habitat).blocks.values()
  expect Set.of(blocks.map(block => block.position)).size == blocks.size
}
