import ./dive
import ./grounds { flat }
import ./seabed { stretch_count, stretch_width }
import ./sensors { sense }
import ./tint { Tint }

test "scenery keeps out of a resting octopus's patches" {
  seed = each(0..30)
  bare = flat(Tint { yellow: 0.3 })
  var dressed = copy bare, rng = random.new(seed)
  add_clumps(edit dressed, stretch_width, Noise(seed), edit rng)
  expect dressed != bare
  for stretch in 0..stretch_count {
    place = dive.resting_place(seed, stretch)
    expect sense(dressed, place) == sense(bare, place)
  }
}
