import ./design { pigment_socket, sense_id }
import ./grounds { flat, middle }
import ./tint { Tint }

expect [0, 59, 60, 79, 80, 99, 100].map(n => stars_for(n)) == [3, 3, 2, 2, 1, 1, 0]

// Its left half is as pale as bare skin, and its right half is dark.
fn two_tone() -> Picture {
  Picture((x, _) => Tint { brown: if x < 384 { 0.0 } else { 0.5 } }.color())
}

test "bare skin gets as far as the dark ground" {
  dive = Dive(Design(), two_tone(), 1)
  expect dive.passes.map(pass => pass.is_spotted()) == [false, false, true]
  expect dive.closest_call() == 2 and dive.stars() == 0
  expect dive.passes[2].verdict.strongest.sign == :paler
}

test "one wire gets it across" {
  var design = Design()
  design.connect(sense_id(:darkness), pigment_socket(:brown))
  dive = Dive(design, two_tone(), 1)
  expect dive.passes.map(pass => pass.place.x) == [96, 288, 480, 672]
  expect dive.stars() == 3
}

test "the shark strikes at a painted decoy, since it can't know which octopus is real" {
  ground = flat(Tint {})
  var painted = Design()
  painted.set_knob(pigment_socket(:red), 100)
  with_decoy = scene_of(ground, Skin(painted, ground, middle), middle, body.at_rest)
  pass = shark_pass(Design(), with_decoy, Place { x: 96, y: 128 })
  expect pass.verdict.place == middle and pass.verdict.is_strike()
  expect not pass.is_spotted() and pass.suspicion() == 0
}

test "the octopus only rests where the shark looks" (seed: u32) {
  place = resting_place(seed, each(0..stretch_count))
  expect (place.x - body.left) % shark.search_step == 0
  expect (place.y - body.top) % shark.search_step == 0
}
