import ./clues { Clue }
import ./design { pigment_socket, sense_id }
import ./grounds { flat, middle }
import ./lessons { worked_example }
import ./samples { unslanted_reef }
import ./seabed { Habitat }
import ./tint { Tint }

expect [0, 59, 60, 79, 80, 99, 100].map(n => stars_for(n)) == [3, 3, 2, 2, 1, 1, 1]

// Its left half is as pale as bare skin, and its right half is dark.
fn two_tone() -> Picture {
  Picture((x, _) => Tint { brown: if x < 384 { 0.0 } else { 0.5 } }.color())
}

test "bare skin gets as far as the dark ground" {
  dive = Dive(Design(), two_tone(), 1)
  expect dive.passes.map(pass => pass.is_spotted()) == [false, false, true]
  expect dive.closest_call() == 2 and dive.stars() == 0
  expect dive.passes[2].verdict.strongest.sign == :paler
}

test "one wire gets it across" {
  var design = Design()
  design.connect(sense_id(:darkness), pigment_socket(:brown))
  dive = Dive(design, two_tone(), 1)
  expect dive.passes.map(pass => pass.place.x) == [96, 288, 480, 672]
  expect dive.stars() == 3
}

test "the shark strikes at a painted decoy, since it can't know which octopus is real" {
  ground = flat(Tint {})
  var painted = Design()
  painted.set_knob(pigment_socket(:red), 100)
  with_decoy = scene_of(ground, Skin(painted, ground, middle), middle, body.at_rest)
  pass = shark_pass(Design(), with_decoy, Place { x: 96, y: 128 })
  expect pass.verdict.place == middle and pass.verdict.is_strike()
  expect not pass.is_spotted()
  expect pass.forecast == practice_at(Design(), ground, pass.place).forecast
}

test "in the picture that's judged, the body owes nothing to the ground beneath it" (
  habitat: Habitat,
) {
  set_time_limit(120s)
  (design, ground) = (worked_example(habitat), seabed.generate(habitat, 3))
  painted =
    Picture((x, y) => if figure.may_hide(middle, x, y) { 0xff00ff } else { ground.at(x, y) })
  (plain, over_paint) =
    (resting_scene(design, ground, middle), resting_scene(design, painted, middle))
  discs = body.discs(body.at_rest)
  var covered = 0
  for y in -body.reach..body.reach {
    for x in -body.reach..body.reach {
      if not discs.any(disc => disc.depth_at(F64(x), F64(y)) >= 1.0) { continue }
      expect plain.at(middle.x + x, middle.y + y) == over_paint.at(middle.x + x, middle.y + y)
      covered += 1
    }
  }

  expect covered > 4000
}

test "the octopus only rests where the shark looks" (seed: u32) {
  place = resting_place(seed, each(0..stretch_count))
  expect (place.x - body.left) % shark.search_step == 0
  expect (place.y - body.top) % shark.search_step == 0
}

test "a gaudy skin is spotted at every place where the octopus can rest" {
  set_time_limit(120s)
  habitat = Habitat.all[each(0..Habitat.all.size)]
  ground = seabed.generate(habitat, 1)
  var gaudy = Design()
  gaudy.set_knob(pigment_socket(:yellow), 100)
  places = Set.of(List.filled_by(400, i => resting_place(i / stretch_count, i % stretch_count)))
  expect places.size == 28
  for place in places { expect shark_pass(gaudy, ground, place).is_spotted() }
}

// A design's dive, and what practice finds at each of its four resting places.
fn try_design(design: Design, habitat: Habitat, seed: Int) -> (Dive, List<Verdict>) {
  ground = seabed.generate(habitat, seed)
  places = List.filled_by(stretch_count, stretch => resting_place(seed, stretch))
  (Dive(design, ground, seed), places.map(place => practice_at(design, ground, place).forecast))
}

test "a look just beside a well hidden octopus costs it nothing" {
  set_time_limit(120s)

  // At the pass whose index is `missed`, the shark finds a clue of strength `stray` one step away.
  (habitat, seed, practiced, missed, stray, stars) = each(
    (Habitat.sand, 4, [19, 29, 46, 20], 1, 162, 3),
    (Habitat.sand, 124, [30, 34, 24, 16], 3, 162, 3),
    (Habitat.ripples, 127, [61, 45, 48, 31], 1, 134, 2),
    (Habitat.ripples, 4, [51, 32, 49, 54], 2, 92, 3),
    (Habitat.reef, 164, [38, 26, 57, 54], 1, 77, 3),
  )

  (dive, practice) = try_design(worked_example(habitat), habitat, seed)
  expect practice.map(forecast => forecast.strongest.strength) == practiced
  expect dive.passes.map(pass => pass.suspicion()) == practiced and dive.stars() == stars
  expect not dive.passes[missed].is_found()
  expect dive.passes[missed].verdict.strongest.strength == stray
}

test "a poor skin is spotted for just what practice shows" {
  set_time_limit(120s)
  (habitat, seed, last, meters, sentence) = each(
    (Habitat.sand, 1, 1, [104, 114, 38], "The ground is paler than the right arms."),
    (Habitat.ripples, 4, 0, [20, 21, 187], "The ground is more boldly marked than the front arms."),
  )

  (dive, practice) = try_design(worked_example(:sand), habitat, seed)
  expect dive.stars() == 0 and dive.passes.size == last + 1
  verdict = dive.passes[last].verdict
  expect Clue.all.map(clue => verdict.strength_of(clue)) == meters
  expect verdict.strongest.sentence() == sentence and verdict == practice[last]
}

test "a skin that practice condemns gets only the star for crossing, though the shark missed it" {
  set_time_limit(120s)
  (dive, practice) = try_design(unslanted_reef(), :reef, 20)
  expect practice.map(forecast => forecast.strongest.strength) == [54, 227, 58, 51]
  expect dive.passes.map(pass => pass.is_found()) == [true, false, true, true]
  expect dive.stars() == 1 and dive.closest_call() == 1
  missed = dive.passes[1]
  expect Clue.all.map(clue => missed.forecast.strength_of(clue)) == [23, 6, 227]
  expect missed.forecast.strongest.sentence()
    == "The markings don't run as the ground's do on the front arms."
  expect (missed.verdict.strongest.sign.clue, missed.verdict.strongest.strength) == (:texture, 55)
}

test "an Unseen pass doesn't end a dive, and the replay opens on the strike that does" {
  set_time_limit(120s)
  (dive, practice) = try_design(unslanted_reef(), :reef, 22)
  expect practice[..3].map(forecast => forecast.strongest.strength) == [230, 47, 117]
  expect dive.passes.map(pass => pass.is_found()) == [false, true, true]
  expect dive.stars() == 0 and dive.closest_call() == 2
}

test "an Unseen pass costs the third star at 60%, and not at 59%" {
  set_time_limit(120s)
  (habitat, seed, practiced, stars) =
    each((Habitat.ripples, 161, [60, 53, 58, 36], 2), (Habitat.pebbles, 57, [59, 44, 44, 44], 3))

  (dive, practice) = try_design(worked_example(habitat), habitat, seed)
  expect practice.map(forecast => forecast.strongest.strength) == practiced
  expect dive.passes.map(pass => pass.is_found()) == [false, true, true, true]
  expect dive.stars() == stars and dive.closest_call() == 0
}

test "the replay opens on the earliest of the passes that tie" {
  dive = Dive(Design(), flat(Tint {}), 1)
  expect Set.of(dive.passes.map(pass => pass.suspicion())).size == 1
  expect dive.passes.size == 4 and dive.closest_call() == 0
}

test "the ring takes in what's under 74 pixels from the shark's spot, in any direction" {
  (dx, dy, is_inside) =
    each((73, 0, true), (74, 0, false), (56, 48, true), (64, 40, false), (70, 24, false))
  (spot, flip) = (Place { x: 384, y: 128 }, each(1, -1))
  expect is_in_ring(spot, Place { x: spot.x + flip * dx, y: spot.y - flip * dy }) == is_inside
}

test "a miss is a narrow escape if it's close, and a find never is" {
  set_time_limit(120s)
  (habitat, seed, offsets, narrow) = each(
    (Habitat.sand, 4, [(0, 0), (-8, 8), (0, 0), (0, 0)], [false, true, false, false]),
    (Habitat.ripples, 127, [(0, 0), (8, -8), (160, 16), (-40, 24)], [false, true, false, true]),
  )

  (dive, _) = try_design(worked_example(habitat), habitat, seed)
  expect dive.passes.map(it => (it.verdict.place.x - it.place.x, it.verdict.place.y - it.place.y))
    == offsets
  expect dive.passes.map(pass => pass.is_narrow_escape()) == narrow
  expect dive.passes[1].verdict.strongest.sign.clue == :texture
}
