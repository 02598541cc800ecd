// One crossing of a seabed. The octopus stops in each stretch and lies flat while the shark passes.
import random
import ./body { Place, Pose }
import ./design { Design }
import ./figure
import ./picture { Picture }
import ./seabed { stretch_count }
import ./shark { Verdict }
import ./skin { Skin }

// The picture of an octopus on the ground, which is all that the player or the shark gets to see.
pub fn scene_of(ground: Picture, skin: Skin, place: Place, pose: Pose) -> Picture {
  // Nothing is added round the octopus, that could lead the shark to it or away from it.
  claim every y in 0..picture.height {
    every x in 0..picture.width {
      figure.may_hide(place, x, y) or result.at(x, y) == ground.at(x, y)
    }
  }

  var scene = copy ground
  figure.draw(edit scene, skin.tints(), place, pose)
  scene
}

fn resting_scene(design: Design, ground: Picture, place: Place) -> Picture {
  scene_of(ground, Skin(design, ground, place), place, body.at_rest)
}

// What the shark would say if it looked right at a resting octopus. The skin and the picture come
// with the verdict, so that the page can show the very ones that it was made from.
pub type Practice {
  pub readonly skin: Skin,
  pub readonly scene: Picture,
  pub readonly verdict: Verdict,
}

pub fn practice_at(design: Design, ground: Picture, place: Place) -> Practice {
  claim identical(result.skin, Skin(design, ground, place))
  claim result.scene == resting_scene(design, ground, place)
  claim result.verdict == shark.inspect(result.scene, place)

  skin = Skin(design, ground, place)
  scene = scene_of(ground, skin, place, body.at_rest)
  verdict = shark.inspect(scene, place)
  Practice { skin, scene, verdict }
}

// `place` is where the octopus really lay, which the shark was never told.
pub type Pass {
  pub readonly place: Place,
  pub readonly scene: Picture,
  pub readonly verdict: Verdict,
}
  // The picture that's kept for the replay is the one that the shark judged.
  claim @verdict == shark.look(@scene)

// The shark has found the octopus only if it chose the very place. Even one step off, it takes
// ground for skin and the real outline for markings, so its clues aren't about the skin.
pub fn Pass.is_found(self) -> Bool { @verdict.place == @place }

pub fn Pass.is_spotted(self) -> Bool { @is_found() and @verdict.is_strike() }

// What the shark thinks of some rock isn't held against the octopus.
pub fn Pass.suspicion(self) -> Size {
  // A look right at the octopus counts in full, and a pass that reads "Unseen" costs nothing.
  claim if @verdict.place == @place { result == @verdict.strongest.strength }
  claim @is_found() or (result == 0 and not @is_spotted())

  if @is_found() { @verdict.strongest.strength } else { 0 }
}

pub type Dive { pub readonly passes: List<Pass> }
  claim 1 <= @passes.size <= stretch_count
  // The octopus only rests at places that the shark tries. Anywhere else, any skin would be safe.
  claim every pass in @passes { shark.is_searched(pass.place) }
  // A dive ends as soon as the octopus is spotted, and otherwise goes the whole way.
  claim every earlier in 0..@passes.size - 1 { not @passes[earlier].is_spotted() }
  claim @passes.size == stretch_count or @passes[@passes.size - 1].is_spotted()

pub fn Dive.new(design: Design, ground: Picture, seed: Int) -> Dive {
  // A dive never holds more against the octopus than practice shows at the same place.
  claim every pass in result.passes {
    if practice_at(design, ground, pass.place) returns practice {
      pass.suspicion() <= practice.verdict.strongest.strength
    }
  }

  // The second and third stars are earned exactly when the octopus gets across, and practice bears
  // them out at all four resting places.
  spec is_across = every pass in result.passes { not pass.is_spotted() }
  claim (result.stars() >= 2) == (is_across and practice_stays_under(80, design, ground, seed))
  claim (result.stars() == 3) == (is_across and practice_stays_under(60, design, ground, seed))

  // A pass that counts has just the meters, clue, part and place that practice shows.
  claim every pass in result.passes {
    if practice_at(design, ground, pass.place) returns practice {
      if pass.is_found() { pass.verdict == practice.verdict }
    }
  }

  // The picture that a pass keeps is that of the octopus lying flat at its place.
  claim every pass in result.passes {
    if resting_scene(design, ground, pass.place) returns scene { pass.scene == scene }
  }

  // Whether or not a pass counts, its verdict is what the shark made of the picture alone.
  claim every pass in result.passes {
    if resting_scene(design, ground, pass.place) returns scene {
      if shark.look(scene) returns verdict { pass.verdict == verdict }
    }
  }

  var passes = List<Pass>()
  for stretch in 0..stretch_count {
    pass = shark_pass(design, ground, resting_place(seed, stretch))
    passes.push(pass)
    if pass.is_spotted() { break }
  }

  Dive { passes }
}

spec fn practice_stays_under(limit: Int, design: Design, ground: Picture, seed: Int) -> Bool {
  every stretch in 0..4 {
    practice_at(design, ground, resting_place(seed, stretch)).verdict.strongest.strength < limit
  }
}

fn shark_pass(design: Design, ground: Picture, place: Place) -> Pass {
  scene = resting_scene(design, ground, place)
  verdict = shark.look(scene)
  Pass { place, scene, verdict }
}

pub fn resting_place(seed: Int, stretch: Int) -> Place {
  claim shark.is_searched(result)

  var rng = random.stream(seed, stretch)
  Place { x: seabed.middle_of(stretch), y: 104 + shark.search_step * rng.below(7) }
}

pub type Stars = Int where 0 <= it <= 3

pub table stars_for(suspicion: Size) -> Stars {
  0..=59  => 3
  60..=79 => 2
  80..=99 => 1
  else    => 0
}

// The index of the pass at which the shark was most suspicious.
pub fn Dive.closest_call(self) -> Size {
  claim result < @passes.size
  claim every pass in @passes { pass.suspicion() <= @passes[result].suspicion() }

  var closest: Size = 0
  for index, pass in @passes {
    if pass.suspicion() > @passes[closest].suspicion() { closest = index }
  }

  closest
}

pub fn Dive.stars(self) -> Stars {
  // An octopus that gets across always earns a star, and one that's spotted never does.
  claim (result == 0) == any pass in @passes { pass.is_spotted() }
  claim (result >= 2) == every pass in @passes { pass.suspicion() < 80 }
  claim (result == 3) == every pass in @passes { pass.suspicion() < 60 }

  stars_for(@passes[@closest_call()].suspicion())
}
