// One crossing of a seabed. The octopus stops in each stretch and lies flat while the shark passes.
import random
import ./body { Place, Pose }
import ./design { Design }
import ./figure
import ./picture { Picture }
import ./seabed { stretch_count }
import ./shark { Verdict }
import ./skin { Skin }

// The picture of an octopus on the ground, which is all that the player or the shark gets to see.
pub fn scene_of(ground: Picture, skin: Skin, place: Place, pose: Pose) -> Picture {
  // Nothing is added round the octopus, that could lead the shark to it or away from it.
  claim every y in 0..picture.height {
    every x in 0..picture.width {
      figure.may_hide(place, x, y) or result.at(x, y) == ground.at(x, y)
    }
  }

  var scene = copy ground
  figure.draw(edit scene, skin.tints(), place, pose)
  scene
}

fn resting_scene(design: Design, ground: Picture, place: Place) -> Picture {
  scene_of(ground, Skin(design, ground, place), place, body.at_rest)
}

// A `forecast` is what the shark would say if it looked right at a resting octopus. The skin and
// the picture come with it, so that the page can show the very ones that it was made from.
pub type Practice {
  pub readonly skin: Skin,
  pub readonly scene: Picture,
  pub readonly forecast: Verdict,
}

pub fn practice_at(design: Design, ground: Picture, place: Place) -> Practice {
  claim identical(result.skin, Skin(design, ground, place))
  claim result.scene == resting_scene(design, ground, place)
  claim result.forecast == shark.inspect(result.scene, place)

  skin = Skin(design, ground, place)
  scene = scene_of(ground, skin, place, body.at_rest)
  forecast = shark.inspect(scene, place)
  Practice { skin, scene, forecast }
}

// `place` is where the octopus really lay, which the shark was never told. `verdict` is of the spot
// that it chose, and `forecast` is practice's for the octopus's own place.
pub type Pass {
  pub readonly place: Place,
  pub readonly scene: Picture,
  pub readonly verdict: Verdict,
  pub readonly forecast: Verdict,
}
  // The picture that's kept for the replay is the one that the shark judged.
  claim @verdict == shark.look(@scene)
  claim @forecast == shark.inspect(@scene, @place)
  claim if @verdict.place == @place { @verdict == @forecast }

// The shark has found the octopus only if it chose the very place. Even one step off, it takes
// ground for skin and the real outline for markings, so its clues aren't about the skin.
pub fn Pass.is_found(self) -> Bool { @verdict.place == @place }

pub fn Pass.is_spotted(self) -> Bool {
  // Only a strike at the very place ends a dive, however poor the skin is.
  claim result == (@verdict.place == @place and @verdict.strongest.strength >= 100)

  @is_found() and @verdict.is_strike()
}

// How far the ring that's drawn round the shark's spot reaches, as it looks.
pub const ring_radius = 74

// A miss that has the octopus's middle inside the ring. It's scored as any other miss is.
pub fn Pass.is_narrow_escape(self) -> Bool {
  not @is_found() and is_in_ring(@verdict.place, @place)
}

fn is_in_ring(spot: Place, place: Place) -> Bool {
  (dx, dy) = (place.x - spot.x, place.y - spot.y)
  dx * dx + dy * dy < ring_radius * ring_radius
}

// A pass is scored by the skin, wherever the shark looked. So a miss excuses nothing, and what the
// shark thinks of some rock isn't held against the octopus.
pub fn Pass.suspicion(self) -> Size {
  // A look right at the octopus counts in full.
  claim if @verdict.place == @place { result == @verdict.strongest.strength }

  @forecast.strongest.strength
}

pub type Dive { pub readonly passes: List<Pass> }
  claim 1 <= @passes.size <= stretch_count
  // The octopus only rests at places that the shark tries. Anywhere else, any skin would be safe.
  claim every pass in @passes { shark.is_searched(pass.place) }
  // A dive ends as soon as the octopus is spotted, and otherwise goes the whole way.
  claim every earlier in 0..@passes.size - 1 { not @passes[earlier].is_spotted() }
  claim @passes.size == stretch_count or @passes[@passes.size - 1].is_spotted()

pub fn Dive.new(design: Design, ground: Picture, seed: Int) -> Dive {
  // A dive holds just what practice shows at the same place against the octopus, and never more.
  claim every pass in result.passes {
    if practice_at(design, ground, pass.place) returns practice {
      pass.forecast == practice.forecast
        and pass.suspicion() == practice.forecast.strongest.strength
    }
  }

  // The second and third stars are earned exactly when the octopus gets across, and practice bears
  // them out at all four resting places.
  spec is_across = every pass in result.passes { not pass.is_spotted() }
  claim (result.stars() >= 2) == (is_across and practice_stays_under(80, design, ground, seed))
  claim (result.stars() == 3) == (is_across and practice_stays_under(60, design, ground, seed))

  // Where the shark finds the octopus, it has just the meters, clue and part that practice shows.
  claim every pass in result.passes {
    if practice_at(design, ground, pass.place) returns practice {
      if pass.is_found() { pass.verdict == practice.forecast }
    }
  }

  // The picture that a pass keeps is that of the octopus lying flat at its place.
  claim every pass in result.passes {
    if resting_scene(design, ground, pass.place) returns scene { pass.scene == scene }
  }

  // Wherever the shark looked, its verdict is what it made of the picture alone.
  claim every pass in result.passes {
    if resting_scene(design, ground, pass.place) returns scene {
      if shark.look(scene) returns verdict { pass.verdict == verdict }
    }
  }

  var passes = List<Pass>()
  for stretch in 0..stretch_count {
    invariant passes.size == stretch
    invariant every done in 0..stretch { passes[done].place == resting_place(seed, done) }
    invariant every done in passes {
      done.forecast == practice_at(design, ground, done.place).forecast
    }

    pass = shark_pass(design, ground, resting_place(seed, stretch))
    passes.push(pass)
    if pass.is_spotted() { break }
  }

  Dive { passes }
}

spec fn practice_stays_under(limit: Int, design: Design, ground: Picture, seed: Int) -> Bool {
  every stretch in 0..4 {
    practice_at(design, ground, resting_place(seed, stretch)).forecast.strongest.strength < limit
  }
}

fn shark_pass(design: Design, ground: Picture, place: Place) -> Pass {
  scene = resting_scene(design, ground, place)
  (verdict, forecast) = (shark.look(scene), shark.inspect(scene, place))
  Pass { place, scene, verdict, forecast }
}

pub fn resting_place(seed: Int, stretch: Int) -> Place {
  claim shark.is_searched(result)

  var rng = random.stream(seed, stretch)
  Place { x: seabed.middle_of(stretch), y: 104 + shark.search_step * rng.below(7) }
}

pub type Stars = Int where 0 <= it <= 3

// What a crossing earns, by its highest pass.
table stars_for(suspicion: Size) -> Stars {
  0..=59  => 3
  60..=79 => 2
  else    => 1
}

// The index of the strike, if the octopus was spotted, and otherwise of the highest pass.
pub fn Dive.closest_call(self) -> Size {
  claim result < @passes.size
  claim every index, pass in @passes {
    if pass.is_spotted() { result == index }
  }

  // Of passes that tie, it's the earliest.
  claim if not @passes[result].is_spotted() {
    every pass in @passes { pass.suspicion() <= @passes[result].suspicion() }
      and every pass in @passes[..result] { pass.suspicion() < @passes[result].suspicion() }
  }

  // So far `closest` is the highest pass, and every pass before it is lower.
  var closest: Size = 0
  for index, pass in @passes {
    invariant closest <= index and closest < @passes.size

    if pass.is_spotted() { return index }
    if pass.suspicion() > @passes[closest].suspicion() { closest = index }
  }

  closest
}

pub fn Dive.stars(self) -> Stars {
  // An octopus that gets across always earns a star, and one that's spotted never does.
  claim (result == 0) == any pass in @passes { pass.is_spotted() }
  claim (result >= 2) == every pass in @passes { pass.suspicion() < 80 }
  claim (result == 3) == every pass in @passes { pass.suspicion() < 60 }

  closest = @passes[@closest_call()]
  if closest.is_spotted() { 0 } else { stars_for(closest.suspicion()) }
}
