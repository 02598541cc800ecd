// The shark. All that it's given is a picture, so it has to find the octopus for itself.
import ./body { Part, Place }
import ./clues { Clue, Finding, Steps, findings }
import ./picture { Picture }
import ./silhouette

// The shark strikes when a clue is this strong.
pub const striking_strength = 100

// It tries places that are this many pixels apart.
pub const search_step = 8
const shortlist_size = 40

// What the shark makes of one place.
pub type Verdict {
  pub readonly place: Place,
  pub readonly evidence: List<Finding>,
  pub readonly strongest: Finding,
}
  // The clue that it names is one that it found, and it found none stronger.
  claim @evidence.has(@strongest)
  claim every finding in @evidence { finding.strength <= @strongest.strength }

// A glance at every place picks out those with something of an octopus's outline. The shark then
// looks closely at each of those, and settles on the one that stands out the most.
pub fn look(scene: Picture) -> Verdict {
  claim result.evidence == findings(scene, result.place)

  // It chooses from the whole of its shortlist, and nothing there stands out more.
  claim if shortlist(scene) returns glances {
    any chosen in glances {
      chosen.place == result.place and stands_out_most(scene, chosen, glances)
    }
  }

  inspect(scene, likeliest(scene, shortlist(scene)).place)
}

// What the shark would say if it looked here.
pub fn inspect(scene: Picture, place: Place) -> Verdict {
  claim result.place == place and result.evidence == findings(scene, place)

  evidence = findings(scene, place)
  strongest = evidence.max_by(finding => finding.strength) else panic("every part has findings")
  Verdict { place, evidence, strongest }
}

pub fn Verdict.is_strike(self) -> Bool {
  claim result == any finding in @evidence { finding.strength >= 100 }

  @strongest.strength >= striking_strength
}

pub fn Verdict.strength_of(self, clue: Clue) -> Size {
  // No meter stands higher than that of the clue that's named.
  claim result <= @strongest.strength
  claim if clue == @strongest.sign.clue { result == @strongest.strength }

  // Each meter stands at the strongest finding of its own kind.
  claim every finding in @evidence {
    if finding.sign.clue == clue { finding.strength <= result }
  }

  claim result == 0
    or any finding in @evidence { finding.sign.clue == clue and finding.strength == result }

  strength_in(@evidence, clue)
}

fn strength_in(evidence: [Finding], clue: Clue) -> Size {
  strengths = evidence.filter(it => it.sign.clue == clue).map(it => it.strength)
  strengths.max() else 0
}

// The places that the shark has to try.
pub spec fn is_searched(place: Place) -> Bool { place.x % 8 == 0 and place.y % 8 == 0 }

// `fit` is how much of an octopus's outline shows at the place.
data Glance { place: Place, fit: F64 }

fn shortlist(scene: Picture) -> List<Glance> {
  claim result.size == 40 and are_apart(result)
  claim every kept in result { identical(kept.fit, likeness(scene, kept.place)) }

  // No place is skipped. One is only left out if its outline is no better than any of those forty.
  claim every place: Place {
    if likeness(scene, place) returns fit {
      if is_searched(place) and not includes(result, place) {
        every kept in result { not (fit > kept.fit) }
      }
    }
  }

  best_fits(glance_everywhere(scene))
}

spec fn includes(glances: [Glance], place: Place) -> Bool {
  any glance in glances { glance.place == place }
}

spec fn are_apart(glances: [Glance]) -> Bool {
  every later in 0..glances.size {
    every earlier in 0..later { glances[earlier].place != glances[later].place }
  }
}

fn glance_everywhere(scene: Picture) -> List<Glance> {
  claim are_apart(result)
  claim every glance in result { identical(glance.fit, likeness(scene, glance.place)) }
  claim every place: Place {
    if is_searched(place) { includes(result, place) }
  }

  all_places().map(place => Glance { place, fit: likeness(scene, place) })
}

fn best_fits(glances: [Glance]) -> List<Glance> {
  claim result.size == shortlist_size
  claim if are_apart(glances) { are_apart(result) }
  claim every kept in result {
    any glance in glances { identical(kept, glance) }
  }

  claim every glance in glances {
    includes(result, glance.place) or every kept in result { not (glance.fit > kept.fit) }
  }

  glances.sorted_by(glance => -glance.fit)[..shortlist_size]
}

fn likeliest(scene: Picture, glances: [Glance]) -> Glance {
  claim any glance in glances { identical(glance, result) }
  claim stands_out_most(scene, result, glances)

  glances.max_by(glance => prominence(scene, glance)) else panic("the shortlist isn't empty")
}

spec fn stands_out_most(scene: Picture, chosen: Glance, glances: [Glance]) -> Bool {
  every other in glances { not (prominence(scene, other) > prominence(scene, chosen)) }
}

fn prominence(scene: Picture, glance: Glance) -> F64 {
  glance.fit + oddness(findings(scene, glance.place))
}

const columns = (body.right - body.left) / search_step + 1
const rows = (body.bottom - body.top) / search_step + 1

fn all_places() -> List<Place> {
  claim every place: Place { result.has(place) == is_searched(place) }
  claim every later in 0..result.size {
    every earlier in 0..later { result[earlier] != result[later] }
  }

  places = List.filled_by(columns * rows, i => Place {
    x: body.left + i % columns * search_step,
    y: body.top + i / columns * search_step,
  })

  prove every place: Place {
    if is_searched(place) { places.has(place) }
  } by {
    prove places[(place.y - body.top) / search_step * columns + (place.x - body.left) / search_step]
      == place
  }

  places
}

// From 0 to 1, how odd the texture is on the part where it's least odd. A border between two kinds
// of ground is odd too, but seldom all over.
fn oddness(evidence: [Finding]) -> F64 {
  var least = striking_strength
  for part in Part.all {
    least = min(least, strength_in(evidence.filter(finding => finding.part == part), :texture))
  }

  F64(least) / F64(striking_strength)
}

// A rock's rim may follow one part of the silhouette, so the part that fits worst counts the most.
fn likeness(scene: Picture, place: Place) -> F64 {
  var total = 0.0, worst = 1.0
  for region in silhouette.regions {
    fit = outline_fit(clues.steps_over(scene, place, region.outline))
    total += fit
    worst = min(worst, fit)
  }

  total + 3.0 * worst
}

// How much more the picture changes across the outline than on its quieter side. On bare ground all
// three steps are alike, so this is near zero.
fn outline_fit(steps: Steps) -> F64 {
  (steps.across - min(steps.inside, steps.outside)) / (steps.across + 0.01)
}
