// The shark. All that it's given is a picture, so it has to find the octopus for itself.
import ./body { Part, Place }
import ./clues { Clue, Finding, Steps, findings }
import ./picture { Picture }
import ./silhouette

// The shark strikes when a clue is this strong.
pub const striking_strength = 100

// It tries places that are this many pixels apart.
pub const search_step = 8
const shortlist_size = 40

// What the shark makes of one place.
pub type Verdict {
  pub readonly place: Place,
  pub readonly evidence: List<Finding>,
  pub readonly strongest: Finding,
}
  // The clue that it names is one that it found, and it found none stronger.
  claim @evidence.has(@strongest)
  claim every finding in @evidence { finding.strength <= @strongest.strength }

pub fn look(scene: Picture) -> Verdict {
  claim result.evidence == findings(scene, result.place)

  inspect(scene, likeliest_place(scene))
}

// What the shark would say if it looked here.
pub fn inspect(scene: Picture, place: Place) -> Verdict {
  claim result.place == place and result.evidence == findings(scene, place)

  evidence = findings(scene, place)
  strongest = evidence.max_by(finding => finding.strength) else panic("every part has findings")
  Verdict { place, evidence, strongest }
}

pub fn Verdict.is_strike(self) -> Bool {
  claim result == any finding in @evidence { finding.strength >= 100 }

  @strongest.strength >= striking_strength
}

pub fn Verdict.strength_of(self, clue: Clue) -> Size {
  // No meter stands higher than that of the clue that's named.
  claim result <= @strongest.strength
  claim if clue == @strongest.sign.clue { result == @strongest.strength }

  strength_in(@evidence, clue)
}

fn strength_in(evidence: [Finding], clue: Clue) -> Size {
  strengths = evidence.filter(it => it.sign.clue == clue).map(it => it.strength)
  strengths.max() else 0
}

// A glance at every place picks out those with something of an octopus's outline. The shark then
// looks closely at each of those, and settles on the one that stands out the most.
fn likeliest_place(scene: Picture) -> Place {
  glances = all_places().map(place => (place, likeness(scene, place)))
  shortlist = glances.sorted_by(((_, fit)) => -fit)[..shortlist_size]
  best = shortlist.max_by(((place, fit)) => fit + oddness(findings(scene, place)))
  (best else panic("the shortlist isn't empty")).0
}

fn all_places() -> List<Place> {
  var places = List<Place>()
  for y in body.top..=body.bottom by search_step {
    for x in body.left..=body.right by search_step { places.push(Place { x, y }) }
  }

  places
}

// From 0 to 1, how odd the texture is on the part where it's least odd. A border between two kinds
// of ground is odd too, but seldom all over.
fn oddness(evidence: [Finding]) -> F64 {
  var least = striking_strength
  for part in Part.all {
    least = min(least, strength_in(evidence.filter(finding => finding.part == part), :texture))
  }

  F64(least) / F64(striking_strength)
}

// A rock's rim may follow one part of the silhouette, so the part that fits worst counts the most.
fn likeness(scene: Picture, place: Place) -> F64 {
  var total = 0.0, worst = 1.0
  for region in silhouette.regions {
    fit = outline_fit(clues.steps_over(scene, place, region.outline))
    total += fit
    worst = min(worst, fit)
  }

  total + 3.0 * worst
}

// How much more the picture changes across the outline than on its quieter side. On bare ground all
// three steps are alike, so this is near zero.
fn outline_fit(steps: Steps) -> F64 {
  (steps.across - min(steps.inside, steps.outside)) / (steps.across + 0.01)
}
