// Lays the silhouette over one place in a picture, and compares what's inside with what's round it.
import json { Json }
import ./body { Part, Place }
import ./noise { ease }
import ./picture { Picture, Point }
import ./silhouette { Crossing }
import ./survey { Survey, Weave }
import ./tint { Density, density_of }

pub table Clue | title: Str {
  edge         | "Edge"
  shade        | "Shade"
  texture      | "Texture"
}

pub table Sign | clue: Clue | words: Str {
  outline      | :edge      | "An outline shows round"
  paler        | :shade     | "The ground is darker than"
  darker       | :shade     | "The ground is paler than"
  redder       | :shade     | "There's too much red in"
  less_red     | :shade     | "There's too little red in"
  yellower     | :shade     | "There's too much yellow in"
  less_yellow  | :shade     | "There's too little yellow in"
  plainer      | :texture   | "The ground is more boldly marked than"
  bolder       | :texture   | "The ground is plainer than"
  wrong_color  | :texture   | "The markings are the wrong color on"
  sharper      | :texture   | "The markings are too fine or too sharp on"
  softer       | :texture   | "The markings are too large or too soft on"
  wrong_way    | :texture   | "The markings don't run as the ground's do on"
}

// `strength` is a percentage of what it takes to make the shark strike.
pub data Finding { sign: Sign, part: Part, strength: Size }
pub Finding is Json

pub fn Finding.sentence(self) -> Text { "{@sign.words} the {@part.title}." }

// Everything that can be held against a place, however slight.
pub fn findings(scene: Picture, place: Place) -> List<Finding> {
  claim every part in Part.all { has_every_clue(result, part) }

  Part.all.flat_map(part => findings_on(scene, place, part))
}

spec fn has_every_clue(evidence: [Finding], part: Part) -> Bool {
  every clue: Clue {
    any finding in evidence { finding.part == part and finding.sign.clue == clue }
  }
}

fn findings_on(scene: Picture, place: Place, part: Part) -> List<Finding> {
  claim has_every_clue(result, part)

  region = silhouette.regions[Int(part)]
  skin = survey_of(scene, place, region.skin)
  ground = survey_of(scene, place, region.ground)
  measures = [
    compare_shade(skin, ground),
    compare_edge(steps_over(scene, place, region.outline), ground),
    compare_boldness(skin, ground),
    compare_sharpness(skin, ground),
    compare_direction(skin.weave(), ground.weave()),
  ]

  measures.map(((sign, ratio)) => Finding { sign, part, strength: strength_of(ratio) })
}

// Each comparison gives a ratio, in which 1 is just enough for the shark to strike. The tolerances
// were found by trial, so that each habitat needs its lesson. lessons.tests holds them to that.
fn strength_of(ratio: F64) -> Size { (100.0 * ratio).round().to_int_clamped(0, 99_999) }

pub fn survey_of(scene: Picture, place: Place, points: [Point]) -> Survey {
  var surveyed = Survey()
  for point in points {
    surveyed.add(
      scene.pixels,
      picture.width,
      (place.y + point.y) * picture.width + place.x + point.x,
    )
  }

  surveyed
}

// Busy ground forgives more, since its own shade varies from one spot to the next.
fn compare_shade(skin: Survey, ground: Survey) -> (Sign, F64) {
  tolerance = 0.085 + 0.85 * max(ground.spread().green - 0.035, 0.0)
  (shade_sign(skin.mean() - ground.mean()), skin.mean().distance_to(ground.mean()) / tolerance)
}

// Names the pigment that's most to blame. Brown shows most for its amount, and yellow least.
fn shade_sign(excess: Density) -> Sign {
  // The skin is only called darker or paler than the ground if it is.
  claim if result == :darker { excess.green > 0.0 }
  claim if result == :paler { excess.green < 0.0 }

  pigments = excess.tint()
  (yellow, red, brown) = (0.7 * pigments.yellow, 1.2 * pigments.red, 1.8 * pigments.brown)
  if brown.abs() >= max(red.abs(), yellow.abs()) {
    // Yellow and red darken the skin too, and together they can outweigh the brown.
    if brown > 0.0 and excess.green > 0.0 { return :darker }
    if brown < 0.0 and excess.green < 0.0 { return :paler }
  }

  if red.abs() >= yellow.abs() {
    return if red > 0.0 { :redder } else { :less_red }
  }

  if yellow > 0.0 { :yellower } else { :less_yellow }
}

// The mean change of color over a step just inside the outline, across it, and just outside it.
pub data Steps { inside: F64 = 0.0, across: F64 = 0.0, outside: F64 = 0.0 }
pub Steps is vector

pub fn steps_over(scene: Picture, place: Place, outline: [Crossing]) -> Steps {
  var total = Steps {}
  for crossing in outline {
    inside = density_at(scene, place, crossing.inside)
    outside = density_at(scene, place, crossing.outside)
    total.inside += inside.distance_to(density_at(scene, place, crossing.deeper))
    total.across += inside.distance_to(outside)
    total.outside += outside.distance_to(density_at(scene, place, crossing.beyond))
  }

  total / F64(outline.size)
}

// An edge is lost among the ground's markings, but not in its grit or on a smooth slope.
fn compare_edge(steps: Steps, ground: Survey) -> (Sign, F64) {
  markings = min(ground.spread().green, 4.0 * ground.weave().roughness())
  (:outline, (steps.across - steps.outside) / (0.09 + 1.45 * max(markings - 0.05, 0.0)))
}

fn density_at(scene: Picture, place: Place, point: Point) -> Density {
  density_of(scene.at(place.x + point.x, place.y + point.y))
}

// The gap between two spreads is partly one of size, and what's left of it is one of color.
fn compare_boldness(skin: Survey, ground: Survey) -> (Sign, F64) {
  (ours, theirs) = (skin.spread().distance_to(Density {}), ground.spread().distance_to(Density {}))
  (gap, size_gap) = (skin.spread().distance_to(ground.spread()), (ours - theirs).abs())
  color_gap = 1.7 * max(gap * gap - size_gap * size_gap, 0.0).sqrt()

  // On smooth ground a single seam widens the spread, and that's better named as an edge.
  smoothness = 1.0 - ease(ground.weave().roughness() / 0.06)
  tolerance = 0.058 + 0.16 * (ours + theirs) + 0.05 * smoothness
  if color_gap > size_gap { return (:wrong_color, color_gap / tolerance) }
  (if ours < theirs { :plainer } else { :bolder }, size_gap / tolerance)
}

// How steep the markings are for their depth.
fn sharpness(surveyed: Survey) -> F64 {
  surveyed.weave().roughness() / (surveyed.spread().green + 0.01)
}

// This only counts where there are markings on both sides to compare.
fn compare_sharpness(skin: Survey, ground: Survey) -> (Sign, F64) {
  (ours, theirs) = (sharpness(skin), sharpness(ground))
  weight = ease(min(skin.weave().roughness(), ground.weave().roughness()) / 0.05)
  (
    if ours > theirs { :sharper } else { :softer },
    weight * (ours - theirs).abs() / (0.3 * (ours + theirs)),
  )
}

fn compare_direction(skin: Weave, ground: Weave) -> (Sign, F64) {
  // Slopes as faint as this have no direction that the shark can make out.
  faint = 0.002
  gap = skin / (skin.energy + faint) - ground / (ground.energy + faint)
  (:wrong_way, gap.upright.hypot(gap.rising) / 0.72)
}
