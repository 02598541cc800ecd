// What the octopus can tell of the ground. This is the only way from the seabed to the skin.
import ./body { Place }
import ./figure { may_hide }
import ./noise { blend }
import ./picture { Color, Picture, Point, height, width }
import ./survey { Survey, Weave }
import ./tint { Tint }

pub const patch_side = 28
const patch_size = patch_side * patch_side

// The middle of each sensor's patch, measured from the middle of the octopus.
pub table Sensor | x: Int | y: Int {
  right          | 75     | 0
  lower_right    | 48     | 66
  lower_left     | -48    | 66
  left           | -75    | 0
  upper_left     | -48    | -66
  upper_right    | 48     | -66
}

const touched_count = Sensor.all.size * patch_size

// `tints` has the mean color of each sensor's patch. One patch is too small to judge a texture by,
// so the rest are judged from all of them together. Each goes from 0 to 1.
pub data Report { tints: List<Tint>, contrast: F64, grain: F64, slant: F64, streaks: F64 }

// The wavelengths in pixels that a grain of 0 and a grain of 1 stand for.
const finest_grain = 5.0
const coarsest_grain = 35.0

pub fn wavelength(grain: F64) -> F64 { blend(finest_grain, coarsest_grain, grain) }

// A wave of brown as deep as the contrast has about the same standard deviation as the ground.
const contrast_per_spread = 1.5

pub fn sense(ground: Picture, place: Place) -> Report { summarize(touch(ground, place)) }

// The pixels of every patch, one patch after another.
fn touch(ground: Picture, place: Place) -> List<Color> {
  claim result.size == touched_count
  claim every index in 0..touched_count { result[index] == touched_color(ground, place, index) }

  List.filled_by(touched_count, index => touched_color(ground, place, index))
}

fn touched_color(ground: Picture, place: Place, index: Int) -> Color {
  (x, y) = touched_pixel(place, index)
  ground.at(x, y)
}

fn touched_pixel(place: Place, index: Int) -> (Int, Int) {
  require 0 <= index < touched_count

  claim 0 <= result.0 < width and 0 <= result.1 < height
  claim not may_hide(place, result.0, result.1)

  sensor = Sensor.all[index / patch_size]
  (column, row) = (index % patch_side, index / patch_side % patch_side)
  (place.x + sensor.x + column - patch_side / 2, place.y + sensor.y + row - patch_side / 2)
}

fn summarize(touched: [Color]) -> Report {
  var tints = List<Tint>(), weave = Weave {}, spread = 0.0
  share = 1.0 / F64(Sensor.all.size)
  for patch in touched.chunks(patch_size) {
    surveyed = survey_patch(patch)
    tints.push(surveyed.mean().tint())
    weave += surveyed.weave() * share
    spread += surveyed.spread().green * share
  }

  grain = (weave.wavelength(spread) - finest_grain) / (coarsest_grain - finest_grain)
  Report {
    tints,
    contrast: min(spread * contrast_per_spread, 1.0),
    grain: grain.clamp(0.0, 1.0),
    slant: weave.slant(),
    streaks: weave.alignment(),
  }
}

fn survey_patch(patch: [Color]) -> Survey {
  var surveyed = Survey()
  for row in 1..patch_side - 1 {
    for column in 1..patch_side - 1 { surveyed.add(patch, patch_side, row * patch_side + column) }
  }

  surveyed
}

// Whether the six squares round one place in `a` look just like those round another in `b`. It says
// nothing of the ground beneath, between or beyond them.
pub spec fn patches_match(a: Picture, in_a: Place, b: Picture, in_b: Place) -> Bool {
  every sensor: Sensor {
    every y in sensor.y - 14..sensor.y + 14 {
      every x in sensor.x - 14..sensor.x + 14 { pixels_match(a, in_a, b, in_b, x, y) }
    }
  }
}

spec fn pixels_match(a: Picture, in_a: Place, b: Picture, in_b: Place, x: Int, y: Int) -> Bool {
  opaque

  a.pixels.get((in_a.y + y) * width + in_a.x + x) == b.pixels.get((in_b.y + y) * width + in_b.x + x)
}

pub proof fn only_patches_are_sensed(a: Picture, in_a: Place, b: Picture, in_b: Place) {
  require patches_match(a, in_a, b, in_b)

  claim if sense(a, in_a) returns first {
    if sense(b, in_b) returns second { identical(first, second) }
  }

  prove every index in 0..touched_count {
    touched_color(a, in_a, index) == touched_color(b, in_b, index)
  } by {
    sensor = Sensor.all[index / patch_size]
    (x, y) = (sensor.x + index % patch_side - 14, sensor.y + index / patch_side % patch_side - 14)
    prove pixels_match(a, in_a, b, in_b, x, y)
  }
}

pub spec fn differ_only_beneath(a: Picture, b: Picture, place: Place) -> Bool {
  every i in 0..width * height {
    may_hide(place, i % width, i / width) or a.pixels[i] == b.pixels[i]
  }
}

pub proof fn hidden_ground_is_not_sensed(a: Picture, b: Picture, place: Place) {
  require differ_only_beneath(a, b, place)

  claim if sense(a, place) returns first {
    if sense(b, place) returns second { identical(first, second) }
  }

  prove every index in 0..touched_count {
    touched_color(a, place, index) == touched_color(b, place, index)
  }
}
