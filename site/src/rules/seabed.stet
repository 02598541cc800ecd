// Generates the seabed. It has four stretches, each with its own colors and markings, so no fixed
// coat of paint suits them all.
import math { pi, tau }
import random { Rng }
import ./noise { Noise, blend, ease }
import ./picture { Picture, height, width }
import ./scenery
import ./tint { Tint }

pub const stretch_count = 4
pub const stretch_width = width / stretch_count

pub fn middle_of(stretch: Int) -> Int { stretch * stretch_width + stretch_width / 2 }

pub table Habitat | title: Str {
  sand            | "Sand flats"
  dunes           | "Dunes"
  ripples         | "Ripples"
  pebbles         | "Pebbles"
  crust           | "Red crust"
  reef            | "The reef"
}

type Terrain = sand | dunes | ripples | pebbles | crust

table terrains(habitat: Habitat) -> [Terrain; stretch_count] {
  :sand    => [:sand; stretch_count]
  :dunes   => [:dunes; stretch_count]
  :ripples => [:ripples; stretch_count]
  :pebbles => [:pebbles; stretch_count]
  :crust   => [:crust; stretch_count]
  :reef    => [:sand, :ripples, :pebbles, :crust]
}

// The least and the most of each pigment in a stretch's ground color.
table palette(terrain: Terrain) -> (Tint, Tint) {
  :sand    => (mixed(0.06, 0.0, 0.02), mixed(0.42, 0.14, 0.3))
  :dunes   => (mixed(0.1, 0.0, 0.28), mixed(0.34, 0.06, 0.32))
  :ripples => (mixed(0.06, 0.0, 0.15), mixed(0.4, 0.1, 0.32))
  :pebbles => (mixed(0.0, 0.0, 0.08), mixed(0.3, 0.12, 0.32))
  :crust   => (mixed(0.0, 0.02, 0.1), mixed(0.26, 0.06, 0.36))
}

fn mixed(yellow: F64, red: F64, brown: F64) -> Tint { Tint { yellow, red, brown } }

// `size` is how many pixels the markings take to repeat, and `slant` is in radians.
data Stretch { terrain: Terrain, middle: F64, tint: Tint, size: F64, slant: F64 }
data Landscape { stretches: List<Stretch>, noise: Noise }

pub fn generate(habitat: Habitat, seed: Int) -> Picture {
  var rng = random.new(seed)
  landscape = Landscape { stretches: plan_stretches(habitat, edit rng), noise: Noise(seed + 1) }
  var tints =
    List.filled_by(width * height, i => landscape.ground_at(F64(i % width), F64(i / width)))
  scatter_pebbles(landscape, edit tints, edit rng)
  var ground = Picture((x, y) => (tints[y * width + x] + landscape.grit_at(F64(x), F64(y))).color())
  scenery.add_clumps(edit ground, stretch_width, landscape.noise, edit rng)
  ground
}

fn plan_stretches(habitat: Habitat, edit rng: Rng) -> List<Stretch> {
  var kinds = terrains(habitat)
  rng.shuffle(edit kinds)
  (yellows, reds, browns) = (spread_out(edit rng), spread_out(edit rng), spread_out(edit rng))
  (sizes, slants) = (spread_out(edit rng), spread_out(edit rng))
  List.filled_by(stretch_count, i => {
    (least, most) = palette(kinds[i])
    tint = mixed(
      blend(least.yellow, most.yellow, yellows[i]),
      blend(least.red, most.red, reds[i]),
      blend(least.brown, most.brown, browns[i]),
    )
    Stretch {
      terrain: kinds[i],
      middle: F64(middle_of(i)),
      tint,
      size: blend(9.0, 19.0, sizes[i]),
      slant: pi * slants[i],
    }
  })
}

// A number from each quarter of 0 to 1, in any order, so that no two stretches are alike.
fn spread_out(edit rng: Rng) -> List<F64> {
  var shares = List.filled_by(stretch_count, i => (F64(i) + rng.float()) / F64(stretch_count))
  rng.shuffle(edit shares)
  shares
}

// The two stretches that a point lies between, and how far it is from the first's middle to the
// second's. The borders wander.
fn Landscape.locate(self, x: F64, y: F64) -> (Int, Int, F64) {
  wander = 30.0 * (@noise.at(x / 90.0, y / 45.0) - 0.5)
  along = (x + wander) / F64(stretch_width) - 0.5
  left = along.floor().to_int_clamped(0, stretch_count - 2)
  (left, left + 1, along - F64(left))
}

fn Landscape.ground_at(self, x: F64, y: F64) -> Tint {
  (left, right, share) = @locate(x, y)

  // Colors drift from one stretch to the next, but markings change over near the border.
  changeover = ease((share - 0.5) * 7.0 + 0.5)
  var tint = @ground_color(left, right, share)
  if changeover < 1.0 {
    tint += @markings(@stretches[left], x, y) * (1.0 - changeover)
  }

  if changeover > 0.0 { tint += @markings(@stretches[right], x, y) * changeover }
  tint
}

fn Landscape.ground_color(self, left: Int, right: Int, share: F64) -> Tint {
  drift = ease((share - 0.5) * 2.6 + 0.5)
  @stretches[left].tint * (1.0 - drift) + @stretches[right].tint * drift
}

fn Landscape.markings(self, stretch: Stretch, x: F64, y: F64) -> Tint {
  match stretch.terrain {
    :sand => Tint { brown: 0.05 * (@noise.clouds(x / 26.0, y / 18.0) - 0.5) }
    :dunes => @dune_at(stretch, x, y)
    :ripples => @ripple_at(stretch, x, y)
    :pebbles => Tint { brown: 0.3 }
    :crust => @crust_at(stretch, x, y)
  }
}

// One face of a dune, which turns steadily from the light.
fn Landscape.dune_at(self, stretch: Stretch, x: F64, y: F64) -> Tint {
  downhill = (x - stretch.middle) * (2.0 * stretch.slant).cos()
    + (y - F64(height / 2)) * (2.0 * stretch.slant).sin()
  Tint { brown: 0.0029 * downhill + 0.04 * (@noise.clouds(x / 26.0, y / 18.0) - 0.5) }
}

fn Landscape.ripple_at(self, stretch: Stretch, x: F64, y: F64) -> Tint {
  across = x * stretch.slant.cos() + y * stretch.slant.sin()
  phase = tau * (across + 11.0 * @noise.at(x / 38.0, y / 38.0)) / stretch.size
  Tint { brown: 0.14 * phase.sin() + 0.025 * (2.0 * phase).sin() }
}

fn Landscape.crust_at(self, stretch: Stretch, x: F64, y: F64) -> Tint {
  scale = stretch.size * 0.6
  cover = ease((@noise.clouds(x / scale, y / scale) - 0.5) * 14.0 + 0.5)
  Tint { red: 0.55 * cover, brown: 0.12 * (@noise.clouds(x / 15.0 + 9.0, y / 15.0) - 0.5) }
}

fn Landscape.grit_at(self, x: F64, y: F64) -> Tint {
  Tint { brown: 0.06 * (@noise.clouds(x * 0.83, y * 0.83) - 0.5) }
}

data Pebble { x: F64, y: F64, radius: F64, turn: F64, tint: Tint }

// Drops pebbles at random, and keeps those that don't land on top of another.
fn scatter_pebbles(landscape: Landscape, edit tints: List<Tint>, edit rng: Rng) {
  if not landscape.stretches.any(stretch => stretch.terrain == :pebbles) { return }
  var laid = List<Pebble>()
  for _ in 0..7000 {
    (x, y) = (rng.float() * F64(width), rng.float() * F64(height))
    (left, right, share) = landscape.locate(x, y)
    stretch = landscape.stretches[if share < 0.5 { left } else { right }]
    if stretch.terrain != :pebbles { continue }
    radius = stretch.size * blend(0.42, 0.66, rng.float())
    if laid.any(other => other.crowds(x, y, radius)) { continue }
    variety = mixed(rng.float() - 0.5, 0.5 * rng.float() - 0.25, rng.float() - 0.5) * 0.16
    tint = landscape.ground_color(left, right, share) + variety
    laid.push(Pebble { x, y, radius, turn: pi * rng.float(), tint })
  }

  for pebble in reverse laid { pebble.draw(edit tints) }
}

fn Pebble.crowds(self, x: F64, y: F64, radius: F64) -> Bool {
  (dx, dy, room) = (x - @x, y - @y, 0.72 * (radius + @radius))
  dx * dx + dy * dy < room * room
}

// An oval dome that's lit from the top left.
fn Pebble.draw(self, edit tints: List<Tint>) {
  (length, cos, sin) = (@radius * 1.2, @turn.cos(), @turn.sin())
  for y in (@y - length).to_int_clamped(0, height)..(@y + length + 1.0).to_int_clamped(0, height) {
    for x in (@x - length).to_int_clamped(0, width)..(@x + length + 1.0).to_int_clamped(0, width) {
      (dx, dy) = (F64(x) - @x, F64(y) - @y)
      (along, across) = ((dx * cos + dy * sin) / length, (dy * cos - dx * sin) / (@radius * 0.92))
      outward = along * along + across * across
      if outward >= 1.0 { continue }
      shading = 0.36 * outward * outward + 0.07 * (dx + dy) / @radius
      tints[y * width + x] = @tint + Tint { brown: shading }
    }
  }
}
