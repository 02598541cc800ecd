// Rocks, weed and small creatures. They gather where two stretches meet the top or the bottom of
// the picture, which is clear of the patches that a diving octopus rests among.
import math { pi, tau }
import random { Rng }
import ./noise { Noise, blend, ease }
import ./picture { Color, Picture, height, mix, width }

const rock_colors: List<Color> = [0x66757d, 0x7b7f7c, 0x55646e, 0x8a8478]
const weed_colors: List<Color> = [0x2f8f6b, 0x4aa564, 0x1f7469, 0x7fb04f]
const starfish_colors: List<Color> = [0xf07f3c, 0xe0524d, 0x5f8fe0]

// `inward` is 1 for a clump on the top edge, and -1 for one on the bottom.
data Clump { x: F64, y: F64, inward: F64, noise: read Noise }

pub fn add_clumps(edit ground: Picture, spacing: Int, noise: Noise, edit rng: Rng) {
  for x in 0..=width by spacing {
    for (edge, inward) in [(0.0, 1.0), (F64(height), -1.0)] {
      // The further out of the picture a clump is, the more room it has to stray sideways.
      retreat = between(edit rng, 0.0, 20.0)
      stray = 0.35 * between(edit rng, -retreat, retreat)
      clump = Clump { x: F64(x) + stray, y: edge - inward * retreat, inward, noise }
      clump.draw(edit ground, edit rng)
    }
  }
}

// For each small rock: how far it may stray sideways, how far in it lies, and its largest radius.
const small_rocks = [(4.0, 68.0, 7.0), (12.0, 42.0, 13.0), (70.0, 0.0, 15.0), (50.0, 2.0, 13.0)]

fn Clump.draw(self, edit ground: Picture, edit rng: Rng) {
  for (spread, depth, largest) in small_rocks {
    if rng.chance(0.3) { continue }
    x = @x + between(edit rng, -spread, spread)
    radius = largest * between(edit rng, 0.7, 1.0)
    @draw_rock(edit ground, x, depth, radius, pick(edit rng, rock_colors))
  }

  for _ in 0..3 * rng.below(4) { @draw_weed(edit ground, edit rng) }
  @draw_rock(edit ground, @x, 7.0, between(edit rng, 21.0, 26.0), pick(edit rng, rock_colors))
  match rng.below(3) {
    0 => @draw_starfish(edit ground, edit rng)
    1 => @draw_urchin(edit ground, edit rng)
    else => {}
  }
}

fn Clump.draw_rock(self, edit ground: Picture, x: F64, depth: F64, radius: F64, color: Color) {
  y = @y + @inward * depth
  paint_round(edit ground, x + 2.0, y + 2.0, radius + 4.0, (under, dx, dy) => {
    mix(under, shadow, 0.55 * ease((radius + 4.0 - distance(dx, dy)) / 8.0))
  })

  paint_round(edit ground, x, y, 1.2 * radius, (under, dx, dy) => {
    rim = radius * blend(0.8, 1.2, @noise.at(x + dx / radius, y + dy / radius))
    pitted = mix(color, shadow, 0.45 * @noise.clouds(x + dx / 3.0, y + dy / 3.0))
    mix(under, domed(pitted, dx / rim, dy / rim), ease(rim - distance(dx, dy)))
  })
}

fn Clump.draw_weed(self, edit ground: Picture, edit rng: Rng) {
  Limb {
    x: @x + between(edit rng, -6.0, 6.0),
    y: @y + @inward * 12.0,
    heading: @inward * pi / 2.0 + between(edit rng, -0.42, 0.42),
    length: between(edit rng, 30.0, 54.0),
    radius: 3.4,
    sway: between(edit rng, -3.0, 3.0),
  }.draw(edit ground, pick(edit rng, weed_colors))
}

fn Clump.draw_starfish(self, edit ground: Picture, edit rng: Rng) {
  (x, turn, color) =
    (@x + between(edit rng, -12.0, 12.0), rng.float(), pick(edit rng, starfish_colors))
  for arm in 0..5 {
    heading = tau * (F64(arm) + turn) / 5.0
    Limb { x, y: @y + @inward * 20.0, heading, length: 13.0, radius: 3.8, sway: 1.0 }.draw(
      edit ground,
      color,
    )
  }
}

fn Clump.draw_urchin(self, edit ground: Picture, edit rng: Rng) {
  x = @x + between(edit rng, -16.0, 16.0)
  for spine in 0..36 {
    (heading, length) = (2.4 * F64(spine), between(edit rng, 7.0, 14.0))
    Limb { x, y: @y + @inward * 24.0, heading, length, radius: 1.3, sway: 0.0 }.draw(
      edit ground,
      0x63358c,
    )
  }
}

// A blade, an arm or a spine, which tapers from its root.
data Limb { x: F64, y: F64, heading: F64, length: F64, radius: F64, sway: F64 }

fn Limb.draw(self, edit ground: Picture, color: Color) {
  (cos, sin) = (@heading.cos(), @heading.sin())
  for step in 0..@length.to_int_clamped(0, 99) {
    (along, share) = (F64(step), F64(step) / @length)
    (aside, radius) = (@sway * share * (along / 5.0).sin(), blend(@radius, 0.7, share))
    (x, y) = (@x + along * cos - aside * sin, @y + along * sin + aside * cos)
    paint_round(edit ground, x, y, radius + 1.0, (under, dx, dy) => {
      across = (dy * cos - dx * sin) / (radius + 0.5)
      mix(under, domed(color, -across * sin, across * cos), ease(radius + 0.4 - distance(dx, dy)))
    })
  }
}

const shadow: Color = 0x0b1a20

// Shades a point of a dome of radius 1 that's lit from the top left.
fn domed(color: Color, x: F64, y: F64) -> Color {
  shading = (0.24 * (x + y) + 0.3 * (x * x + y * y) - 0.12).clamp(-1.0, 1.0)
  mix(color, if shading < 0.0 { 0xffffff } else { shadow }, shading.abs())
}

// Recolors each pixel near a point, given its color and how far it is from that point.
fn paint_round(
  edit ground: Picture,
  x: F64,
  y: F64,
  radius: F64,
  recolor: fn(Color, F64, F64) -> Color,
) {
  for row in (y - radius).to_int_clamped(0, height)..(y + radius + 1.0).to_int_clamped(0, height) {
    for column in (x - radius).to_int_clamped(0, width)..(x + radius + 1.0).to_int_clamped(
      0,
      width,
    ) {
      ground.set(column, row, recolor(ground.at(column, row), F64(column) - x, F64(row) - y))
    }
  }
}

fn distance(x: F64, y: F64) -> F64 { (x * x + y * y).sqrt() }
fn between(edit rng: Rng, low: F64, high: F64) -> F64 { blend(low, high, rng.float()) }
fn pick(edit rng: Rng, colors: [Color]) -> Color { colors[rng.below(colors.size)] }
